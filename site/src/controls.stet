// What the player's hands are doing: the keys that are held, the pointer and the current's dial.
import ./physics/softness { step_seconds }
import ./physics/vector { Vector, xy }
import ./physics/world { World }
import ./picture/camera { Camera }
import ./rules/pieces { Percent }
import ./yard/crane { Levers }

// The keys go by their place on the keyboard, so that they suit any layout.
table Key  | code: Str {
  left     | "ArrowLeft"
  right    | "ArrowRight"
  up       | "ArrowUp"
  down     | "ArrowDown"
  stronger | "KeyW"
  weaker   | "KeyS"
}

// A held key turns the dial slowly at first, so that a tap is a fine adjustment. These are in
// percent a second.
const slowest_turn = 14.0
const fastest_turn = 60.0

// The pointer that steers, and its pixel. It keeps the steering until it lifts. `has_moved` is
// true from a move until the next frame aims at it.
data Grip { id: Int, pixel: Vector, has_moved: Bool = false }

var grip: Grip? = none
var held = Set<Key>()
var dial = 0.0
var seconds_turning = 0.0

// Where the pointer has sent the magnet. It carries on there after the pointer is let go.
pub var target: Vector? = none

pub live current: Percent = @dial.round().to_int_clamped(low: 0, high: 100)

pub fn set_current(percent: Int) { @dial = F64(percent.clamp(0, 100)) }

pub fn turn_dial(percent: F64) { @dial = (@dial + percent).clamp(0.0, 100.0) }

pub fn take_hold(event: PointerEvent, camera: Camera) {
  if event.button != 0 { return }
  if @grip is some(grip) and grip.id != event.id { return }
  @grip = Grip { id: event.id, pixel: xy(event.x, event.y) }
  aim(camera)
}

pub fn drag(event: PointerEvent) {
  if @grip?.id != event.id { return }
  @grip = Grip { id: event.id, pixel: xy(event.x, event.y), has_moved: true }
}

pub fn end_drag(event: PointerEvent, camera: Camera) {
  if @grip?.id != event.id { return }
  if @grip?.has_moved == true { aim(camera) }
  @grip = none
}

// This is called in every frame, since on a phone the yard slides by under a finger that's still.
pub fn aim(camera: Camera) {
  if edit @grip is some(grip) {
    @target = camera.in_yard(grip.pixel)
    grip.has_moved = false
  }
}

pub fn works_the_crane(event: KeyEvent) -> Bool { key_of(event) is not none }

fn key_of(event: KeyEvent) -> Key? { Key.all.first_where(key => key.code == event.code) }

pub fn press(event: KeyEvent) {
  key = key_of(event) else return
  if event.ctrl or event.meta or event.alt { return }
  event.prevent_default()
  if @held.has(key) { return }
  @held.add(key)
  match key {
    :stronger => turn_dial(1.0)
    :weaker => turn_dial(-1.0)
    else => @target = none
  }
}

pub fn release(event: KeyEvent) {
  if key_of(event) is some(key) { @held.swap_remove(key) }
}

pub fn let_go() {
  @held = Set<Key>()
  @grip = none
  @target = none
}

fn axis(backward: Key, forward: Key) -> F64 {
  (if @held.has(forward) { 1.0 } else { 0.0 }) - (if @held.has(backward) { 1.0 } else { 0.0 })
}

// Turns the dial by one step's worth, if a key is asking for that.
pub fn step() {
  direction = axis(:weaker, :stronger)
  @seconds_turning = if direction == 0.0 { 0.0 } else { @seconds_turning + step_seconds }
  turn_dial(direction * min(slowest_turn + 70.0 * @seconds_turning, fastest_turn) * step_seconds)
}

pub fn levers(world: World) -> Levers {
  if @target is some(target) { return crane.levers_toward(world, target) }
  Levers { drive: axis(:left, :right), hoist: axis(:down, :up) }
}
