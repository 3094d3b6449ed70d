import ../rules/pieces { Kind }
import ./draws { clutter_kinds }
import ./night_shift { generate, loads_of }
import ./operator { Operator }
import ./placement { at }

fn is_straight_below(yard: Yard) -> Bool {
  yard.magnet_body().point(crane.eye).x.is_near(yard.world.cable.top.x, 0.02)
}

// This is for a magnet that was empty, and in the clear.
fn is_as_it_was(yard: Yard, then: Yard) -> Bool {
  (cable, cable_then) = (yard.world.cable, then.world.cable)
  yard.pieces.all(piece => yard.body(piece) == then.body(piece))
    and (cable.top, cable.length) == (cable_then.top, cable_then.length)
    and yard.magnet.chains == then.magnet.chains
    and is_straight_below(yard)
}

// Drags the magnet through the scrap left of the wall, at full current.
fn Yard.make_a_mess(edit self) {
  @head_for(8.0, 8.0, 0, 8)
  @head_for(8.0, 0.5, 100, 3)
  @head_for(3.0, 4.0, 100, 3)
}

test "taking the first load again goes back to the start of the shift, and the clock runs on" {
  var operator = Operator.on_shift(12)
  at_first = copy operator.yard
  operator.lift_blue_one()
  operator.set_down(2.5)
  var yard = operator.yard
  seconds = yard.seconds()
  expect seconds > 10 and yard.body(yard.pieces[1]).is_free()

  yard.take_load_again()
  expect is_as_it_was(yard, at_first) and yard.body(yard.pieces[1]).freedom == :fixed
  expect yard.seconds() == seconds and yard.loads_come() == 1 and yard.receipt().total() == 0
  expect not yard.idle(60).has(:alarm) and yard.seconds() == seconds + 1
}

test "a later load goes back to when it came, any number of times, and the next is as ever" {
  set_time_limit(2m)
  var yard = with_crane_clear(1)
  clear_loads(edit yard, 2)
  for load in 3..=4 {
    then = copy yard
    for _ in 0..2 {
      yard.make_a_mess()
      expect not yard.magnet.chains.links.is_empty()
      yard.take_load_again()
      expect is_as_it_was(yard, then) and yard.loads_come() == load
      expect yard.receipt().total() == 500 * (load - 1)
    }

    clear_loads(edit yard, 1)
    next = loads_of(1)[load]
    expect yard.pieces[then.pieces.size..].map(piece => piece.kind) == [next.car] + next.clutter
  }
}

test "clutter that has been crushed since the load came stays crushed, and is charged for once" {
  var yard = shift_yard(203)
  spring = copy yard.pieces[2]
  yard.feed_crusher(spring)
  yard.take_load_again()
  expect yard.body(spring).freedom == :gone and kinds_on(yard) == [:spring]
  expect not yard.idle(120).any(event => event is :crushed(_, _))
  expect yard.receipt().total() == -25
}

test "a blue one that has been crushed stays crushed, and the next load comes no sooner or later" {
  var yard = with_crane_clear(12)
  clear_loads(edit yard, 1)
  yard.crush_blue_one()
  _ = yard.idle(60)
  yard.take_load_again()
  _ = yard.idle(59)
  expect yard.blue_one() is none and yard.loads_come() == 2 and yard.receipt().total() == 1000
  _ = yard.idle(1)
  expect yard.loads_come() == 3
}

// The second load has just come, with a girder hanging at 60% and a cog hanging from the girder.
fn with_chain_hanging() -> Yard {
  heap: List<Placement> = [at(21.0, :cog), at(21.0, :girder)]
  var operator = Operator.on_shift(12, heap: heap)
  operator.lift(21.0, 60, height: 9.0)
  operator.steady()
  var yard = operator.yard
  yard.crush_blue_one(current: 60)
  while yard.loads_come() == 1 { _ = yard.step(Levers {}, 60) }
  expect yard.magnet.chains.links.map(link => link.chain) == [[1], [1, 0]]
  yard
}

test "what hung when the load came hangs again, at the same current" {
  var yard = with_chain_hanging()
  _ = yard.idle(120)
  expect yard.magnet.chains.links.is_empty()
  yard.take_load_again()
  expect yard.magnet.chains.current == 60
  yard.head_for(21.0, 9.0, 60, 2)
  expect yard.magnet.chains.links.size == 2 and yard.body(yard.pieces[0]).position.y > 7.0
}

test "a piece that hung then and has been crushed since is off the magnet, with all below it" {
  (crushed, still_hanging) = each((0, 1), (1, 0))
  var yard = with_chain_hanging()
  _ = yard.idle(120)
  yard.feed_crusher(yard.pieces[crushed])
  yard.take_load_again()
  for _ in 0..120 {
    _ = yard.step(Levers {}, 60)
    expect yard.magnet.chains.links.size == still_hanging
    expect_sound(yard)
  }

  expect kinds_on(yard) == [:van, yard.pieces[crushed].kind]
}

test "the pieces that the magnet was holding back when the load came are held back again, and no others" {
  var yard = with_crane_clear(12)
  yard.crush_blue_one()
  _ = yard.idle(119)
  yard.magnet.fallen[2] = 30
  yard.magnet.blocked[3] = 20
  _ = yard.idle(60)
  yard.magnet.fallen[4] = 45
  yard.magnet.blocked[5] = 45
  yard.take_load_again()

  // The load came in the first of those sixty steps.
  expect yard.magnet.fallen.map((id, steps) => (id, steps)) == [(2, 29)]
  expect yard.magnet.blocked.map((id, steps) => (id, steps)) == [(3, 19)]
}

test "the manager's car goes back, and an alarm that has gone off isn't reset" {
  var yard = with_crane_clear(12)
  parked = copy yard.body(yard.pieces[0]).position
  expect yard.bump_the_manager(-1.0) == 1
  yard.take_load_again()
  expect (yard.body(yard.pieces[0]).position - parked).length() < 0.01 and yard.alarm_went_off
  expect yard.bump_the_manager(-1.0) == 0 and yard.receipt().total() == -150
}

test "a car that was moved in an earlier load goes back to where it then stood, with no alarm" {
  var yard = with_crane_clear(12)
  expect yard.bump_the_manager(-1.0) == 1
  clear_loads(edit yard, 1)
  expect yard.bump_the_manager(0.15) == 0
  yard.take_load_again()
  expect yard.bump_the_manager(0.19) == 0 and yard.receipt().alarms == 1
  expect yard.bump_the_manager(0.02) == 1
}

type Move = drive(Lurch) | crush_clutter(u8) | crush_blue_one | take_again

test "however a shift is played, going back restores what's in play, and the yard stays sound" (
  number: ShiftNumber,
  moves: [Move; 8],
) {
  set_time_limit(3m)
  var yard = with_crane_clear(number), then = shift_yard(number)
  for move in moves[..] + [Move.take_again] {
    if yard.is_ending() { return }
    var target = Vector { x: 28.0, y: 9.0 }, current = yard.magnet.chains.current
    clutter = yard.pieces[1..].filter(piece => not piece.is_blue())
    match move {
      :drive(lurch) => {
        target = Vector { x: F64(lurch.x % 24), y: F64(lurch.y % 8) }
        current = lurch.current
      }
      :crush_clutter(pick) => {
        piece = clutter[pick % clutter.size]
        if not yard.crusher.has(piece.id) { yard.drop_in(piece, -2.0) }
      }
      :crush_blue_one => if yard.blue_one() is some(car) { yard.drop_in(car, -2.0) }
      :take_again => {
        before = copy yard
        yard.take_load_again()
        expect yard.steps == before.steps and yard.receipt() == before.receipt()
        expect yard.magnet.chains == then.magnet.chains and not yard.magnet_body().is_moving()
        expect yard.world.cable.top == then.world.cable.top
        carried = carrying.carried(then.world, then.magnet.chains)
        for piece in yard.pieces.filter(
          piece => before.crusher.has(piece.id) or not carried.has(piece.id)
        ) {
          expect yard.body(piece)
            == if before.crusher.has(piece.id) { before.body(piece) } else { then.body(piece) }
        }

        current = yard.magnet.chains.current
      }
    }

    for _ in 0..240 {
      _ = yard.step(crane.levers_toward(yard.world, target), current)
      if yard.loads_come() > then.loads_come() { then = copy yard }
      expect_sound(yard)
    }
  }
}

// Shift 12, with a stack of clutter lifted at 100% and brought over the wall. Another piece lies
// between the wall and the manager's car.
fn with_clutter_hanging(stack: [Kind], lying: Kind) -> Yard {
  heap = generate(12).job.heap + [at(18.4, lying)] + stack.map(kind => at(2.0, kind))
  var operator = Operator.on_shift(12, heap: heap)
  operator.lift(2.0, 100, height: 9.5)
  operator.go(26.0, 9.5, within: 1.0)
  operator.yard
}

// Whether the alarm would go off within five seconds if the magnet and all that hangs were far
// away.
fn would_alarm_anyway(take yard: Yard) -> Bool {
  away = Vector { x: 8.0 - yard.world.cable.top.x, y: 20.0 }
  yard.world.cable.top += away
  for id in magnet_and_hanging(yard.world, yard.magnet.chains) {
    yard.world.bodies[id].position += away
  }

  yard.idle(300).has(:alarm)
}

// A piece that was thrown flies on after L, and may pass through the field wherever the magnet is.
fn is_flying(yard: Yard, piece: Piece) -> Bool {
  is_fast = yard.body(piece).velocity.length() > 1.0
  is_free_to_fall(yard, piece) and is_fast and not is_supported(yard, piece)
}

test "however the crane was moving when the load came, it doesn't set off the alarm after L" (
  picks: [u8; 3],
  count: u8,
  lurches: [Lurch; 3],
) {
  set_time_limit(5m)
  kinds = picks.map(pick => clutter_kinds[pick % clutter_kinds.size])
  var yard = with_clutter_hanging(kinds[..count % 3], kinds[2])
  for i, lurch in lurches {
    if i == 2 { yard.crush_blue_one(current: lurches[1].current) }
    yard.head_for(F64(30 - lurch.x % 16), F64(lurch.y % 5) + 1.0, lurch.current, 2)
  }

  // The player can't go back in the ending, and a car that hangs was never left alone.
  if yard.loads_come() == 1 or yard.is_ending() or yard.magnet.chains.holds(0) { return }
  is_excused = would_alarm_anyway(yard) or yard.pieces.any(piece => is_flying(yard, piece))
  yard.take_load_again()
  for _ in 0..300 { _ = yard.step(Levers {}, lurches[2].current) }
  expect is_excused or not yard.alarm_went_off
}

// The load comes while the crane does as it's told, and is then taken again.
fn Yard.retake_next_load(edit self, levers: Levers, current: Percent) {
  @crush_blue_one(current: current)
  for _ in 0..120 { _ = @step(levers, current) }
  expect @loads_come() == 2
  @take_load_again()
}

// Waits five seconds, in which neither the magnet nor what hangs may move 3 cm, or fall.
fn Yard.expect_to_hang_still(edit self) {
  then = copy self
  ids = magnet_and_hanging(@world, @magnet.chains)
  for _ in 0..300 {
    _ = @step(Levers {}, then.magnet.chains.current)
    expect ids.all(
      id => (@world.bodies[id].position - then.world.bodies[id].position).length() < 0.03
    )
  }

  expect @magnet.chains.links == then.magnet.chains.links and not @alarm_went_off
}

test "a crane that was still and in the clear comes back to the same place" {
  var yard = shift_yard(12)
  yard.head_for(20.0, 5.0, 50, 2)
  yard.take_load_again()
  expect (yard.magnet_body().position - Vector { x: 3.0, y: 7.5 }).length() < 0.01
  expect yard.world.cable.top.x == 3.0 and yard.magnet.chains.current == 0

  (height, current) = each((9.0, Percent(0)), (9.0, Percent(100)), (1.5, Percent(0)))
  yard.head_for(28.0, 9.0, 0, 12)
  yard.head_for(28.0, height, 0, 20)
  yard.retake_next_load(Levers {}, current)
  expect (yard.magnet_body().position - Vector { x: 28.0, y: height }).length() < 0.01
}

test "a lopsided chain that was swinging comes back hanging still, straight below the trolley" {
  heap: List<Placement> = [at(22.8, :washer), at(21.0, :girder), at(19.3, :crate)]
  var operator = Operator.on_shift(12, heap: [heap[0], heap[2], heap[1]])
  operator.lift(20.5, 100, height: 8.0)
  operator.go(28.0, 8.0)
  var yard = operator.yard
  yard.retake_next_load(Levers { drive: -0.8, hoist: -0.3 }, 100)
  expect yard.magnet.chains.links.size == 2 and yard.magnet_body().angle.abs() > 0.05
  expect is_straight_below(yard)
  yard.expect_to_hang_still()
}

test "a magnet that would be inside the manager's car is raised half a meter clear, or out of reach" {
  // The car's roof is 1.42 meters up, and the magnet's face is 0.3 below its middle. The field ends
  // 4.9 meters from a point that's just above that face.
  (current, lowest) = each((Percent(0), 2.22), (Percent(1), 6.57))
  var yard = shift_yard(12)
  yard.head_for(28.0, 9.0, 0, 12)
  yard.head_for(28.0, 1.0, 0, 8)
  yard.crush_blue_one(current: current)
  for _ in 0..119 { _ = yard.step(Levers {}, current) }
  yard.world.cable.top.x = 22.0
  _ = yard.step(Levers {}, current)
  yard.take_load_again()
  expect lowest - 0.02 < yard.magnet_body().position.y < lowest + 0.12 and is_straight_below(yard)
  yard.expect_to_hang_still()
}

test "a piece that was riding on the magnet comes back on it, and so does one on that piece" {
  heap: List<Placement> = [at(22.3, :managers_car), at(1.0, :crate), at(2.0, :pipe)]
  var yard = Operator.on_shift(12, heap: heap).yard
  yard.head_for(28.0, 7.0, 0, 30)
  yard.let_fall(1, 28.0, 7.85)
  yard.let_fall(2, 28.0, 8.48)
  _ = yard.idle(60)
  yard.retake_next_load(Levers { drive: -0.7 }, 0)
  yard.expect_to_hang_still()
  expect [1, 2].all(id => yard.world.bodies[id].position.y > yard.magnet_body().position.y)
}

test "a piece that's too wide to hang straight at the end of the yard leans on that end" {
  var operator = Operator.on_shift(12, heap: [at(21.0, :girder)])
  operator.lift(21.0, 60, height: 7.0)
  operator.go(28.0, 7.0)
  var yard = operator.yard
  yard.retake_next_load(Levers { drive: 1.0 }, 60)
  expect area.around(yard.body(yard.pieces[0])).right.is_near(layout.width, 0.02)
  yard.expect_to_hang_still()
}
