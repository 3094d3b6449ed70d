// What the tests of the yard's parts share. These can reach into a yard, as no player could.
import ../rules/pieces { Kind }
import ./field
import ./job { blue_car, job_of }
import ./night_shift { generate }

fn yard_of(heap: [Placement]) -> Yard { Yard(job_of(heap)) }

const spare_tire = Placement { kind: :tire, x: 1.0 }

fn Yard.idle(edit self, steps: Int) -> List<Event> {
  var events = List<Event>()
  for _ in 0..steps { events.extend(@step(Levers {}, 0)) }
  events
}

// Steps on until the job is over, and returns how many steps that took.
fn Yard.idle_to_the_end(edit self) -> Int {
  for steps in 0..600 {
    if @is_over() { return steps }
    _ = @idle(1)
  }

  panic("the job hasn't ended after ten seconds")
}

fn Yard.let_fall(edit self, id: Size, x: F64, y: F64) {
  @world.bodies[id].position = Vector { x, y }
}

fn kinds_on(yard: Yard) -> List<Kind> { yard.receipt().lines.map(line => line.piece.kind) }

// Takes a piece from wherever it lies, even in the mud, and lets it go over the crusher.
fn Yard.drop_in(edit self, take piece: Piece, height: F64) {
  @world.bodies[piece.id].freedom = :free
  @let_fall(piece.id, 28.0, height)
}

// This takes one step.
fn Yard.feed_crusher(edit self, take piece: Piece, current: Percent = 0) {
  @drop_in(piece, -2.0)
  _ = @step(Levers {}, current)
}

fn Yard.crush_blue_one(edit self, current: Percent = 0) {
  @feed_crusher(@blue_one() else panic("there's no blue one"), current: current)
}

// Steers as a click in the yard does.
fn Yard.head_for(edit self, x: F64, y: F64, current: Percent, seconds: Int) {
  for _ in 0..seconds * 60 {
    _ = @step(crane.levers_toward(@world, Vector { x, y }), current)
  }
}

// A spell of careless driving: somewhere to head for, and a current.
type Lurch { x: u8, y: u8, current: Percent }

fn is_free_to_fall(yard: Yard, piece: Piece) -> Bool {
  yard.body(piece).is_free() and not yard.magnet.chains.holds(piece.id)
}

fn is_supported(yard: Yard, piece: Piece) -> Bool {
  yard.world.contacts.any(contact => {
    other = contact.other(piece.id) else return false
    contact.is_touching()
      and yard.world.bodies[other].position.y < yard.body(piece).position.y + 0.3
  })
}

fn expect_sound(yard: Yard) {
  links = yard.magnet.chains.links
  expect yard.world.pins.map(pin => (pin.holder, pin.held))
    == links.map(link => (field.body_of(link.holder(), yard.world), link.piece.id))
  expect yard.world.pins.all(pin => pin.stretch(yard.world.bodies).length() < 0.7)
  for piece in yard.pieces {
    body = yard.body(piece)
    lines = yard.receipt().lines.count(line => line.piece == piece)
    expect lines == if body.position.y < layout.teeth_height { 1 } else { 0 }
    expect 0.0 < body.position.x < layout.width and body.velocity.length() < 30.0
    expect body.position.y > 0.0 or layout.is_over_pit(body.position)
  }
}

fn shift_yard(number: ShiftNumber) -> Yard { Yard.for_shift(generate(number)) }

fn Yard.loads_come(self) -> Int { @shift?.loads_come else panic("it isn't a night shift") }

// The crane takes ten seconds to get over the crusher.
fn with_crane_clear(number: ShiftNumber) -> Yard {
  var yard = shift_yard(number)
  yard.head_for(28.0, 8.0, 0, 10)
  yard
}

// Crushes blue ones alone, and waits two seconds after each.
fn clear_loads(edit yard: Yard, count: Int) {
  for _ in 0..count {
    yard.crush_blue_one()
    _ = yard.idle(120)
  }
}

// Shoves the manager's car along, and returns how many times the alarm went off.
fn Yard.bump_the_manager(edit self, meters: F64) -> Int {
  @world.bodies[0].position.x += meters
  @idle(30).count(event => event == :alarm)
}
