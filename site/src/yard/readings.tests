import ../physics/vector { xy }
import ../rules/chains { heaped }
import ../rules/pieces { Kind, Percent }
import ./area
import ./crane
import ./job { blue_car, job_of }
import ./jobs
import ./operator { Operator }
import ./placement { Placement }

fn operator_of(heap: [Placement]) -> Operator { Operator(job_of(heap)) }

fn flags_of(operator: Operator) -> List<Text> {
  operator.yard.magnet.chains.flags().map(flag => "{flag.piece.name()} {flag.need}")
}

fn advice_over(placement: Placement) -> Text {
  var operator = operator_of([placement])
  operator.go(8.0, 5.0)
  operator.go(8.0, 1.9, within: 0.1)
  advice(operator.yard)
}

test "the cab says what a piece would take" {
  expect advice_over(blue_car) == "The blue hatchback takes 33% to lift."
  expect advice_over(Placement { ..blue_car, is_in_mud: true })
    == "The blue hatchback is stuck in the mud, and takes 75% to pull out."
  expect advice_over(Placement { kind: :crate, x: 8.0 })
    == "The wooden crate has no iron in it, so the magnet can only shove it."
}

test "following the advice gets the blue one to the crusher by itself" {
  var operator = operator_of([blue_car, Placement { kind: :drum, x: 10.2 }])
  expect advice(operator.yard) == "Lower the magnet to the blue one, and turn up the current."
  operator.lift(7.7, 80)
  expect flags_of(operator) == ["oil drum 48", "blue hatchback 30"]
  expect advice(operator.yard) == "Ease the current below 48% to shed the oil drum."
  operator.dial(47)
  expect advice(operator.yard) == "Only the blue one! Carry it to the crusher."
  operator.go(28.0, 6.0)
  expect advice(operator.yard) == "Drop it!"
}

test "the cab doesn't say to drop a car that would land on the manager's" {
  var operator = operator_of([blue_car, Placement { kind: :managers_car, x: 22.9 }])
  operator.lift(7.7, 60)
  operator.go(25.6, 6.0)
  expect advice(operator.yard) == "Steady it over the middle of the crusher."
  operator.dial(0)
  operator.await_receipt()
  expect operator.yard.alarm_went_off
}

// Steers for a place for twenty seconds, and tries out a drop on a copy of the yard as soon as the
// cab calls for one, and each second after that. Returns whether it ever did.
fn tries_each_drop(take yard: Yard, x: F64, height: F64) -> Bool {
  var last_try: Int? = none
  for step in 0..1200 {
    _ = yard.step(crane.levers_toward(yard.world, xy(x, height)), 100)
    if advice(yard) != "Drop it!" or (last_try is some(last) and step < last + 60) { continue }
    last_try = step
    var operator = Operator { yard }
    operator.await_receipt()
    paper = operator.yard.receipt()
    expect paper.earns(:only_blue) and paper.alarms == yard.receipt().alarms
  }

  last_try is not none
}

test "whenever the cab says to drop it, the blue one goes in and harms nothing" (
  pick: u8,
  grab: u8,
  place: u8,
  height: u8,
) {
  set_time_limit(2m)
  kind = [Kind.hatchback, :sedan, :van, :safe][pick % 4]
  var operator =
    operator_of([Placement { ..blue_car, kind }, Placement { kind: :managers_car, x: 22.9 }])
  operator.lift(7.0 + F64(grab % 21) / 10.0, 100, height: 8.0)
  _ = tries_each_drop(operator.yard, 25.0 + F64(place % 13) / 2.0, 6.0 + F64(height % 5))
}

test "over the middle of the crusher, the cab does say to drop any car, however it's held" {
  kind = each(Kind.hatchback, :sedan, :van)
  var operator = operator_of([Placement { ..blue_car, kind }])
  operator.lift(each(6.5, 8.0, 9.5), 100, height: 8.0)
  operator.go(28.0, 8.0)
  expect tries_each_drop(operator.yard, 28.0, 8.0)
}

test "the cab says when the magnet has the wrong thing" {
  var operator = operator_of([blue_car, Placement { kind: :washer, x: 7.5 }])
  operator.lift(7.5, 30)
  expect advice(operator.yard) == "You have the washing machine, which isn't the blue one."
}

test "of wrong pieces that would all fall together, the cab names the piece that holds the rest" {
  var operator =
    operator_of([Placement { kind: :radiator, x: 8.0 }, Placement { kind: :washer, x: 8.0 }])
  operator.lift(8.0, 100)
  operator.steady()
  expect flags_of(operator) == ["washing machine 34", "radiator 34"]
  expect advice(operator.yard) == "You have the washing machine, which isn't the blue one."
}

test "the cab warns of a piece that's lying on the car" {
  var operator =
    operator_of([Placement { ..blue_car, kind: :van }, Placement { kind: :crate, x: 6.6 }])
  operator.lift(8.1, 60)
  expect advice(operator.yard)
    == "The wooden crate is riding along on top. Swing it off, or it goes in too."
}

// Lifts the car in Hangers-on, with a radiator and a cog at its back, and a drum and a spring at
// its front.
fn with_hangers_on() -> Operator {
  var operator = Operator(jobs.hangers_on)
  operator.lift(8.7, 100)
  operator.steady()
  operator
}

test "in Hangers-on, each piece holds at its flag and falls just below it" {
  var operator = with_hangers_on()
  all_five: List<Text> = ["radiator 80", "cog 80", "oil drum 63", "spring 63", "blue hatchback 30"]
  expect flags_of(operator) == all_five
  expect advice(operator.yard) == "Ease the current below 80% to shed the radiator."
  dips: List<(Percent, Int)> = [(80, 5), (79, 3), (63, 3), (62, 1), (30, 1), (29, 0)]
  for (current, left) in dips {
    operator.dial(current)
    operator.steady()
    expect flags_of(operator) == all_five[5 - left..]
  }
}

const crusher_warning = "Clutter could fall in the crusher. Move clear first."
const car_warning = "Clutter could hit the manager's car. Move clear first."

fn Operator.steady_at(edit self, x: F64, y: F64) {
  @go(x, y)
  @steady()
}

test "in Hangers-on, the cab calls for the dip only once the clutter is clear of the crusher and the car" {
  var operator = with_hangers_on()
  flags = flags_of(operator)
  for (x, warning) in [(28.0, crusher_warning), (21.5, car_warning)] {
    operator.steady_at(x, 8.0)
    expect advice(operator.yard) == warning and flags_of(operator) == flags
  }

  operator.steady_at(8.7, 8.0)
  expect advice(operator.yard) == "Ease the current below 80% to shed the radiator."
  operator.dip_as_advised()
  operator.deliver()
  expect operator.yard.receipt().total() == 500 and not operator.yard.alarm_went_off
}

// Lifts the car and a drum, and steadies them with their right or left end at a place.
fn advice_with_end_at(x: F64, is_right_end: Bool, others: [Placement]) -> Text {
  var operator = operator_of([blue_car, Placement { kind: :drum, x: 10.2 }] + others)
  operator.lift(7.7, 80, height: 8.0)
  operator.steady()
  end = if is_right_end {
    area.around(operator.yard.world.bodies[1]).right
  } else {
    area.around(operator.yard.world.bodies[0]).left
  }

  operator.go(x + operator.yard.world.cable.top.x - end, 8.0, within: 0.03)
  operator.steady()
  advice(operator.yard)
}

test "what hangs is too close when any of it is within 2 meters, to either side" {
  dip = "Ease the current below 48% to shed the oil drum."
  expect advice_with_end_at(23.1, true, []) == dip
  expect advice_with_end_at(23.3, true, []) == crusher_warning

  // This car runs from 13.95 to 18.05, and the next from 0.05 to 4.15.
  ahead = [Placement { kind: :managers_car, x: 16.0 }]
  expect advice_with_end_at(11.85, true, ahead) == dip
  expect advice_with_end_at(12.05, true, ahead) == car_warning
  behind = [Placement { kind: :managers_car, x: 2.1 }]
  expect advice_with_end_at(6.25, false, behind) == dip
  expect advice_with_end_at(6.05, false, behind) == car_warning
}

test "the cab doesn't say to move clear of a manager's car that's hanging too" {
  var operator =
    operator_of([Placement { ..blue_car, x: 6.2 }, Placement { kind: :managers_car, x: 10.0 }])
  operator.lift(7.9, 100)
  expect operator.held().size == 2 and operator.is_told("to shed the manager's car")
}

test "wherever the magnet is steadied, a dip that the cab calls for costs nothing" {
  set_time_limit(3m)
  var operator = each(Operator(jobs.hangers_on), Operator.on_shift(1), Operator.on_shift(12))
  operator.lift(operator.blue_one_x() - 0.3, 100, height: 8.0)
  var dips = 0
  for x in 6..=30 {
    operator.steady_at(F64(x), 8.0)
    if not operator.is_told("Ease the current") { continue }
    dips += 1
    var obedient = copy operator
    obedient.dip_as_advised()
    obedient.wait(10)
    expect (x, obedient.yard.receipt().total()) == (x, 0)
  }

  expect dips >= 6
}

test "in Gone fishing, the girder's flag is where it falls once the safe has gone" {
  var operator = Operator(jobs.gone_fishing)
  operator.lift(6.5, 60, height: 8.5)
  operator.lift(13.0, 90, height: 10.0)
  operator.steady()
  expect flags_of(operator) == ["blue safe 52", "girder 15"]
  for x in [13.0, 21.5, 28.0] {
    operator.steady_at(x, 10.0)
    expect advice(operator.yard) == "Over the crusher, ease below 52% to drop only the blue one."
  }
}

test "a car that hangs from a girder has the girder's flag" {
  var operator = operator_of([blue_car, Placement { kind: :girder, x: 7.6 }])
  operator.lift(7.6, 100)
  operator.steady()
  expect flags_of(operator) == ["girder 68", "blue hatchback 68"]
  expect advice(operator.yard)
    == "The whole chain would fall with the blue one. Set it down, and take it by itself."
}

// The second piece is the blue one.
fn advice_for(pieces: [(Kind, u8)], danger: Danger? = none) -> Text {
  chains = heaped(pieces, blue_id: 1)
  flags = chains.flags()
  about_clutter(
    chains,
    flags.first_where(flag => flag.piece.is_blue()) else panic("it isn't hanging"),
    flags,
    danger,
  )
}

test "the cab says that clutter holds on better, unless a piece above takes it down with the blue one" {
  // A spring hangs from the car, which hangs from a girder. All three fall below 70%.
  expect advice_for([(:girder, 3), (:hatchback, 0), (:spring, 1)])
    == "The whole chain would fall with the blue one. Set it down, and take it by itself."

  // The spring is on the magnet, and then under a safe that would go before it.
  warning = "The spring holds on better than the blue one. Set them down, and move it first."
  expect advice_for([(:girder, 3), (:hatchback, 0), (:spring, 3)]) == warning
  expect advice_for([(:tire, 3), (:safe, 3), (:spring, 0)]) == warning
}

test "the cab doesn't say to set clutter down in the crusher either" {
  expect advice_for([(:girder, 3), (:hatchback, 0), (:spring, 3)], danger: :crusher)
    == crusher_warning
}

test "a dip that the cab calls for sheds the piece that it names, and not that piece's holder" (
  pieces: [(Kind, u8); 8],
  blue_id: u8,
) {
  var chains = heaped(pieces, blue_id: blue_id % 3)
  flags = chains.flags()
  blue = flags.first_where(flag => flag.piece.is_blue()) else return
  said = about_clutter(chains, blue, flags, none)
  named = flags.first_where(flag => {
    said == "Ease the current below {flag.need}% to shed the {flag.piece.name()}."
  })

  if named is none {
    expect not said.starts_with("Ease") and flags[0].need == blue.need
  }

  clutter = named else return
  holders = chain_to(chains, clutter.piece).filter(id => id != clutter.piece.id)
  chains.set_forces(clutter.need - 1, 100)
  expect not chains.holds(clutter.piece.id) and chains.holds(blue.piece.id)
  expect holders.all(id => chains.holds(id))
}

test "in a night shift, the cab calls for room between loads, and then follows the new blue one" {
  var operator = Operator.on_shift(12)
  operator.lift_blue_one()
  operator.drop_off()
  expect advice(operator.yard) == "Keep right of the wall for the next load."
  operator.await_load()
  expect advice(operator.yard) == "Lower the magnet to the blue one, and turn up the current."

  operator.lift(operator.blue_one_x() - 0.3, 85, height: 8.0)
  blue = operator.yard.magnet.chains.flags().filter(flag => flag.piece.is_blue())
  expect blue.size == 1 and blue[0].piece == operator.yard.blue_one()
  expect operator.is_told("Ease the current below")
  operator.yard.clock_out()
  expect advice(operator.yard) == "That's the end of the shift."
}
