// The receipt that ends a job or a shift. Amounts are in whole dollars, and a charge is negative.
import ./crusher { Crusher }
import ./pieces { Kind, Piece }
import ./shifts { loads_in_a_shift }

const fee = 500
const alarm_charge = -150

table charge(kind: Kind) -> Int {
  :managers_car                                    => 9000
  :hatchback or :sedan or :van or :dinghy or :safe => 600
  :girder or :fridge or :washer or :boiler         => 60
  :drum or :radiator or :cog                       => 40
  :pipe or :spring or :tire or :crate              => 25
}

pub fn price(piece: Piece) -> Int {
  claim (result > 0) == piece.is_blue()

  if piece.is_blue() { fee } else { -charge(piece.kind) }
}

pub data Line { piece: Piece, amount: Int }

// `alarms` is how many times the manager's alarm went off, and `seconds` is the time on the clock.
pub data Receipt { lines: List<Line>, alarms: Int, seconds: Int, seconds_allowed: Int }

pub fn write(crusher: Crusher, alarms: Int, seconds: Int, seconds_allowed: Int) -> Receipt {
  claim result.lines.map(line => line.piece) == crusher.crushed
  claim every id: Size {
    result.lines.count(line => line.piece.id == id) == if crusher.has(id) { 1 } else { 0 }
  }

  claim result.total() == crusher.crushed.sum(price) - 150 * alarms

  lines = crusher.crushed.map(piece => Line { piece, amount: price(piece) })
  Receipt { lines, alarms, seconds, seconds_allowed }
}

pub fn Receipt.charge_for_alarms(self) -> Int { @alarms * alarm_charge }

pub fn Receipt.total(self) -> Int { @lines.sum(line => line.amount) + @charge_for_alarms() }

pub fn Receipt.has_the_blue_one(self) -> Bool { @lines.any(line => line.piece.is_blue()) }

pub fn Receipt.blue_ones(self) -> Int { @lines.count(line => line.piece.is_blue()) }

pub type Star = only_blue | no_alarm | on_time

// There are no stars without the blue one.
pub fn Receipt.earns(self, star: Star) -> Bool {
  @has_the_blue_one() and match star {
    :only_blue => @lines.all(line => line.piece.is_blue())
    :no_alarm => @alarms == 0
    :on_time => @seconds <= @seconds_allowed
  }
}

pub fn Receipt.stars(self) -> Int { Star.all.count(star => @earns(star)) }

// Such as "$1,200" or "−$40".
pub fn dollars(amount: Int) -> Text {
  if amount < 0 { "−${amount.abs().with_commas()}" } else { "${amount.with_commas()}" }
}

// Such as "1:05".
pub fn minutes(seconds: Int) -> Text { "{seconds / 60}:{(seconds % 60).zero_pad(2)}" }

pub fn Star.goal(self, seconds_allowed: Int) -> Text {
  match self {
    :only_blue => "Crush only the blue one"
    :no_alarm => "Leave the manager's car alone"
    :on_time => "Finish within {minutes(seconds_allowed)}"
  }
}

// What the manager has to say about a job.
pub fn Receipt.remark(self) -> Str {
  if @lines.any(line => line.piece.kind == :managers_car) { return "See me in my office." }
  if not @has_the_blue_one() { return "And the blue one?" }
  if not @earns(:only_blue) { return "I said ONLY the blue one." }
  if not @earns(:no_alarm) { return "I heard that alarm." }
  if not @earns(:on_time) { return "Tidy. Took your time, though." }
  "Couldn't have done it better."
}

// What the manager has to say about a night shift.
pub fn Receipt.shift_remark(self) -> Str {
  if @lines.any(line => line.piece.kind == :managers_car) { return "See me in the morning." }
  if @blue_ones() == 0 { return "All night, and not one blue one?" }
  if @blue_ones() < loads_in_a_shift { return "The day shift can finish up, I suppose." }
  if @lines.size > @blue_ones() { return "All six. But I said ONLY the blue ones." }
  if @alarms > 0 { return "All six. But that alarm woke me up." }
  "A perfect night. Go home to bed."
}
