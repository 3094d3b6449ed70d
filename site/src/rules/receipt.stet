// The receipt that ends a job. Amounts are in whole dollars, and a charge is negative.
import ./crusher { Crusher }
import ./pieces { Kind, Piece }

const fee = 500
pub const paintwork = -150

table charge(kind: Kind) -> Int {
  :managers_car                                    => 9000
  :hatchback or :sedan or :van or :dinghy or :safe => 600
  :girder or :fridge or :washer or :boiler         => 60
  :drum or :radiator or :cog                       => 40
  :pipe or :spring or :tire or :crate              => 25
}

pub fn price(piece: Piece) -> Int {
  claim (result > 0) == piece.is_blue()

  if piece.is_blue() { fee } else { -charge(piece.kind) }
}

pub data Line { piece: Piece, amount: Int }

// `seconds` is how long the job took, and `par` is how long it should take.
pub data Receipt { lines: List<Line>, alarm_went_off: Bool, seconds: Int, par: Int }

pub fn write(crusher: Crusher, alarm_went_off: Bool, seconds: Int, par: Int) -> Receipt {
  claim result.lines.map(line => line.piece) == crusher.crushed
  claim every id: Size {
    result.lines.count(line => line.piece.id == id) == if crusher.has(id) { 1 } else { 0 }
  }

  claim result.total() == crusher.crushed.sum(price) + if alarm_went_off { paintwork } else { 0 }

  lines = crusher.crushed.map(piece => Line { piece, amount: price(piece) })
  Receipt { lines, alarm_went_off, seconds, par }
}

pub fn Receipt.total(self) -> Int {
  @lines.sum(line => line.amount) + if @alarm_went_off { paintwork } else { 0 }
}

pub fn Receipt.has_the_blue_one(self) -> Bool { @lines.any(line => line.piece.is_blue()) }

pub type Star = only_blue | no_alarm | on_time

// There are no stars without the blue one.
pub fn Receipt.earns(self, star: Star) -> Bool {
  @has_the_blue_one() and match star {
    :only_blue => @lines.all(line => line.piece.is_blue())
    :no_alarm => not @alarm_went_off
    :on_time => @seconds <= @par
  }
}

pub fn Receipt.stars(self) -> Int { Star.all.count(star => @earns(star)) }

// Such as "$1,200" or "−$40".
pub fn dollars(amount: Int) -> Text {
  if amount < 0 { "−${amount.abs().with_commas()}" } else { "${amount.with_commas()}" }
}
