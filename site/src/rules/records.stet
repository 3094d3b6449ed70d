// The player's best result for each job, and for each night shift.
import json { Json }
import ./receipt { Receipt, dollars, minutes }
import ./shifts { ShiftNumber }

pub data Best { stars: Int, seconds: Int } where 0 <= stars <= 3 and seconds >= 0
pub Best is Json

// More stars are better, and time settles a tie.
fn Best.beats(self, other: Best) -> Bool {
  @stars > other.stars or (@stars == other.stars and @seconds < other.seconds)
}

// The key is the job's title.
pub data Records { bests: Map<Text, Best> = Map() }
pub Records is Json

// A job counts as done only if the blue one was crushed.
pub fn Records.note(edit self, title: Str, paper: Receipt) {
  claim every job, before in old @bests {
    @bests.get(job) is some(after) and after.stars >= before.stars
  }

  if not paper.has_the_blue_one() { return }
  latest = Best { stars: paper.stars(), seconds: paper.seconds }
  if @bests.get(title) is some(best) and not latest.beats(best) { return }
  @bests[title] = latest
}

pub data Wage { pay: Int, seconds: Int } where seconds >= 0
pub Wage is Json

// More pay is better, and time settles a tie.
fn Wage.beats(self, other: Wage) -> Bool {
  @pay > other.pay or (@pay == other.pay and @seconds < other.seconds)
}

// Such as "$2,935 in 3:20".
pub fn Wage.summary(self) -> Text { "{dollars(@pay)} in {minutes(@seconds)}" }

pub data ShiftRecords { bests: Map<ShiftNumber, Wage> = Map() }
pub ShiftRecords is Json

// What the work order and the receipt say of a shift's best result.
pub fn ShiftRecords.describe(self, number: ShiftNumber) -> Text {
  if @bests.get(number) is some(best) { "Best: {best.summary()}" } else { "No best result yet" }
}

// Returns whether this is a new best.
pub fn ShiftRecords.note(edit self, number: ShiftNumber, paper: Receipt) -> Bool {
  claim result
    == (paper.lines.any(line => line.piece.is_blue()) and match (old @bests).get(number) {
      some(best) => (paper.total(), -paper.seconds) > (best.pay, -best.seconds)
      none => true
    })

  claim if result {
    @bests.get(number) is some(best) and best.pay == paper.total() and best.seconds == paper.seconds
  } else {
    identical(self, old self)
  }

  // No shift's best is lost or made worse, and no other shift's is touched.
  claim every shift, before in old @bests {
    @bests.get(shift) is some(after) and after.pay >= before.pay
  }

  claim every other: ShiftNumber {
    other == number or @bests.get(other) == (old @bests).get(other)
  }

  if not paper.has_the_blue_one() { return false }
  latest = Wage { pay: paper.total(), seconds: paper.seconds }
  if @bests.get(number) is some(best) and not latest.beats(best) { return false }
  @bests[number] = latest
  true
}
