// The player's best result for each job.
import json { Json }
import ./receipt { Receipt }

pub data Best { stars: Int, seconds: Int } where 0 <= stars <= 3 and seconds >= 0
pub Best is Json

// More stars are better, and time settles a tie.
fn Best.beats(self, other: Best) -> Bool {
  @stars > other.stars or (@stars == other.stars and @seconds < other.seconds)
}

// The key is the job's title.
pub data Records { bests: Map<Text, Best> = Map() }
pub Records is Json

// A job counts as done only if the blue one was crushed.
pub fn Records.note(edit self, title: Str, paper: Receipt) {
  claim every job, before in old @bests {
    @bests.get(job) is some(after) and after.stars >= before.stars
  }

  if not paper.has_the_blue_one() { return }
  latest = Best { stars: paper.stars(), seconds: paper.seconds }
  if @bests.get(title) is some(best) and not latest.beats(best) { return }
  @bests[title] = latest
}
