// The player's best time in each thicket.
import json { Json }
import ./riverbank { ThicketNumber }

pub data Records { best_ticks: Map<Int, Int> = Map() }
pub Records is Json

pub fn Records.note(edit self, thicket: Int, ticks: Int) {
  claim @best_ticks.get(thicket) == min(ticks, old @best_ticks.get(thicket) else ticks)

  // No best time is ever lost or made worse.
  claim every other, best in old @best_ticks { @best_ticks.get(other) is some(now) and now <= best }

  // Nor does any other thicket get a time that wasn't earned.
  claim every other: Int {
    other == thicket or @best_ticks.get(other) == (old @best_ticks).get(other)
  }

  @best_ticks[thicket] = min(ticks, @best_ticks.get(thicket) else ticks)
}

// The first thicket, from `first` on, in which the chick has never got home.
pub fn Records.next_unclimbed(self, first: ThicketNumber) -> ThicketNumber {
  var number = first
  while @best_ticks.has(number) { number += 1 }
  number
}

test "the next thicket is the first gap" {
  var records = Records {}
  for thicket in [1, 2, 4] { records.note(thicket, 100) }
  expect (records.next_unclimbed(1), records.next_unclimbed(4)) == (3, 5)
}
