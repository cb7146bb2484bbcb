// The player's best time in each thicket, and for each kind of climb in a deep one.
import json { Json }
import ./climb { Climb }
import ./course { ThicketNumber }
import ./kinds { Kind }

pub data Records { best_ticks: Map<Int, Int> = Map() }
pub Records is Json

pub fn Records.note(edit self, thicket: Int, ticks: Int) {
  claim @best_ticks.get(thicket) == min(ticks, old @best_ticks.get(thicket) else ticks)

  // No best time is ever lost or made worse.
  claim every other, best in old @best_ticks { @best_ticks.get(other) is some(now) and now <= best }

  // Nor does any other thicket get a time that wasn't earned.
  claim every other: Int {
    other == thicket or @best_ticks.get(other) == (old @best_ticks).get(other)
  }

  @best_ticks[thicket] = min(ticks, @best_ticks.get(thicket) else ticks)
}

// The first thicket, from `first` on, in which the chick has never got home.
pub fn Records.next_unclimbed(self, first: ThicketNumber) -> ThicketNumber {
  var number = first
  while @best_ticks.has(number) { number += 1 }
  number
}

// These are saved apart from the others, so nothing that happens in one series can touch the
// other's times.
pub data DeepRecords { best_ticks: Map<(Int, Kind), Int> = Map() }
pub DeepRecords is Json

pub fn DeepRecords.note(edit self, thicket: Int, climb: Climb) {
  spec earned = (thicket, kinds.kind_of(climb.trail))
  claim @best_ticks.get(earned) == min(climb.ticks, old @best_ticks.get(earned) else climb.ticks)

  // No best time is ever lost or made worse.
  claim every other, best in old @best_ticks { @best_ticks.get(other) is some(now) and now <= best }

  // Nor does any other kind of climb, or any other thicket, get a time that wasn't earned.
  claim every other: (Int, Kind) {
    other == earned or @best_ticks.get(other) == (old @best_ticks).get(other)
  }

  key = (thicket, climb.kind())
  @best_ticks[key] = min(climb.ticks, @best_ticks.get(key) else climb.ticks)
}

// Whether a deep thicket has been finished, by any kind of climb.
pub fn DeepRecords.has_time(self, thicket: Int) -> Bool {
  Kind.all.any(kind => @best_ticks.has((thicket, kind)))
}

// The first deep thicket, from `first` on, that hasn't been finished.
pub fn DeepRecords.next_unclimbed(self, first: ThicketNumber) -> ThicketNumber {
  var number = first
  while @has_time(number) { number += 1 }
  number
}

test "the next thicket is the first gap" {
  var records = Records {}
  for thicket in [1, 2, 4] { records.note(thicket, 100) }
  expect (records.next_unclimbed(1), records.next_unclimbed(4)) == (3, 5)
}
