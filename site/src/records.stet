// The player's best times: one for each thicket on the riverbank, and one for each kind of climb in
// a deep thicket.
import json { Json }
import ./address { Address }
import ./climb { Climb }
import ./kinds { Kind }

// These are the two series' times as they're saved. They differ only in what a time is kept under.
pub data Records { best_ticks: Map<Int, Int> = Map() }
pub Records is Json

pub data DeepRecords { best_ticks: Map<(Int, Kind), Int> = Map() }
pub DeepRecords is Json

// The claims of `note` rely on these two, so each is pinned.
pub fn riverbank_key(thicket: Int, _kind: Kind) -> Int {
  claim result == thicket

  thicket
}

pub fn deep_key(thicket: Int, kind: Kind) -> (Int, Kind) {
  claim result == (thicket, kind)

  (thicket, kind)
}

// Adds a climb to either series' times.
pub fn note<K: Key + Copy>(
  edit best_ticks: Map<K, Int>,
  key_for: fn(Int, Kind) -> K,
  thicket: Int,
  climb: Climb,
) {
  spec earned = key_for(thicket, kinds.kind_of(climb.trail))
  claim best_ticks.get(earned) == min(climb.ticks, old best_ticks.get(earned) else climb.ticks)

  // No best time is ever lost or made worse.
  claim every other, best in old best_ticks { best_ticks.get(other) is some(now) and now <= best }

  // Nor does any other kind of climb, or any other thicket, get a time that wasn't earned.
  claim every other: K {
    other == earned or best_ticks.get(other) == (old best_ticks).get(other)
  }

  key = key_for(thicket, climb.kind())
  best_ticks[key] = min(climb.ticks, best_ticks.get(key) else climb.ticks)
}

// The times of both series, to look things up in.
pub data Bests { riverbank: Records, deep: DeepRecords }

// On the riverbank, every kind of climb shares one best.
pub fn Bests.ticks(self, thicket: Address, kind: Kind = :mixed) -> Int? {
  match thicket.series {
    :riverbank => @riverbank.best_ticks.get(riverbank_key(thicket.number, kind))
    :deep => @deep.best_ticks.get(deep_key(thicket.number, kind))
  }
}

// Whether the chick has ever got home there, by any kind of climb.
pub fn Bests.has_time(self, thicket: Address) -> Bool {
  Kind.all.any(kind => @ticks(thicket, kind: kind) is not none)
}

// The first thicket of its series, from `first` on, that has no time.
pub fn Bests.next_unclimbed(self, first: Address) -> Address {
  var thicket = first
  while @has_time(thicket) { thicket = thicket.next() }
  thicket
}

test "the next thicket is the first gap" {
  best_ticks = Map.of([1, 2, 4], thicket => (thicket, 100))
  bests = Bests { riverbank: Records { best_ticks }, deep: DeepRecords {} }
  expect [1, 4].map(first => bests.next_unclimbed(Address.on_riverbank(first)).number) == [3, 5]
}
