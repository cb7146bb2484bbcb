// The three kinds of climb, and what has to be remembered of a climb to tell which it is.
import json { Json }
import ./branch { Water }
import ./chick { Chick }
import ./tangle { Tangle }
import ./words

pub table Kind | label: Str {
  wet          | "Wet"
  dry          | "Dry"
  mixed        | "Mixed"
}

pub Kind is Json

// What has happened to the chick since it last came out of the river.
pub data Slate { was_soaked: Bool = false, was_fluffy: Bool = false }

// Notes the chick as a tick has left it.
pub fn Slate.after(self, tangle: Tangle, chick: Chick) -> Slate {
  if chick.place is :river(_) { return Slate {} }
  Slate {
    was_soaked: @was_soaked or chick.is_under_leaf(tangle),
    was_fluffy: @was_fluffy or is_fluffy(chick.water),
  }
}

pub fn Slate.kind(self) -> Kind {
  if not @was_soaked { return :dry }
  if @was_fluffy { :mixed } else { :wet }
}

pub fn is_fluffy(water: Water) -> Bool {
  claim result == (words.wetness(water) is "Fluffy" | "Bone dry")

  water <= 500
}

// The chick at one moment of a climb.
pub data Glimpse { is_under_leaf: Bool, water: Water }

// The kind of a climb, by its definition. `trail` has every moment since the chick left the river.
pub spec fn kind_of(trail: [Glimpse]) -> Kind {
  if not trail.any(it => it.is_under_leaf) { return :dry }
  if trail.any(it => is_fluffy(it.water)) { :mixed } else { :wet }
}
