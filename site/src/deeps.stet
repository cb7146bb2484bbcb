// The deep thickets, by number. The first few are laid out by hand, and the rest grow wild.
import random
import ./plan { Plan }
import ./riverbank { Lesson, ThicketNumber }
import ./storeys { Storey, dry_middles, wet_middles }
import ./tangle { Tangle }
import ./thicket { Thicket }

const lessons: List<Lesson> = [
  Lesson {
    name: "The Parting",
    advice: "Leaves lead up the right, and twigs up the left. Your sister starts wet, and ends dry.",
    plan: Plan { storeys: [:split_bank, :waterspout, :cloudburst, :dry_top] },
  },
  Lesson {
    name: "One Step Back",
    advice: "The leaf that you need may be behind you. Back up for a soaking, and then don't stop.",
    plan: Plan { storeys: [:split_bank, :backtrack, :swag, :wet_top], is_mirrored: true },
  },
  Lesson {
    name: "The False Floor",
    advice: "One starred ring here leads nowhere. The quick way changes its mind twice.",
    plan: Plan { storeys: [:split_bank, :swag, :false_floor, :stairs, :wet_top] },
  },
]

pub const lesson_count = lessons.size

pub fn name(number: ThicketNumber) -> Text { lessons.get(number - 1)?.name else "Wild Tangle" }

pub fn advice(number: ThicketNumber) -> Text {
  lessons.get(number - 1)?.advice
    else "This one grew by itself. There are three ways up, as always."
}

// The same number always gives the same thicket.
pub fn grow(number: ThicketNumber) -> Thicket {
  claim result.is_deep()

  or_spare(plan_for(number).grow())
}

const spare = Plan { storeys: [:split_bank, :waterspout, :swag, :backtrack, :dry_top] }

// As on the riverbank, a thicket that wouldn't open would end its series for good.
fn or_spare(take tangle: Tangle) -> Thicket {
  if Thicket.deep_from_tangle(tangle) is some(thicket) { return thicket }
  Thicket.deep_from_tangle(spare.grow()) else panic("the spare deep thicket lacks a way home")
}

fn plan_for(number: ThicketNumber) -> Plan { lessons.get(number - 1)?.plan else wild_plan(number) }

type Arm = wet | dry

// Which arm is the quicker in each middle storey, from the river up. The mixed way wins by changing
// arms. One wet storey between two dry ones is left out, since it doesn't repay both changes.
const patterns: List<List<Arm>> = [
  [:wet, :wet, :dry],
  [:wet, :dry, :wet],
  [:dry, :wet, :wet],
  [:wet, :dry, :dry],
  [:dry, :dry, :wet],
]

// The slow arms are the ones that go to and fro, so a narrower or a taller thicket would leave the
// mixed way too little to gain.
fn wild_plan(seed: Int) -> Plan {
  var rng = random.new(seed)
  pattern = patterns[rng.below(patterns.size)]
  (wet, dry) = (rng.sample(wet_middles, 3), rng.sample(dry_middles, 3))
  Plan {
    storeys: stacked(pattern, wet, dry),
    is_mirrored: rng.chance(0.5),
    width: rng.between(100, 108),
    height: rng.between(92, 100),
  }
}

// Takes each floor's storey from the list that the pattern names. The top favors the same arm as
// the storey under it.
fn stacked(pattern: [Arm], wet: [Storey], dry: [Storey]) -> List<Storey> {
  middles = List.filled_by(pattern.size, floor => if pattern[floor] == :wet {
    wet[floor]
  } else {
    dry[floor]
  })

  top: Storey = if pattern.last() == :wet { :wet_top } else { :dry_top }
  [Storey.split_bank] + middles + [top]
}
