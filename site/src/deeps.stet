// The second series of thickets, which each have a wet, a dry and a mixed way home.
import random
import ./course { Course, Lesson }
import ./plan { Plan }
import ./storeys { Storey, dry_middles, wet_middles }

pub const thickets = Course {
  lessons,
  wild_name: "Wild Tangle",
  wild_advice: "This one grew by itself. There are three ways up, as always.",
  wild_plan,
  spare: Plan { storeys: [:split_bank, :waterspout, :swag, :backtrack, :dry_top] },
}

const lessons: List<Lesson> = [
  Lesson {
    name: "The Parting",
    advice: "Leaves lead up the right, and twigs up the left. Your sister starts wet, and ends dry.",
    plan: Plan { storeys: [:split_bank, :waterspout, :cloudburst, :dry_top] },
  },
  Lesson {
    name: "One Step Back",
    advice: "The leaf that you need may be behind you. Back up for a soaking, and then don't stop.",
    plan: Plan { storeys: [:split_bank, :backtrack, :swag, :wet_top], is_mirrored: true },
  },
  Lesson {
    name: "The False Floor",
    advice: "One starred ring here leads nowhere. The quick way changes its mind twice.",
    plan: Plan { storeys: [:split_bank, :swag, :false_floor, :stairs, :wet_top] },
  },
]

type Arm = wet | dry

// Which arm is the quicker in each middle storey, from the river up. The mixed way wins by changing
// arms. One wet storey between two dry ones is left out, since it doesn't repay both changes.
const patterns: List<List<Arm>> = [
  [:wet, :wet, :dry],
  [:wet, :dry, :wet],
  [:dry, :wet, :wet],
  [:wet, :dry, :dry],
  [:dry, :dry, :wet],
]

// The slow arms are the ones that go to and fro, so a narrower or a taller thicket would leave the
// mixed way too little to gain.
fn wild_plan(seed: Int) -> Plan {
  var rng = random.new(seed)
  pattern = patterns[rng.below(patterns.size)]
  (wet, dry) = (rng.sample(wet_middles, 3), rng.sample(dry_middles, 3))
  Plan {
    storeys: stacked(pattern, wet, dry),
    is_mirrored: rng.chance(0.5),
    width: rng.between(100, 108),
    height: rng.between(92, 100),
  }
}

// Takes each floor's storey from the list that the pattern names. The top favors the same arm as
// the storey under it.
fn stacked(pattern: [Arm], wet: [Storey], dry: [Storey]) -> List<Storey> {
  middles = List.filled_by(pattern.size, floor => if pattern[floor] == :wet {
    wet[floor]
  } else {
    dry[floor]
  })

  top: Storey = if pattern.last() == :wet { :wet_top } else { :dry_top }
  [Storey.split_bank] + middles + [top]
}
