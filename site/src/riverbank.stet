// The first series of thickets, whose lessons each teach something.
import random
import ./course { Course, Lesson }
import ./plan { Plan }
import ./storeys { Storey, middles }

pub const thickets = Course {
  lessons,
  wild_name: "Wild Thicket",
  wild_advice: "This one grew by itself. There is a way up, as always.",
  wild_plan,
  spare: Plan { storeys: [:both_banks, :lift, :relay, :two_ways] },
}

const lessons: List<Lesson> = [
  Lesson {
    name: "Fresh Out",
    advice: "Swim right to the root. As you drip, the pink rises. Where its tip reaches teal, a ring shows you can cross.",
    plan: Plan { storeys: [:cane_bank, :two_ways] },
  },
  Lesson {
    name: "The Thinnest Twig",
    advice: "A twig bears you only as far as the cross. Shake yourself dry, and watch it move.",
    plan: Plan { storeys: [:twig_bank, :needless_bath], is_mirrored: true },
  },
  Lesson {
    name: "A Second Bath",
    advice: "A rain-filled leaf makes you heavy again. Sometimes that's the quick way.",
    plan: Plan { storeys: [:twig_bank, :second_bath] },
  },
  Lesson {
    name: "Going Up",
    advice: "Not every ring leads home. Stop short of a tip, dry off, and let it lift you.",
    plan: Plan { storeys: [:both_banks, :lift, :second_bath], is_mirrored: true },
  },
  Lesson {
    name: "Damp, Exactly",
    advice: "One cane here needs you neither too wet nor too dry. Wait at its tip for the ring.",
    plan: Plan { storeys: [:both_banks, :halfway, :needless_bath] },
  },
  Lesson {
    name: "No Dawdling",
    advice: "One leaf has to last you two canes. Read the pink first, and then don't stop.",
    plan: Plan { storeys: [:both_banks, :relay, :two_ways], is_mirrored: true },
  },
  Lesson {
    name: "The Whole Tangle",
    advice: "It's a long way down from the top. The map stops the clock.",
    plan: Plan { storeys: [:both_banks, :second_bath, :relay, :halfway, :lift] },
  },
]

fn wild_plan(seed: Int) -> Plan {
  var rng = random.new(seed)
  count = rng.between(3, 5)
  Plan {
    storeys: [Storey.both_banks] + rng.sample(middles, count),
    is_mirrored: rng.chance(0.5),
    width: rng.between(92, 108),
    height: rng.between(92, 108),
  }
}
