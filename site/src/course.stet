// What a series of thickets is made of. The first few are lessons, which are laid out by hand, and
// the rest grow wild.
import ./plan { Plan }

pub type ThicketNumber = Int where it >= 1

pub data Lesson { name: Text, advice: Text, plan: Plan }

pub data Course {
  lessons: List<Lesson>,
  wild_name: Text,
  wild_advice: Text,
  // This takes the thicket's number as its seed.
  wild_plan: fn(Int) -> Plan,
  // This opens in place of a thicket that fails its checks.
  spare: Plan,
}

pub fn Course.first_wild(self) -> ThicketNumber { @lessons.size + 1 }

pub fn Course.name(self, number: ThicketNumber) -> Text {
  @lessons.get(number - 1)?.name else @wild_name
}

pub fn Course.advice(self, number: ThicketNumber) -> Text {
  @lessons.get(number - 1)?.advice else @wild_advice
}

pub fn Course.plan(self, number: ThicketNumber) -> Plan {
  @lessons.get(number - 1)?.plan else @wild_plan(number)
}
