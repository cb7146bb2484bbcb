// How the page puts times and wetness into words.
import ./branch { Water }
import ./chick { ticks_per_second }

pub fn clock(seconds: Int) -> Text { "{seconds / 60}:{(seconds % 60).zero_pad(2)}" }

pub fn duration(ticks: Int) -> Text { "{(F64(ticks) / F64(ticks_per_second)).to_fixed(1)} s" }

// A chick is "fluffy" from the moment that a twig will bear it.
pub table wetness(water: Water) -> Str {
  0           => "Bone dry"
  1..=500     => "Fluffy"
  501..=1100  => "Damp"
  1101..=1700 => "Dripping"
  else        => "Sodden"
}

expect [clock(0), clock(65), clock(600)] == ["0:00", "1:05", "10:00"]
expect duration(1500) == "12.5 s"
