// How the page puts times and wetness into words.
import ./branch { Water }
import ./chick { ticks_per_second }

pub fn clock(seconds: Int) -> Text { "{seconds / 60}:{(seconds % 60).zero_pad(2)}" }

pub fn duration(ticks: Int) -> Text { "{in_seconds(ticks)} s" }

fn in_seconds(ticks: Int) -> Text { (F64(ticks) / F64(ticks_per_second)).to_fixed(1) }

// This reads back the digits that `duration` shows, so that the two never round differently.
pub fn tenths(ticks: Int) -> Int {
  in_seconds(ticks).replace(".", "").to_int() else panic("a time is all digits")
}

pub fn race_result(players_ticks: Int, sisters_ticks: Int) -> Text {
  lead = tenths(sisters_ticks) - tenths(players_ticks)
  if lead == 0 { return "A dead heat." }
  winner = if lead > 0 { "You" } else { "Your sister" }
  "{winner} won by {lead.abs() / 10}.{lead.abs() % 10} s."
}

// A chick is "fluffy" from the moment that a twig will bear it.
pub table wetness(water: Water) -> Str {
  0           => "Bone dry"
  1..=500     => "Fluffy"
  501..=1100  => "Damp"
  1101..=1700 => "Dripping"
  else        => "Sodden"
}

expect [clock(0), clock(65), clock(600)] == ["0:00", "1:05", "10:00"]
expect duration(1500) == "12.5 s"
expect race_result(1500, 1596) == "You won by 0.8 s."
expect race_result(3396, 1596) == "Your sister won by 15.0 s."

// These are 10 ticks apart and both show as 13.3 s, and the next are 2 apart and don't.
expect race_result(1591, 1601) == "A dead heat."
expect race_result(1603, 1601) == "Your sister won by 0.1 s."

test "a race's result is the difference between the two times as they're shown" {
  shown = List.filled_by(4000, ticks => duration(ticks).cut(' ').0.to_float() else panic("no time"))
  for sisters in 1590..1614 {
    for players, seconds in shown {
      gap = "{(seconds - shown[sisters]).abs().to_fixed(1)} s."
      expect race_result(players, sisters)
        == if duration(players) == duration(sisters) {
          "A dead heat."
        } else if players < sisters {
          "You won by {gap}"
        } else {
          "Your sister won by {gap}"
        }
    }
  }
}
