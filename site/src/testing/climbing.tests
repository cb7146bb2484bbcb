// Helpers for the tests that climb by the rules alone, with no page.
import ../chick { Chick, Steer, start }
import ../climb { Climb, Happening }
import ../tangle { Tangle }
import ../thicket { Thicket }

pub fn thicket_of(take tangle: Tangle) -> Thicket {
  Thicket.from_tangle(tangle) else panic("no route")
}

// A new climb, once its chick has got to the start. The clock has only started if it had to swim.
pub fn afloat(take thicket: Thicket, is_race: Bool = false) -> Climb {
  var climb = Climb(thicket, is_race: is_race)
  swim_to_start(edit climb)
  climb
}

// Lets the chick land, and swims it to the middle of the river.
pub fn swim_to_start(edit climb: Climb) {
  while climb.chick != start {
    expect climb.outcome() == :climbing
    _ = climb.tick(if climb.chick.feet(climb.thicket.tangle).x > 0 { :left } else { :right })
  }
}

pub fn steer_for(edit climb: Climb, steer: Steer, ticks: Int) -> List<Happening> {
  var happenings = List<Happening>()
  for _ in 0..ticks {
    if climb.tick(steer) is some(happening) { happenings.push(happening) }
  }

  happenings
}

pub fn steer_until(edit climb: Climb, steer: Steer, is_done: fn(Chick) -> Bool) {
  while not is_done(climb.chick) {
    expect climb.outcome() == :climbing
    _ = climb.tick(steer)
  }
}
