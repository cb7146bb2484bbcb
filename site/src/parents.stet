// What the parents have to say. They are never impressed.
import ./climb { Climb, Happening }
import ./words

const on_a_fall: List<Text> = [
  "We heard that.",
  "The nest is the other way, dear.",
  "Three. Not that anyone's counting.",
  "It gets this from your side.",
  "Have you considered being a fish?",
  "The hawk has gone home, you know.",
]

const on_a_bath: List<Text> = [
  "You had only just dried.",
  "That was our drinking leaf.",
  "Don't bring that into the nest.",
  "Another bath. Wonderful.",
]

const on_a_clean_climb: List<Text> = [
  "Oh. Had you gone somewhere?",
  "Your sister did it faster, and she was an egg.",
  "Most birds just fly, you know.",
  "Dinner was leaves. You missed it.",
]

const on_a_fast_climb: List<Text> = [
  "Nobody likes a show-off.",
  "Adequate.",
  "And yet you can't tidy a nest.",
]

// What they call down from the nest, if anything.
pub fn remark(climb: Climb, happening: Happening) -> Text? {
  match happening {
    :splashed if climb.falls == 0 => "Back before dusk, please."
    :splashed => nth(on_a_fall, climb.falls - 1)
    :doused => nth(on_a_bath, climb.ticks)
    else => none
  }
}

// What they say once the climb is over.
pub fn verdict(climb: Climb) -> Text {
  if climb.outcome() == :benighted { return "We've given your spot to a stick." }
  if keeps_up(climb) { return nth(on_a_fast_climb, climb.ticks) }
  if climb.falls > 2 { return "The river has asked us to speak to you." }
  if climb.falls > 0 { return "One swim is usually considered enough." }
  if climb.wetness() > 0.5 { return "You're dripping on the good sticks." }
  nth(on_a_clean_climb, climb.ticks)
}

// A dead heat counts, or they might say that the sister was faster on a card that says she wasn't.
fn keeps_up(climb: Climb) -> Bool {
  sisters = climb.thicket.route.ticks()
  climb.ticks <= sisters
    or (climb.sister is not none and words.tenths(climb.ticks) == words.tenths(sisters))
}

fn nth(lines: [Text], count: Int) -> Text { lines[count % lines.size] }
