// Reads the branches back off the canvas. The places are worked out by hand from
// riverbank_storeys.stet.
import test_tabs { BrowserTab, wait }
import ../branch { sodden }
import ../plan { Plan }
import ../storeys { Storey }
import ../testing/inks { Seen, ink_in_window }
import ../testing/playing { drop_in, hold, open_game }

with test_tabs

// In a window of this size, the map shows the first thicket at its natural size.
fn open_map(tab: BrowserTab) {
  tab.click("Map")
  tab.resize(1200, 1400)
  wait(2500ms)
}

// x is in pixels from the middle of the river, and y from the water.
fn ink_at(tab: BrowserTab, x: F64, y: F64) -> Seen { ink_in_window(tab, 600.0 + x, 1198.2 - y) }

test "the pink rises toward the teal as the chick drips, and the teal stays put" {
  set_time_limit(120s)
  tab = drop_in()

  // These are all four fifths of the way along the second cane.
  places = [(154.0, 644.1), (179.3, 497.6), (186.0, 458.5)]
  open_map(tab)
  expect places.map(((x, y)) => ink_at(tab, x, y)) == [:teal, :paper, :pink]
  climb_most_of_first_cane(tab)
  expect places.map(((x, y)) => ink_at(tab, x, y)) == [:teal, :pink, :paper]
}

test "a cane bends onto its pink under the chick, and its tip is ringed only when it leads on" {
  set_time_limit(120s)
  tab = drop_in()
  open_map(tab)
  expect ink_at(tab, 270.0, 180.0) == :teal and ink_at(tab, 252.5, 132.5) == :pink
  expect not is_ringed(tab, 10.0, 150.0)
  climb_most_of_first_cane(tab)
  expect ink_at(tab, 270.0, 180.0) == :teal and is_ringed(tab, 24.8, 190.0)
  expect [150.5, 145.5, 139.5, 134.5].map(y => ink_at(tab, 256.2, y))
    == [:paper, :dark, :dark, :paper]
}

fn is_ringed(tab: BrowserTab, x: F64, y: F64) -> Bool { ink_at(tab, x - 9.2, y - 9.2) == :dark }

// This leaves 1545 of the chick's 2000 water, so that it weighs 79% of what it did.
fn climb_most_of_first_cane(tab: BrowserTab) {
  tab.resize(390, 700)
  tab.click("Carry on")
  hold(tab, "right", 2700ms)
  hold(tab, "left", 1800ms)
  open_map(tab)
}

test "a twig has a cross where it would give way, and its pink is only dotted beyond that" {
  set_time_limit(120s)
  tab = open_game()
  tab.click("Thickets")
  tab.click("3. A Second Bath")
  wait(3s)
  open_map(tab)

  // This thicket is slightly taller than the first, so the map shows it this much lower.
  shift = 2.0
  expect ink_at(tab, -375.9, 121.2 - shift) == :dark
  beyond =
    List.filled_by(10, step => ink_at(tab, F64(step) - 206.0, 165.5 + 0.14 * F64(step) - shift))
  expect beyond.has(:pink) and beyond.has(:paper)
}

test "a branch is left unprinted only when none of it could be in the window" {
  for branch in Plan { storeys: Storey.all, width: 108, height: 108 }.grow().branches {
    for along in 0..=whole by 500 {
      for spot in [teal(branch, along), pink(branch, along, sodden)] {
        offset = spot - Spot.from_point(branch.middle)
        expect max(offset.x.abs(), offset.y.abs()) + girth(branch.wood) < branch_spread
      }
    }
  }
}
