// What the map prints over the rest of the picture: marks that are big enough to see, and an arrow
// at each chick.
import browser
import ../thicket { Thicket }
import ./arrows
import ./brood { Brood }
import ./marks { Mark, Marks, Star }
import ./press { Press }
import ./spot { Spot }

// However tall the thicket, a mark is at least this many of the window's pixels across.
table least_across(mark: Mark) -> F64 {
  :ring  => 15.0
  :cross => 11.0
}

// A star's points are shorter than in a climb, or they'd run into the next ring.
const star_reach = 20.0

pub fn draw(press: Press, thicket: Thicket, brood: Brood, zoom: F64) {
  tangle = thicket.tangle
  nest = Spot.from_point(tangle.nest())
  pink = arrows.at_player(brood.players_feet(tangle), nest, zoom)
  both_arrows = pink.shape()
  if brood.sisters_feet(tangle) is some(feet) {
    teal = arrows.at_sister(feet, nest, zoom, pink)
    arrows.draw_sisters(press, teal)
    both_arrows.add_path(teal.shape())
  }

  in_view = Marks.in_view(press, thicket, brood.player.chick.water)
  in_view.draw_rings_and_crosses(press, mark => enlargement(mark, zoom))

  // A star is only outlined where the arrows go, since they wouldn't show on solid ink.
  for at in in_view.starred {
    star = Star(at, star_reach, enlargement(:ring, zoom))
    star.draw_outline(press)
    press.sparing(both_arrows, () => star.fill(press))
  }

  arrows.draw_players(press, pink)
}

fn enlargement(mark: Mark, zoom: F64) -> F64 { max(least_across(mark) / (mark.across * zoom), 1.0) }
