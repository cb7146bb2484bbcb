// The arrows that point out the chicks on the map. They keep their size in the window's pixels.
import browser
import ./camera { half_width }
import ./press { Press }
import ./spot { Spot }

// This points down at the origin. Its middle is this far back.
const outline = "M0 -4L-15 -23H-7V-36H7V-23H15Z"
const middle = 20.0

// The sister's arrow is this much smaller than the player's.
const sisters_share = 0.7

// Two arrows whose middles are this far apart don't touch.
const elbow_room = 32.0

// It points at `tip` from the direction `from`, and `scale` turns its pixels into the print's.
pub data Arrow { tip: Spot, from: Spot, scale: F64 }

fn Arrow.at_chick(feet: Spot, from: Spot, height: F64, scale: F64) -> Arrow {
  Arrow { tip: feet + Spot(34.0 * from.x, height / 2.0 * (from.y - 1.0)), from, scale }
}

// High up, an arrow comes from below, so that it stays clear of the top bar.
fn open_side(feet: Spot, nest: Spot) -> Spot {
  Spot(0.0, if feet.y < nest.y / 2.0 { 1.0 } else { -1.0 })
}

pub fn at_player(feet: Spot, nest: Spot, zoom: F64) -> Arrow {
  Arrow.at_chick(feet, open_side(feet, nest), 60.0, 1.0 / zoom)
}

// Hers comes from another side, if it would run into the player's arrow or cover the player.
pub fn at_sister(feet: Spot, nest: Spot, zoom: F64, players: Arrow) -> Arrow {
  usual = open_side(feet, nest)
  var best = Arrow.at_chick(feet, usual, 80.0, sisters_share / zoom)
  for from in [Spot(-1.0, 0.0), Spot(1.0, 0.0), -usual] {
    other = Arrow.at_chick(feet, from, 80.0, best.scale)
    if other.is_on_map(nest) and other.room_beside(players) > best.room_beside(players) {
      best = other
    }
  }

  best
}

// The bars keep clear of the thicket, from the river up to the parents' crests.
fn Arrow.is_on_map(self, nest: Spot) -> Bool {
  at = @place(middle)
  at.x.abs() < half_width and nest.y - 170.0 < at.y < 0.0
}

// How far this is from the player's arrow, up to as far as matters. The player's chick is smaller
// than that arrow, so it needs only half the room.
fn Arrow.room_beside(self, players: Arrow) -> F64 {
  from_arrow = (@place(middle) - players.place(middle)).length()
  from_chick = (@place(middle) - (players.tip - players.from * 30.0)).length()
  min(min(from_arrow, 2.0 * from_chick) / players.scale, elbow_room)
}

// A place along the arrow, so many of its pixels back from what it points at.
fn Arrow.place(self, back: F64) -> Spot { @tip + @from * (back * @scale) }

pub fn Arrow.shape(self) -> Path2D {
  (across, along) = (-@from.y * @scale, @from.x * @scale)
  shape = Path2D()
  shape.add_path(Path2D(outline), a: across, b: along, c: -along, d: across, e: @tip.x, f: @tip.y)
  shape
}

// Pink overprints, so this hides nothing.
pub fn draw_players(press: Press, arrow: Arrow) {
  press.fill(:pink, arrow.shape())
  press.stroke(:both, 2.0 * arrow.scale, arrow.shape())
}

// A rim of paper keeps it from being lost among the teal branches.
pub fn draw_sisters(press: Press, arrow: Arrow) {
  press.stroke(:paper, 7.0 * arrow.scale, arrow.shape())
  press.fill(:paper, arrow.shape())
  press.fill(:teal, arrow.shape())
  press.stroke(:both, 2.0 * arrow.scale, arrow.shape())
}
