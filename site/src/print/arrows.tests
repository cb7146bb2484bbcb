import ../address { Address }
import ../chick { start }
import ../route { Route }
import ../tangle { Tangle }

// Where a chick that follows the route is, every quarter of a second.
fn footprints(route: Route, tangle: Tangle) -> List<Spot> {
  var chick = start, spots = List<Spot>()
  for tick in 0..=route.ticks() {
    if tick % 30 == 0 or tick == route.ticks() { spots.push(Spot.from_point(chick.feet(tangle))) }
    chick = chick.step(tangle, route.steer_at(tick))
  }

  spots
}

test "wherever the two chicks are, the pink arrow never covers the middle of the teal one" {
  set_time_limit(120s)
  thicket = each(Address.on_riverbank(1), Address.on_riverbank(7), Address.deep(3)).grow()
  zoom = each(0.09, 0.25, 0.6)
  nest = Spot.from_point(thicket.tangle.nest())
  hers = footprints(thicket.route, thicket.tangle)
  for feet in hers + footprints(thicket.way(:dry), thicket.tangle) {
    pink = at_player(feet, nest, zoom)
    for her_feet in hers {
      teal = at_sister(her_feet, nest, zoom, pink)

      // The pink arrow is 30 pixels wide and 32 long.
      gap = (teal.place(middle) - pink.place(middle)) * zoom
      expect gap.x.abs() > 15.0 or gap.y.abs() > 16.0
    }
  }
}
