// Searches a tangle for a quick way home. Nothing relies on the search being right, since a
// Thicket replays whatever it finds.
import ./chick { Chick, Steer, start }
import ./kinds { Kind, is_fluffy }
import ./route { Move, Route }
import ./tangle { Tangle }

const shake_ticks = 25

// A place that the search has got to, and the moves that led there from an earlier stop.
type Stop { chick: Chick, ticks: Int = 0, previous: Int? = none, moves: List<Move> = [] }

// The scout waits `hesitation` ticks whenever it changes what it's doing, as a person would. It
// avoids whatever would rule out a climb of this `kind`, and nothing rules out a mixed one.
pub fn find_route(tangle: Tangle, hesitation: Size, kind: Kind = :mixed) -> Route? {
  var stops: List<Stop> = [Stop { chick: start }]
  var queue = Heap<(Int, Int)>(), seen = Set<(Int, Int, Int)>()
  queue.push((0, 0), (a, b) => a < b)
  while queue.pop((a, b) => a < b) is some((_, index)) {
    stop = copy stops[index]
    if stop.chick.place == :nest { return route_to(stops, index) }
    if seen.has(roughly(stop.chick)) { continue }
    seen.add(roughly(stop.chick))
    for steer in [Steer.left, Steer.right, Steer.shake] {
      next = go_on(tangle, stop, steer, hesitation, kind)
      if rules_out(tangle, next.chick, kind) { continue }
      queue.push((next.ticks, stops.size), (a, b) => a < b)
      stops.push(Stop { ..next, previous: index })
    }
  }

  none
}

fn rules_out(tangle: Tangle, chick: Chick, kind: Kind) -> Bool {
  match kind {
    :wet => is_fluffy(chick.water)
    :dry => chick.is_under_leaf(tangle)
    :mixed => false
  }
}

// Chicks that are about as wet and in about the same place count as one, which keeps the search
// small.
fn roughly(chick: Chick) -> (Int, Int, Int) {
  grip = chick.grip() else return (-1, 0, 0)
  (grip.branch, grip.along / 250, chick.water / (shake_ticks * Steer.shake.drips))
}

fn go_on(tangle: Tangle, from: Stop, steer: Steer, hesitation: Size, kind: Kind) -> Stop {
  var chick = from.chick, moves = List<Move>()
  if from.moves.last() is some(last) and last.steer != steer {
    chick = hold(tangle, chick, :stay, hesitation)
    moves.push(Move { steer: :stay, ticks: hesitation })
  }

  (end, ticks) = if steer == :shake {
    (hold(tangle, chick, :shake, shake_ticks), Size(shake_ticks))
  } else {
    run_to_next_choice(tangle, chick, steer, kind)
  }

  moves.push(Move { steer, ticks })
  Stop { chick: end, ticks: from.ticks + moves.sum(move => move.ticks), moves }
}

fn hold(tangle: Tangle, from: Chick, steer: Steer, ticks: Size) -> Chick {
  var chick = from
  for _ in 0..ticks { chick = chick.step(tangle, steer) }
  chick
}

// There's a choice to make at each end of a branch, on reaching a new one, and under a leaf.
fn run_to_next_choice(tangle: Tangle, from: Chick, steer: Steer, kind: Kind) -> (Chick, Size) {
  var chick = from, ticks: Size = 0
  loop {
    if rules_out(tangle, chick, kind) { return (chick, ticks) }
    next = chick.step(tangle, steer)
    is_crossing = next.grip()?.branch != chick.grip()?.branch
    is_blocked = next.is_teetering() or next.place == chick.place
    if is_blocked or (is_crossing and ticks > 0 and chick.grip() is not none) {
      return (chick, ticks)
    }

    is_doused = next.is_under_leaf(tangle) and not chick.is_under_leaf(tangle)
    chick = next
    ticks += 1
    if is_crossing or is_doused { return (chick, ticks) }
  }
}

fn route_to(stops: [Stop], last: Int) -> Route {
  var moves = List<Move>(), at: Int? = last
  while at is some(index) {
    moves = stops[index].moves + moves
    at = stops[index].previous
  }

  Route { moves }
}
