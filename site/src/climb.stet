// One try at a thicket, against the clock.
import ./branch { sodden }
import ./chick { Chick, Steer, dropped_from, start, ticks_per_second }
import ./kinds { Glimpse, Kind, Slate }
import ./promises
import ./route { Route }
import ./sister { Sister }
import ./thicket { Thicket }

pub type Outcome = climbing | home | benighted

// Something in a tick that's worth a sound or a splash.
pub type Happening = splashed | grabbed | doused | teetered | slipped | arrived | dusk_fell

pub type Climb {
  pub readonly thicket: Thicket,
  pub readonly chick: Chick,
  // The clock starts with the chick's first stroke, so there's time to read the thicket first.
  pub readonly ticks: Int = 0,
  pub readonly falls: Int = 0,
  // She's only here in a race.
  pub readonly sister: Sister? = none,
  slate: Slate = Slate {},
  // The chick at each moment since it was last in the river. Only the proofs keep this.
  pub readonly trail: ProofOnly<List<Glimpse>> = proof_only([]),
}
  claim @slate.was_soaked == @trail.any(it => it.is_under_leaf)
  claim @slate.was_fluffy == @trail.any(it => kinds.is_fluffy(it.water))
  claim if @chick.place is :river(_) { @trail.is_empty() }
  claim if @chick.place == :nest { @slate == @slate.after(@thicket.tangle, @chick) }
  claim promises.is_borne(@thicket.tangle, @chick)
  claim 0 <= @ticks <= @thicket.dusk
  claim if @chick.place == :nest { @ticks < @thicket.dusk }
  claim if @sister is some(sister) { sister.keeps_to_route(@thicket) }
  // Whatever the player does, the sister keeps time with their clock, until one of the two is home.
  claim if @sister is some(sister) and @chick.place != :nest {
    sister.ticks == min(@ticks, @thicket.route.ticks())
      and sister.is_home() == (@ticks >= @thicket.route.ticks())
  }

// The climb opens with the chick dropping from the nest, to get away from the hawk.
pub fn Climb.new(take thicket: Thicket, is_race: Bool = false) -> Climb {
  claim (result.sister is not none) == is_race

  chick = Chick { place: dropped_from(thicket.tangle.nest()), water: 0 }
  Climb { chick, thicket, sister: if is_race { Sister() } else { none } }
}

pub fn Climb.outcome(self) -> Outcome {
  claim (result == :home) == (@chick.place == :nest)
  claim (result == :benighted) == (@ticks >= @thicket.dusk)

  if @chick.place == :nest { return :home }
  if @ticks == @thicket.dusk { :benighted } else { :climbing }
}

pub fn Climb.is_under_way(self) -> Bool { @ticks > 0 and @outcome() == :climbing }

// Whether nobody has any more climbing to do.
pub fn Climb.is_at_rest(self) -> Bool { @outcome() != :climbing and @sister?.is_home() != false }

pub fn Climb.kind(self) -> Kind {
  claim result == kinds.kind_of(@trail)

  @slate.kind()
}

pub fn Climb.tick(edit self, steer: Steer) -> Happening? {
  // Nothing that the chick does, a fall included, breaks a branch or brings dusk on any faster.
  claim identical(@thicket, old @thicket)
  claim old @ticks <= @ticks <= old @ticks + 1
  claim if old @outcome() != :climbing { identical(self, Climb { ..old self, sister: @sister }) }
  claim if old @is_at_rest() { identical(self, old self) }

  // Until dusk, the chick moves by `Chick.step`, so all of its promises hold in a climb.
  claim if @ticks < @thicket.dusk {
    @chick == (old @chick).step(@thicket.tangle, steer)
  } else {
    @chick == old @chick
  }

  // The clock starts with the first stroke, and then counts every tick of the climb.
  spec is_timed = old @ticks > 0 or (old @chick.place is :river(_) and steer is :left | :right)
  claim (@ticks > old @ticks) == (is_timed and old @outcome() == :climbing)

  // The sister neither comes nor goes, and once the clock has started she never loses a tick.
  claim (@sister is none) == (old @sister is none)
  claim if is_timed and old @sister is some(earlier) {
    @sister?.ticks == min(earlier.ticks + 1, @thicket.route.ticks())
  }

  // The trail misses no moment, and only the river wipes it.
  claim if old @outcome() == :climbing and @ticks < @thicket.dusk {
    now = Glimpse { is_under_leaf: @chick.is_under_leaf(@thicket.tangle), water: @chick.water }
    if @chick.place is :river(_) { @trail.is_empty() } else { @trail == old @trail + [now] }
  }

  // The page saves a time when it hears of an arrival, and shows the number of falls.
  claim (result == :arrived) == (old @chick.place != :nest and @chick.place == :nest)
  claim @falls
    == old @falls
      + if old @chick.grip() is not none and @chick.place is :air(_, _, _) { 1 } else { 0 }

  // The sister goes by the same clock, but doesn't stop with it when the player gets home.
  has_started = @ticks > 0 or (@chick.place is :river(_) and steer.direction != 0)
  is_over = @outcome() != :climbing
  if has_started and edit @sister is some(sister) { sister.tick(@thicket) }
  if is_over { return none }
  if has_started { @ticks += 1 }
  if @ticks == @thicket.dusk { return :dusk_fell }
  before = copy @chick
  @chick = before.step(@thicket.tangle, steer)
  @slate = @slate.after(@thicket.tangle, @chick)
  spec now = Glimpse { is_under_leaf: @chick.is_under_leaf(@thicket.tangle), water: @chick.water }
  @trail = proof_only(if @chick.place is :river(_) { [] } else { @trail + [now] })
  happening = @change_since(before)
  if happening == :slipped { @falls += 1 }
  happening
}

// The page doesn't call this. It's the proof that the route works in a climb, whatever has happened
// so far, once the chick is back at the start with a third of its daylight left.
pub fn Climb.follow_route(edit self) {
  require @chick == start and 3 * @ticks <= 2 * @thicket.dusk
  claim @outcome() == :home

  route = copy @thicket.route
  for tick in 0..route.ticks() {
    invariant identical(@thicket, old @thicket) and @ticks <= old @ticks + tick
    invariant @chick == route.chick_after(@thicket.tangle, tick)

    _ = @tick(route.steer_at(tick))
  }
}

// Nor does it call this, which proves as much of each way up a deep thicket. The climb is of that
// way's kind, whatever it had been before the chick was back in the river.
pub fn Climb.follow_way(edit self, kind: Kind) {
  require @thicket.is_deep() and @chick == start and 3 * @ticks <= 2 * @thicket.dusk
  claim @outcome() == :home and @kind() == kind and @falls == old @falls

  way = copy @thicket.way(kind)
  for tick in 0..way.ticks() {
    invariant identical(@thicket, old @thicket) and @ticks <= old @ticks + tick
    invariant @chick == Route.replay.given(way, @thicket.tangle).after(tick).chick
    invariant @slate == Route.replay.given(way, @thicket.tangle).after(tick).slate
    invariant @falls == old @falls
      or Route.replay.given(way, @thicket.tangle).after(tick).has_fallen

    _ = @tick(way.steer_at(tick))
  }
}

fn Climb.change_since(self, before: Chick) -> Happening? {
  tangle = @thicket.tangle
  match (before.place, @chick.place) {
    (_, :nest) => :arrived
    (:air(_, _, _), :river(_)) => :splashed
    (:perch(_, _), :air(_, _, _)) => :slipped
    (_, :perch(grip, _)) if before.grip()?.branch != grip.branch => :grabbed
    _ if @chick.is_under_leaf(tangle) and not before.is_under_leaf(tangle) => :doused
    _ if @chick.is_teetering() and not before.is_teetering() => :teetered
    else => none
  }
}

// What one of the thicket's own ways does next.
pub fn Climb.guided_steer(self, way: Kind = :mixed) -> Steer { @thicket.way(way).steer_at(@ticks) }

pub fn Climb.seconds_to_dusk(self) -> Int { (@thicket.dusk - @ticks).ceil_div(ticks_per_second) }

// This runs from 0 at the start to 1 at dusk.
pub fn Climb.lateness(self) -> F64 { F64(@ticks) / F64(@thicket.dusk) }

// This runs from 0 for a dry chick to 1 for a sodden one.
pub fn Climb.wetness(self) -> F64 { F64(@chick.water) / F64(sodden) }
