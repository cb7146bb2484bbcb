// The chicks in the picture: where each is printed, and how the wood lies under them.
import ../branch { Along, Branch, Water }
import ../chick { Chick }
import ../tangle { Tangle }
import ./motion { Motion }
import ./spot { Spot }

// In a race, each chick sits this far from the middle of the nest.
const seat = 31.0

// Both start in the very middle of the river, so the sister is printed this far to the left. She
// makes it up over this many strokes, which is fewer than it takes to reach any root.
const berth = 62.0
const berth_strokes = 75.0

pub data Bird { chick: Chick, motion: Motion }

pub data Brood { player: Bird, sister: Bird? }

// Where a chick stands on a branch, how wet it is, and what share of its weight the branch has.
data Load { feet: Along, water: Water, share: F64 }

// A branch takes a chick's weight, and is rid of it, over the moment that a swing lasts.
fn Bird.load_on(self, branch: Size) -> Load? {
  if @chick.grip() is some(grip) and grip.branch == branch {
    return Load { feet: grip.along, water: @chick.water, share: @motion.settled() }
  }

  earlier = try @motion.let_go
  grip = try earlier.grip()
  if grip.branch != branch { return none }
  Load { feet: grip.along, water: earlier.water, share: 1.0 - @motion.settled() }
}

// The sister comes first, so that the player is printed over her.
pub fn Brood.birds(self) -> List<Bird> {
  if @sister is some(sister) { [sister, @player] } else { [@player] }
}

pub fn Brood.is_on(self, branch: Size) -> Bool {
  @birds().any(bird => bird.chick.grip()?.branch == branch)
}

// Where a place on a branch is, under whoever is on it.
pub fn Brood.wood_at(self, tangle: Tangle, branch: Size, along: Along) -> Spot {
  loaded(tangle.branches[branch], along, @player.load_on(branch), @sister?.load_on(branch))
}

fn loaded(branch: Branch, along: Along, players: Load?, sisters: Load?) -> Spot {
  var without_player = Spot.from_point(branch.teal(along))
  if sisters is some(hers) {
    bent = branch.bent(along, hers.feet, hers.water)
    without_player = without_player.toward(Spot.from_point(bent), hers.share)
  }

  own = players else return without_player
  var with_player = Spot.from_point(branch.bent(along, own.feet, own.water))
  if sisters is some(hers) {
    bent = branch.bent_by_both(along, own.feet, own.water, hers.feet, hers.water)
    with_player = with_player.toward(Spot.from_point(bent), hers.share)
  }

  without_player.toward(with_player, own.share)
}

pub fn Brood.players_feet(self, tangle: Tangle) -> Spot {
  feet = @player.motion.feet(tangle, @player.chick)
  if @sister is none { feet } else { feet - @player.shift_in_nest(tangle) }
}

// The sister takes the parents' side of the nest, and the player the other.
fn Bird.shift_in_nest(self, tangle: Tangle) -> Spot {
  if @chick.place != :nest { return Spot {} }
  Spot(F64(tangle.branches[tangle.nest_branch()].heading()) * seat * @motion.settled(), 0.0)
}

// On a branch that the player is bending too, she rides up or down with the wood.
pub fn Brood.sisters_feet(self, tangle: Tangle) -> Spot? {
  sister = try @sister
  var feet = sister.motion.feet(tangle, sister.chick) + sister.shift_in_nest(tangle)
  if sister.chick.place is :river(strokes) {
    feet.x -= berth * max(1.0 - F64(strokes.abs()) / berth_strokes, 0.0)
  }

  for index, branch in tangle.branches {
    hers = sister.load_on(index) else continue
    own = @player.load_on(index) else continue
    shared = loaded(branch, hers.feet, own, Load { ..hers, share: 1.0 })
    feet = feet + (shared - Spot.from_point(branch.pink(hers.feet, hers.water))) * hers.share
  }

  feet
}
