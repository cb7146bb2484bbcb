// Whose climb is on show, and what becomes of the player's while it isn't theirs.
import ./chick { Steer }
import ./climb { Climb, Happening }
import ./kinds { Kind }
import ./thicket { Thicket }

// Behind the title, and while the player is watching, the chick follows one of the thicket's ways.
pub type Mode = title | playing | watching

pub type Stage {
  pub readonly mode: Mode,
  pub readonly shown: Climb,
  // The way that the chick follows, unless the player is steering it.
  pub readonly way: Kind = :mixed,
  // The player's own climb, while they watch.
  pub readonly kept: Climb? = none,
}
  claim if @kept is some(kept) { @mode == :watching and kept.is_under_way() }
  // A showing and the title have just one chick.
  claim if @mode != :playing { @shown.sister is none }

// The sister stays away until the player has a time here, so that she doesn't give the way away.
pub fn Stage.new(take thicket: Thicket, mode: Mode, has_saved_time: Bool = false) -> Stage {
  claim result.mode == mode and result.players_climb() is none
  claim (result.shown.sister is not none) == (mode == :playing and has_saved_time)

  Stage { mode, shown: Climb(thicket, is_race: mode == :playing and has_saved_time) }
}

// The climb that the player would be sorry to lose: its clock has started, and it isn't over.
spec fn Stage.players_climb(self) -> Climb? {
  if @mode != :playing { return @kept }
  if @shown.ticks > 0 and @shown.outcome() == :climbing { @shown } else { none }
}

pub fn Stage.watch(edit self, way: Kind) {
  claim @mode == :watching and identical(@players_climb(), old @players_climb())

  if @mode == :playing and @shown.is_under_way() { @kept = @shown }
  @shown = Climb(@shown.thicket)
  @mode = :watching
  @way = way
}

pub fn Stage.go_back(edit self) {
  claim if old @kept is some(kept) {
    @mode == :playing and identical(@shown, kept)
  } else {
    identical(self, old self)
  }

  @shown = @kept.take() else return
  @mode = :playing
}

pub fn Stage.tick(edit self, steer: Steer) -> Happening? {
  claim @mode == old @mode
  claim if result == :arrived { @shown.outcome() == :home }

  // Only the player's own homecoming is announced, and after it their time stands.
  claim if result == :arrived {
    old @shown.chick.place != :nest and @shown.chick.place == :nest
  }

  claim if old @shown.outcome() == :home { @shown.ticks == old @shown.ticks }
  claim if @mode != :playing { identical(@players_climb(), old @players_climb()) }

  @shown.tick(steer)
}
