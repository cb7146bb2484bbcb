// The keys and fingers that are down. The latest one steers, so rolling from one key to the other
// turns the chick at once.
import ./chick { Steer }

pub type Source = key(code: Text) | pointer(id: Int)

pub type Controls { held: List<(Source, Steer)> }

pub fn Controls.new() -> Controls { Controls { held: [] } }

pub fn Controls.steer(self) -> Steer { @held.last().map(((_, steer)) => steer) else :stay }

pub fn Controls.hold(edit self, source: Source, steer: Steer) {
  // Only a new press takes over the steering. A key that stays down is reported again and again.
  claim @steer() == if (old @held).has((source, steer)) { old @steer() } else { steer }

  if @held.has((source, steer)) { return }
  @release(source)
  @held.push((source, steer))
}

pub fn Controls.release(edit self, source: Source) { @held.retain(((other, _)) => other != source) }

pub fn Controls.release_pointers(edit self) { @held.retain(((source, _)) => source is :key(_)) }

// Keys go by their place on the keyboard, so that neither Shift nor the layout changes them.
pub table steer_for_key(code: Str) -> Steer? {
  "ArrowLeft" or "KeyA"  => :left
  "ArrowRight" or "KeyD" => :right
  "ArrowDown" or "KeyS"  => :shake
  else                   => none
}

test "the latest key steers, and the one before takes over when it's let go" {
  var controls = Controls()
  controls.hold(:key("KeyA"), :left)
  controls.hold(:key("KeyA"), :left)
  controls.hold(:pointer(1), :right)
  expect controls.steer() == :right
  controls.release(:pointer(1))
  expect controls.steer() == :left
  controls.release(:key("KeyA"))
  expect controls.steer() == :stay
}
