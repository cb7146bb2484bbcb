// Whether the map and the picker are open. Either one stops the clock, and takes the pads away.
import ./steering

pub var shows_map = false
pub var is_picking = false
pub live is_any_open = @shows_map or @is_picking

pub fn toggle_map() { set_map(not @shows_map) }

pub fn set_map(shows_map: Bool) {
  @shows_map = shows_map
  steering.release_pads()
}

pub fn set_picking(is_picking: Bool) {
  @is_picking = is_picking
  steering.release_pads()
}

pub fn close_all() {
  set_map(false)
  set_picking(false)
}
