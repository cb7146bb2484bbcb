// What the player is holding down.
import ./chick { Steer }
import ./controls { Controls, Source }

var held = Controls()
pub live steer = @held.steer()

pub fn hold(source: Source, steer: Steer) { @held.hold(source, steer) }

pub fn release(source: Source) { @held.release(source) }

// A finger that's lifted from a pad which has gone is never reported.
pub fn release_pads() { @held.release_pointers() }

pub fn release_all() { @held = Controls() }
