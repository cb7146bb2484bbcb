// The game's sounds, each of which is one tone or one hiss that slides from a pitch to another.
import browser
import random
import storage
import ./chick { Chick, Steer }
import ./climb { Climb, Happening }

pub type Voice = pure | reedy | hiss

pub table Sound | voice: Voice | from_hertz: F64 | to_hertz: F64 | seconds: F64 | volume: F64 {
  drip          | :pure        | 700.0           | 1500.0        | 0.07         | 0.05
  claw          | :hiss        | 2600.0          | 1500.0        | 0.04         | 0.09
  rustle        | :hiss        | 900.0           | 3000.0        | 0.09         | 0.14
  twang         | :reedy       | 190.0           | 95.0          | 0.25         | 0.2
  splash        | :hiss        | 1800.0          | 200.0         | 0.8          | 0.6
  pour          | :hiss        | 600.0           | 2400.0        | 0.6          | 0.35
  peep          | :reedy       | 1300.0          | 2000.0        | 0.16         | 0.12
  wail          | :reedy       | 1900.0          | 400.0         | 0.9          | 0.12
  cheer         | :reedy       | 800.0           | 2200.0        | 0.45         | 0.14
  groan         | :reedy       | 220.0           | 70.0          | 1.2          | 0.25
}

table sound_of(happening: Happening) -> Sound {
  :splashed  => :splash
  :grabbed   => :twang
  :doused    => :pour
  :teetered  => :peep
  :slipped   => :wail
  :arrived   => :cheer
  :dusk_fell => :groan
}

// A page test can't listen, so it hears of each sound through this.
pub port Audio {
  start(sound: Sound, pitch: F64)
}

pub data WebAudio {}

pub WebAudio is Audio {
  fn start(self, sound: Sound, pitch: F64) { synthesize(sound, pitch) }
}

type Speaker { context: AudioContext, noise: AudioBuffer }

var speaker: Speaker? = none
live setting = storage.slot("sound", true)
pub live is_on = @setting.value

pub fn toggle() { @setting.set(not @is_on) }

// A browser allows sound only after a click or a key press, so call this from the handler of one.
pub fn wake() {
  if @speaker is not none or not window.supports("AudioContext") { return }
  var rng = random.new(0)
  noise = AudioBuffer(length: 22_050, sample_rate: 22_050)
  noise.copy_to_channel(Float32Array(List.filled_by(22_050, _ => F32(2.0 * rng.float() - 1.0))), 0)
  @speaker = Speaker { context: AudioContext(), noise }
}

// Makes the sounds of one tick, which began with the chick as `before`.
pub fn follow(climb: Climb, before: Chick, steer: Steer, happening: Happening?) {
  if happening is some(news) { play(sound_of(news)) }
  if climb.chick.grip() is none { return }
  if steer == :shake and climb.ticks % 9 == 0 { play(:rustle) }
  if climb.chick.grip() != before.grip() and climb.ticks % 25 == 0 { play(:claw) }

  // The drips rise in pitch as the chick dries.
  if climb.chick.water / 64 < before.water / 64 { play(:drip, pitch: 1.7 - climb.wetness()) }
}

fn play(sound: Sound, pitch: F64 = 1.0) {
  if not @is_on { return }
  Audio.start(sound, pitch)
}

fn synthesize(sound: Sound, pitch: F64) {
  Speaker { context, noise } = @speaker else return
  (now, end) = (context.current_time, context.current_time + sound.seconds)
  fade = GainNode(context)
  slide(fade.gain, sound.volume, 0.001, now, end)
  fade.connect(context.destination)
  if sound.voice == :hiss {
    hiss = AudioBufferSourceNode(context, buffer: noise)
    filter = BiquadFilterNode(context, type: :bandpass)
    slide(filter.frequency, sound.from_hertz * pitch, sound.to_hertz * pitch, now, end)
    hiss.connect(filter)
    filter.connect(fade)
    hiss.start(now)
    hiss.stop(end)
  } else {
    tone = OscillatorNode(context, type: if sound.voice == :pure { :sine } else { :triangle })
    slide(tone.frequency, sound.from_hertz * pitch, sound.to_hertz * pitch, now, end)
    tone.connect(fade)
    tone.start(now)
    tone.stop(end)
  }
}

fn slide(setting: AudioParam, from: F64, to: F64, now: F64, end: F64) {
  setting.set_value_at_time(from, now)
  setting.exponential_ramp_to_value_at_time(to, end)
}
