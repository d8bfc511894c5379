// A few soft bells, so that the baker can hear what happens in a corner they aren't watching.
import browser
import storage

pub type Chime = order | baked | paid | missed

// In hertz, one after another.
table notes(chime: Chime) -> List<F64> {
  :order  => [1175.0, 880.0]
  :baked  => [1568.0]
  :paid   => [1047.0, 1319.0, 2093.0]
  :missed => [294.0, 220.0]
}

live muted = storage.slot("muted", false)
pub live is_muted = @muted.value

// A browser allows sound only after a click or a key press, so this is made for the first chime.
var audio: AudioContext? = none

pub fn toggle_mute() { @muted.set(not @is_muted) }

pub fn ring(chime: Chime) {
  if not @is_muted { Bells.sound(chime) }
}

// A test can't hear, so it puts a fake in this port's place.
pub port Bells {
  sound(chime: Chime)
}

pub data BrowserBells {}

pub BrowserBells is Bells {
  fn sound(self, chime: Chime) { play(chime) }
}

fn play(chime: Chime) {
  if @audio is none and window.supports("AudioContext") { @audio = AudioContext() }
  context = @audio else return
  for beat, pitch in notes(chime) {
    strike(context, pitch, context.current_time + 0.09 * F64(beat))
  }
}

fn strike(context: AudioContext, pitch: F64, at: F64) {
  bell = OscillatorNode(context, frequency: pitch)
  fade = GainNode(context)
  fade.gain.set_value_at_time(0.06, at)
  fade.gain.exponential_ramp_to_value_at_time(0.0005, at + 0.7)
  bell.connect(fade)
  fade.connect(context.destination)
  bell.start(at)
  bell.stop(at + 0.7)
}
