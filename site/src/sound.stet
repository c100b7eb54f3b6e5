// The melodeon, the bells and the sticks, all made of plain tones.
import browser
import storage
import ./rules/dance { Dance }
import ./rules/tune
import ./show

live preference = storage.slot("dancers-a-beat-behind.sound", true)
pub live is_on = @preference.value

// A browser allows sound only after a click or a key press, so this is made for the first beat.
var audio: AudioContext? = none

pub fn toggle() { @preference.set(not @is_on) }

pub fn play_latest_beat(dance: Dance) {
  if not @is_on or not window.supports("AudioContext") { return }
  if @audio is none { @audio = AudioContext() }
  context = @audio else return
  steps = dance.beats.last() else return

  play_melodeon(context, dance)
  for i, step in steps {
    if step.call is not none {
      jingle(context, 0.3 + 0.012 * F64(i), 3900.0 + 310.0 * F64(i))
    }
  }

  if steps.any(step => step.is_bump) { strike(context, :sine, 110.0, 0.2, 0.25, 0.5) }
  if steps.any(step => step.is_clash) {
    for pitch in [820.0, 1330.0] { strike(context, :square, pitch, 0.42, 0.06, 0.14) }
  }
}

fn play_melodeon(context: AudioContext, dance: Dance) {
  phrase = tune.phrase(dance.history.size, dance.is_finished())
  quaver = F64(show.beat_length.ms()) / 3000.0
  blow(context, phrase.bass, 0.0, quaver * 1.4)
  for i, note in phrase.melody {
    is_held = dance.is_finished() and i == phrase.melody.size - 1
    blow(context, note, quaver * F64(i), if is_held { 1.1 } else { quaver * 0.9 })
  }
}

// A melodeon has two reeds for each note, tuned a little apart. Times are in seconds from now.
fn blow(context: AudioContext, note: Int, delay: F64, length: F64) {
  start = context.current_time + delay
  volume = GainNode(context, gain: 0.0)
  volume.gain.set_value_at_time(0.0, start)
  volume.gain.linear_ramp_to_value_at_time(0.04, start + 0.025)
  volume.gain.linear_ramp_to_value_at_time(0.03, start + length - 0.03)
  volume.gain.linear_ramp_to_value_at_time(0.0, start + length)
  softener = BiquadFilterNode(context, frequency: 1900, type: :lowpass)
  volume.connect(softener)
  softener.connect(context.destination)
  for cents in [-6, 6] {
    reed = OscillatorNode(context, frequency: tune.hertz(note), detune: cents, type: :sawtooth)
    reed.connect(volume)
    reed.start(start)
    reed.stop(start + length)
  }
}

fn jingle(context: AudioContext, delay: F64, pitch: F64) {
  strike(context, :sine, pitch, delay, 0.2, 0.018)
  strike(context, :sine, pitch * 1.47, delay + 0.045, 0.16, 0.012)
}

// A tone that starts loud and dies away.
fn strike(
  context: AudioContext,
  wave: OscillatorType,
  pitch: F64,
  delay: F64,
  length: F64,
  loudness: F64,
) {
  start = context.current_time + delay
  tone = OscillatorNode(context, frequency: pitch, type: wave)
  volume = GainNode(context, gain: 0.0)
  volume.gain.set_value_at_time(loudness, start)
  volume.gain.exponential_ramp_to_value_at_time(0.0005, start + length)
  tone.connect(volume)
  volume.connect(context.destination)
  tone.start(start)
  tone.stop(start + length)
}
