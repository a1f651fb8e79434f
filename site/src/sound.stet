// The game's sounds, which are all made on the spot.
import browser
import random
import ./rules/news { News }

const noise_rate = 8000

// A browser allows sound only after a click or a key press, so this is made for the first sound.
var audio: AudioContext? = none

// Every sound goes out through this, so unplugging it silences them all. The next gets a new one.
var outlet: GainNode? = none

// A test can't hear, so it puts its own speakers in the place of the browser's.
pub port Speakers {
  play(happening: News)

  // Cuts short whatever is playing, for good.
  silence()
}

pub data BrowserSpeakers {}

pub BrowserSpeakers is Speakers {
  fn play(self, happening: News) { make_sound(happening) }
  fn silence(self) { unplug() }
}

fn make_sound(happening: News) {
  if @audio is none and window.supports("AudioContext") { @audio = AudioContext() }
  context = @audio else return
  match happening {
    :arrived(_) => tune(context, [659.0, 523.0], 0.18)
    :returned(_) => tune(context, [523.0, 659.0, 784.0, 1047.0], 0.11)
    :refused(_) => return
    :gust_seen => tune(context, [1568.0, 1319.0, 1760.0, 1175.0, 1568.0], 0.13, loudness: 0.04)
    :gust_struck => whoosh(context)
    :flew => tune(context, [440.0, 415.0, 349.0], 0.08)
    :dried => tune(context, [1047.0], 0.1, loudness: 0.05)
    :pinned => tune(context, [900.0, 600.0], 0.015)
    :reeled => tune(context, [210.0], 0.012, loudness: 0.07)
  }
}

// Plays one note every `beat` seconds, and lets each ring for three beats.
fn tune(context: AudioContext, notes: [F64], beat: F64, loudness: F64 = 0.1) {
  for place, frequency in notes {
    start = context.current_time + beat * F64(place)
    tone = OscillatorNode(context, frequency: frequency, type: :triangle)
    tone.connect(envelope(context, loudness, start, 0.004, 3.0 * beat))
    tone.start(start)
    tone.stop(start + 3.0 * beat)
  }
}

fn whoosh(context: AudioContext) {
  (start, seconds) = (context.current_time, 7.0)
  air = AudioBufferSourceNode(context, buffer: noise(), loop_value: true)
  howl = BiquadFilterNode(context, type: :bandpass, q: 2.0)
  howl.frequency.set_value_at_time(250.0, start)
  howl.frequency.linear_ramp_to_value_at_time(700.0, start + seconds / 2.0)
  howl.frequency.linear_ramp_to_value_at_time(300.0, start + seconds)
  air.connect(howl)
  howl.connect(envelope(context, 0.22, start, 2.5, seconds))
  air.start(start)
  air.stop(start + seconds)
}

fn noise() -> AudioBuffer {
  var rng = random.new(1)
  var samples = List<F32>()
  for _ in 0..2 * noise_rate { samples.push(F32(2.0 * rng.float() - 1.0)) }
  buffer = AudioBuffer(length: samples.size, sample_rate: noise_rate)
  buffer.copy_to_channel(Float32Array(samples), 0)
  buffer
}

// A way to the speakers that swells for `rise` seconds, and has faded by `length` seconds.
fn envelope(context: AudioContext, loudness: F64, start: F64, rise: F64, length: F64) -> GainNode {
  volume = GainNode(context)
  volume.gain.set_value_at_time(0.0, start)
  volume.gain.linear_ramp_to_value_at_time(loudness, start + rise)
  volume.gain.exponential_ramp_to_value_at_time(0.002, start + length)
  volume.connect(plugged_in(context))
  volume
}

fn plugged_in(context: AudioContext) -> GainNode {
  if @outlet is some(node) { return node }
  node = GainNode(context)
  node.connect(context.destination)
  @outlet = node
  node
}

fn unplug() {
  if @outlet.take() is some(node) { node.disconnect() }
}
