// The game's sounds, which are all made on the spot.
import browser
import random
import storage

live muted = storage.slot("muted", false)
pub live is_muted = @muted.value

// A browser allows sound only after a click or a key press, so this is made for the first one.
var audio: AudioContext? = none

pub fn toggle() {
  @muted.set(not @is_muted)

  // Closing the context also cuts short whatever is playing.
  if @audio.take() is some(context) { close(context) }
}

action close(context: AudioContext) {
  overlap if running

  await context.close() catch _ {}
}

fn open_context() -> AudioContext? {
  // Every sound begins here, so none begins while the sound is off.
  tested claim if @is_muted { result is none }

  if @is_muted { return none }
  if @audio is none and window.supports("AudioContext") { @audio = AudioContext() }
  @audio
}

// The mother's dive, which is a low thump.
pub fn dive() {
  glide(from: 150.0, to: 55.0, delay: 0.0, seconds: 0.45, loudness: 0.22)
}

// Snaps that follow each other for as long as the crack runs, with the ping that sea ice makes.
pub fn crack(seconds: F64) {
  for i in 0..(seconds * 16.0).to_int_clamped(1, 40) {
    delay = (F64(i) + F64(Random.below(80)) / 100.0) / 16.0
    hiss(pitch: 900.0 + F64(Random.below(3000)), delay: delay, seconds: 0.06, loudness: 0.4)
    if i % 6 == 0 {
      glide(from: 1900.0, to: 240.0, delay: delay, seconds: 0.3, loudness: 0.04)
    }
  }
}

pub fn rumble() { hiss(pitch: 130.0, delay: 0.0, seconds: 2.2, loudness: 1.2) }

pub fn blow() {
  hiss(pitch: 700.0, delay: 0.0, seconds: 1.2, loudness: 0.3)
  hiss(pitch: 1400.0, delay: 0.35, seconds: 0.7, loudness: 0.15)
}

// The mother calls, and the calf answers.
pub fn song() {
  glide(from: 165.0, to: 330.0, delay: 0.3, seconds: 1.5, loudness: 0.16)
  glide(from: 392.0, to: 247.0, delay: 1.3, seconds: 1.6, loudness: 0.13)
  glide(from: 494.0, to: 784.0, delay: 2.3, seconds: 1.0, loudness: 0.07)
}

fn glide(from: F64, to: F64, delay: F64, seconds: F64, loudness: F64) {
  context = open_context() else return
  start = context.current_time + delay
  tone = OscillatorNode(context, type: :sine)
  tone.frequency.set_value_at_time(from, start)
  tone.frequency.exponential_ramp_to_value_at_time(to, start + seconds)
  tone.connect(swell(context, start, seconds, loudness))
  tone.start(start)
  tone.stop(start + seconds)
}

fn hiss(pitch: F64, delay: F64, seconds: F64, loudness: F64) {
  context = open_context() else return
  start = context.current_time + delay
  source = AudioBufferSourceNode(context, buffer: white_noise(seconds))
  filter = BiquadFilterNode(context, type: :bandpass, frequency: pitch, q: 0.9)
  source.connect(filter)
  filter.connect(swell(context, start, seconds, loudness))
  source.start(start)
}

// A volume that rises quickly and dies away, on its way to the speakers.
fn swell(context: AudioContext, start: F64, seconds: F64, loudness: F64) -> GainNode {
  volume = GainNode(context, gain: 0.0)
  volume.gain.set_value_at_time(0.0, start)
  volume.gain.linear_ramp_to_value_at_time(loudness, start + seconds * 0.15)
  volume.gain.exponential_ramp_to_value_at_time(0.002, start + seconds)
  volume.connect(context.destination)
  volume
}

fn white_noise(seconds: F64) -> AudioBuffer {
  rate = 16_000
  length = (seconds * F64(rate)).to_int_clamped(1, 10 * rate)
  var rng = random.new(Random.below(1_000_000))
  buffer = AudioBuffer(length: length, sample_rate: rate)
  buffer.copy_to_channel(Float32Array(List.filled_by(length, _ => F32(rng.float() * 2.0 - 1.0))), 0)
  buffer
}
