// A length of stereo sound that's being built up, and the filter that shapes all of it.
import math { pi, tau }

pub const sample_rate = 24000.0

pub fn sample_count(seconds: F64) -> Int { (seconds * sample_rate).to_int_clamped(0, 1_000_000) }

pub type Tape { pub readonly left: List<F64>, pub readonly right: List<F64> }

pub fn Tape.new(seconds: F64) -> Tape {
  count = sample_count(seconds)
  Tape { left: List.filled(count, 0.0), right: List.filled(count, 0.0) }
}

// Where a sound goes on the tape. `pan` runs from 0 at the left to 1 at the right.
pub data Spot { start: F64, gain: F64 = 1.0, pan: F64 = 0.5 }

// Each sound is first brought to the same power, since filters make some far louder than others.
pub fn Tape.mix(edit self, sound: [F64], spot: Spot) {
  power = loudness(sound)
  if power == 0.0 { return }
  left_gain = spot.gain / power * (spot.pan * pi / 2.0).cos()
  right_gain = spot.gain / power * (spot.pan * pi / 2.0).sin()
  first = sample_count(spot.start)
  for i in 0..min(sound.size, @left.size - first) {
    @left[first + i] += sound[i] * left_gain
    @right[first + i] += sound[i] * right_gain
  }
}

// Scales the whole tape so that its loudest sample is `peak`.
pub fn Tape.set_peak(edit self, peak: F64) {
  var loudest = 0.0
  for i in 0..@left.size { loudest = max(loudest, max(@left[i].abs(), @right[i].abs())) }
  if loudest == 0.0 { return }
  for edit sample in @left { sample *= peak / loudest }
  for edit sample in @right { sample *= peak / loudest }
}

// The root mean square.
pub fn loudness(sound: [F64]) -> F64 {
  var total = 0.0
  for sample in sound { total += sample * sample }
  (total / F64(max(sound.size, 1))).sqrt()
}

// A two-pole filter that rings at one frequency, as a cavity of the mouth or a cupped hand does.
pub type Resonator { a: F64 = 1.0, b: F64 = 0.0, c: F64 = 0.0, last: F64 = 0.0, before: F64 = 0.0 }

pub fn Resonator.new() -> Resonator { Resonator {} }

pub fn Resonator.tune(edit self, frequency: F64, bandwidth: F64) {
  radius = (-pi * bandwidth / sample_rate).exp()
  @b = 2.0 * radius * (tau * frequency / sample_rate).cos()
  @c = -radius * radius
  @a = 1.0 - @b - @c
}

pub fn Resonator.pass(edit self, input: F64) -> F64 {
  output = @a * input + @b * @last + @c * @before
  @before = @last
  @last = output
  output
}

// A small random generator, which is quick enough to call for every sample.
pub type Noise { state: u32 }

pub fn Noise.new(seed: Int) -> Noise { Noise { state: u32.wrap(seed) *% 2654435761 } }

pub fn Noise.between(edit self, low: F64, high: F64) -> F64 {
  @state = @state *% 1664525 +% 1013904223
  low + (high - low) * F64(@state) / 4294967296.0
}

// A burst of noise around one frequency, which dies away. A short one is a clap, and a long one a
// hiss.
pub fn Noise.burst(edit self, frequency: F64, seconds: F64, attack: F64) -> List<F64> {
  count = sample_count(seconds)
  var cavity = Resonator(), sound = List.filled(count, 0.0), last = 0.0
  cavity.tune(frequency, frequency * 0.6)
  for i in 0..count {
    remaining = 1.0 - F64(i) / F64(count)
    envelope = min(1.0, F64(i) / (attack * sample_rate)) * remaining * remaining * remaining
    ringing = cavity.pass(@between(-1.0, 1.0) * envelope)

    // Taking the difference removes the rumble that the resonator lets through.
    sound[i] = ringing - last
    last = ringing
  }

  sound
}
