// Ways to measure a sound, since a test can't hear it.
import ./tape { Tape, loudness, sample_count, sample_rate }

pub fn excerpt(recorded: Tape, from: F64, to: F64) -> [F64] {
  recorded.left[sample_count(from)..sample_count(to)]
}

// Roughly the sound's middle frequency, from how often it crosses zero.
pub fn brightness(sound: [F64]) -> F64 {
  var crossings = 0
  for i in 1..sound.size {
    if (sound[i - 1] < 0.0) != (sound[i] < 0.0) { crossings += 1 }
  }

  F64(crossings) / 2.0 * sample_rate / F64(sound.size)
}

// The pitch from 70 to 400 hertz at which the sound best matches a delayed copy of itself.
pub fn pitch(sound: [F64]) -> F64 {
  var best_lag = 60, best = 0.0
  for lag in 60..343 {
    var likeness = 0.0
    for i in lag..sound.size { likeness += sound[i] * sound[i - lag] }
    if likeness > best { (best_lag, best) = (lag, likeness) }
  }

  sample_rate / F64(best_lag)
}

// It can be heard, it doesn't clip, and it starts and ends without a click.
pub fn expect_clean(recorded: Tape) {
  for channel in [recorded.left, recorded.right] {
    expect channel.all(sample => sample.abs() < 0.9) and loudness(channel) > 0.02
    expect channel[0].abs() < 0.01 and channel[channel.size - 1].abs() < 0.01
  }
}
