// The studio organist.
import math { tau }
import ../script { Scene }
import ./tape { Spot, Tape, sample_count, sample_rate }

pub type Tune = opening(Scene) | suspense | payoff | closing

const seconds_per_beat = 0.22

// Keys are numbered as in MIDI, where 60 is middle C. `start` and `length` are in beats.
data Chord { start: Int, length: Int, keys: List<Int> }

fn chord(start: Int, length: Int, keys: [Int]) -> Chord { Chord { start, length, keys } }

// The theme asks a question before each scene, and only answers it under the credits.
fn theme() -> List<Chord> {
  [
    chord(0, 4, [48, 60, 64]),
    chord(0, 1, [67]),
    chord(1, 1, [72]),
    chord(2, 1, [76]),
    chord(3, 1, [79]),
    chord(4, 2, [53, 62, 65, 81]),
    chord(6, 4, [55, 62, 71, 74, 79]),
  ]
}

fn score(tune: Tune) -> List<Chord> {
  match tune {
    // Each scene's theme is a tone higher than the last.
    :opening(scene) =>
      theme().map(it => Chord { ..it, keys: it.keys.map(key => key + 2 * (scene.number - 1)) })
    :suspense => [
      chord(3, 1, [48, 60, 63]),
      chord(4, 1, [47, 59, 62]),
      chord(5, 5, [42, 60, 63, 66, 69]),
    ]
    :payoff => [chord(0, 1, [71, 77]), chord(1, 2, [72, 76, 84])]
    :closing => theme() + [
      chord(10, 2, [53, 60, 69, 77]),
      chord(12, 2, [53, 60, 68, 74]),
      chord(14, 9, [36, 48, 64, 67, 72]),
    ]
  }
}

pub fn perform(tune: Tune) -> Tape {
  chords = score(tune)
  beats = chords.map(it => it.start + it.length).max() else 0
  var recorded = Tape(F64(beats) * seconds_per_beat + 0.05)
  for struck in chords {
    for key in struck.keys {
      spot = Spot { start: F64(struck.start) * seconds_per_beat, pan: F64(key) / 128.0 }
      recorded.mix(pipe(key, F64(struck.length) * seconds_per_beat), spot)
    }
  }

  recorded.set_peak(if tune == :payoff { 0.14 } else { 0.36 })
  recorded
}

// One note, with three harmonics drawn and the tremulant on.
fn pipe(key: Int, seconds: F64) -> List<F64> {
  frequency = 440.0 * F64(2.0).pow(F64(key - 69) / 12.0)
  List.filled_by(sample_count(seconds), i => {
    time = F64(i) / sample_rate
    angle = tau * frequency * (time + 0.00014 * (tau * 6.2 * time).sin())
    level = min(1.0, min(time / 0.015, (seconds - time) / (seconds * 0.35)))
    level * (angle.sin() + 0.5 * (2.0 * angle).sin() + 0.3 * (3.0 * angle).sin())
  })
}
