// A human voice, made as a throat makes it: a buzz and some breath, through the mouth's resonances.
import ./tape { Noise, Resonator, sample_count, sample_rate }

// A shape of the mouth, and a man's first three formants for it, in hertz.
pub table Shape | first: F64 | second: F64 | third: F64 {
  ah            | 730.0      | 1150.0      | 2450.0
  eh            | 540.0      | 1800.0      | 2480.0
  ih            | 400.0      | 1950.0      | 2550.0
  ee            | 290.0      | 2250.0      | 2950.0
  aw            | 580.0      | 860.0       | 2420.0
  oh            | 450.0      | 850.0       | 2400.0
  oo            | 310.0      | 780.0       | 2250.0
  uh            | 580.0      | 1300.0      | 2450.0
  lips          | 260.0      | 900.0       | 2200.0
  tongue        | 280.0      | 1650.0      | 2600.0
}

// A value that moves through a sound, from `start` to `end`, and is pulled toward `middle`.
pub data Curve { start: F64, middle: F64, end: F64 }

pub fn curve(start: F64, middle: F64, end: F64) -> Curve { Curve { start, middle, end } }

fn Curve.at(self, progress: F64) -> F64 {
  blend(blend(@start, @middle, progress), blend(@middle, @end, progress), progress)
}

fn blend(from: F64, to: F64, progress: F64) -> F64 { from + (to - from) * progress }

// One syllable. The mouth opens from `onset` to `vowel`. `breath` is 0 for a pure tone and 1 for a
// whisper. `attack` and `release` are the shares of the sound over which it rises and fades.
pub data Syllable {
  seconds: F64,
  pitch: Curve,
  breath: Curve,
  onset: Shape,
  vowel: Shape,
  attack: F64,
  release: F64,
}

// The pitch and the mouth are adjusted once for this many samples.
const block_size = 48
const opening_seconds = 0.06

// A higher voice comes from a smaller throat, which has higher formants.
pub fn throat_scale(speaking_pitch: F64) -> F64 { 0.88 + speaking_pitch / 800.0 }

type Mouth {
  first: Resonator = Resonator(),
  second: Resonator = Resonator(),
  third: Resonator = Resonator(),
  fourth: Resonator = Resonator(),
}

// An open throat damps the resonances, so breath widens them.
fn Mouth.shape(edit self, syllable: Syllable, opened: F64, breath: F64, scale: F64) {
  (from, to) = (syllable.onset, syllable.vowel)
  @first.tune(blend(from.first, to.first, opened) * scale, 90.0 + 260.0 * breath)
  @second.tune(blend(from.second, to.second, opened) * scale, 110.0 + 160.0 * breath)
  @third.tune(blend(from.third, to.third, opened) * scale, 190.0 + 160.0 * breath)
  @fourth.tune(3500.0 * scale, 420.0)
}

fn Mouth.pass(edit self, input: F64) -> F64 {
  @fourth.pass(@third.pass(@second.pass(@first.pass(input))))
}

// The change in airflow over one cycle of the vocal folds, which open slowly and snap shut.
fn buzz(phase: F64) -> F64 {
  open = phase / 0.65
  if open < 1.0 { 2.0 * open - 3.0 * open * open } else { 0.0 }
}

fn envelope(syllable: Syllable, progress: F64) -> F64 {
  level = min(1.0, min(progress / syllable.attack, (1.0 - progress) / syllable.release))
  level * level * (3.0 - 2.0 * level)
}

pub fn utter(syllable: Syllable, scale: F64, edit noise: Noise) -> List<F64> {
  count = sample_count(syllable.seconds)
  var sound = List.filled(count, 0.0), mouth = Mouth {}, phase = 0.0, wobble = 0.0
  for first in 0..count by block_size {
    progress = F64(first) / F64(count)
    breath = syllable.breath.at(progress)
    mouth.shape(syllable, min(1.0, F64(first) / sample_rate / opening_seconds), breath, scale)

    // No real voice holds its pitch exactly.
    wobble = wobble * 0.96 + noise.between(-0.008, 0.008)
    step = syllable.pitch.at(progress) * (1.0 + wobble) / sample_rate
    level = envelope(syllable, progress)
    for i in first..min(first + block_size, count) {
      phase += step
      if phase >= 1.0 { phase -= 1.0 }
      source = buzz(phase) * (1.0 - breath) + noise.between(-0.35, 0.35) * breath
      sound[i] = mouth.pass(source * level)
    }
  }

  sound
}
