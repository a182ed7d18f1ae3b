// The studio audience, who are synthesized one person at a time.
import ../signs { Sign }
import ./tape { Noise, Spot, Tape }
import ./throat { Shape, Syllable, curve, throat_scale, utter }

const crowd_size = 28
const seconds = 2.9

// `delay` is how long this person takes to read the sign.
data Person { seat: Int, pitch: F64, gain: F64, pan: F64, delay: F64 }

fn person_in(seat: Int, edit noise: Noise) -> Person {
  // Most are far from the microphone. A crowd only sounds human if a few can be picked out.
  nearness = noise.between(0.0, 1.0)
  Person {
    seat,
    pitch: if seat % 2 == 0 { noise.between(92.0, 145.0) } else { noise.between(175.0, 255.0) },
    gain: if seat < 3 { 1.5 } else { 0.25 + 0.6 * nearness * nearness },
    pan: noise.between(0.05, 0.95),
    delay: noise.between(0.0, 0.26),
  }
}

type Recording { tape: Tape, noise: Noise }

pub fn reaction(sign: Sign, seed: Int) -> Tape {
  var recording = Recording { tape: Tape(seconds), noise: Noise(seed) }
  for seat in 0..crowd_size {
    person = person_in(seat, edit recording.noise)
    match sign {
      :laugh => recording.laugh(person)
      :gasp => recording.gasp(person)
      :applaud => recording.applaud(person)
      :sigh => recording.sigh(person)
      :boo => recording.boo(person)
    }
  }

  recording.tape.set_peak(if sign is :sigh | :boo { 0.6 } else { 0.85 })
  recording.tape
}

fn Recording.voice(edit self, person: Person, start: F64, gain: F64, syllable: Syllable) {
  sound = utter(syllable, throat_scale(person.pitch), edit @noise)
  @tape.mix(sound, Spot { start, gain: gain * person.gain, pan: person.pan })
}

// A laugh is a run of breathy syllables, which sink and slow as the air runs out.
fn Recording.laugh(edit self, person: Person) {
  vowels: List<Shape> = [:ah, :ah, :eh, :uh, :ah, :aw, :ih]
  vowel = vowels[person.seat % vowels.size]
  end = @noise.between(1.3, 2.6)
  var start = person.delay, gap = @noise.between(0.16, 0.22)
  var pitch = person.pitch * @noise.between(1.7, 2.3)
  while start < end {
    @voice(person, start, 1.0 - 0.85 * start / end, Syllable {
      seconds: gap * 0.85,
      pitch: curve(pitch * 1.04, pitch * 1.1, pitch * 0.84),
      breath: curve(1.0, 0.0, 0.6),
      onset: vowel,
      vowel,
      attack: 0.3,
      release: 0.5,
    })

    start += gap * @noise.between(0.92, 1.08)
    gap *= 1.025
    pitch *= @noise.between(0.93, 0.99)
  }
}

// Everyone breathes in at once, and then some let out a low "ooh".
fn Recording.gasp(edit self, person: Person) {
  pitch = person.pitch
  breath = if person.seat % 4 == 1 { 0.72 } else { 1.0 }
  @voice(person, person.delay * 0.45, 1.0, Syllable {
    seconds: @noise.between(0.32, 0.55),
    pitch: curve(pitch * 1.4, pitch * 2.1, pitch * 2.3),
    breath: curve(1.0, breath, breath),
    onset: :uh,
    vowel: if person.seat % 3 == 0 { :eh } else { :ah },
    attack: 0.22,
    release: 0.4,
  })

  if person.seat % 3 == 2 { return }
  @voice(person, @noise.between(0.7, 1.1), 0.3, Syllable {
    seconds: @noise.between(0.7, 1.2),
    pitch: curve(pitch * 1.2, pitch * 1.7, pitch * 0.9),
    breath: curve(0.6, 0.3, 0.7),
    onset: :oo,
    vowel: :oh,
    attack: 0.25,
    release: 0.6,
  })
}

// Each pair of hands has its own note and its own tempo.
fn Recording.clap(edit self, person: Person) {
  (note, gap) = (@noise.between(750.0, 2300.0), @noise.between(0.16, 0.26))
  end = @noise.between(1.9, 2.8)
  var start = person.delay
  while start < end {
    clap = @noise.burst(note * @noise.between(0.9, 1.1), 0.03, 0.0004)
    fade = min(1.0, 0.25 + (end - start))
    @tape.mix(clap, Spot { start, gain: (0.4 + person.gain) * fade, pan: person.pan })
    start += gap * @noise.between(0.88, 1.12)
  }
}

// It takes more hands than voices to fill a room, so each seat claps for two. A few people cheer.
fn Recording.applaud(edit self, person: Person) {
  @clap(person)
  @clap(Person { ..person, gain: 0.2, pan: 1.0 - person.pan })
  if person.seat % 7 != 3 { return }
  pitch = person.pitch
  @voice(person, @noise.between(0.3, 0.9), 0.9, Syllable {
    seconds: @noise.between(0.7, 1.0),
    pitch: curve(pitch * 1.7, pitch * 2.9, pitch * 1.8),
    breath: curve(0.5, 0.1, 0.5),
    onset: :oo,
    vowel: :eh,
    attack: 0.2,
    release: 0.5,
  })
}

// A long "aww", which lifts and then slides down into breath.
fn Recording.sigh(edit self, person: Person) {
  pitch = person.pitch
  @voice(person, person.delay, 1.0, Syllable {
    seconds: @noise.between(1.5, 2.2),
    pitch: curve(pitch * 1.45, pitch * 1.6, pitch * 0.82),
    breath: curve(0.35, 0.05, 0.85),
    onset: :ah,
    vowel: :aw,
    attack: 0.16,
    release: 0.65,
  })
}

// Most boo, low and level, and the rest hiss.
fn Recording.boo(edit self, person: Person) {
  start = person.delay * 2.0
  if person.seat % 9 == 8 {
    hiss = @noise.burst(@noise.between(4800.0, 6400.0), 2.2, 0.5)
    @tape.mix(hiss, Spot { start, gain: 0.2, pan: person.pan })
    return
  }

  pitch = person.pitch
  @voice(person, start, if pitch < 160.0 { 1.0 } else { 0.6 }, Syllable {
    seconds: @noise.between(1.3, 2.3),
    pitch: curve(pitch * 1.05, pitch * 1.25, pitch * 0.85),
    breath: curve(0.1, 0.15, 0.4),
    onset: :lips,
    vowel: if person.seat % 3 == 0 { :oh } else { :oo },
    attack: 0.04,
    release: 0.35,
  })
}
