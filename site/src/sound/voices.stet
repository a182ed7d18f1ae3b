// The actors' voices, which follow a line's syllables and its tune, in step with the caption.
import ../cast { Role }
import ../signs { Sign }
import ../timing { Word }
import ./spelling { Spelled }
import ./tape { Noise, Spot, Tape }
import ./throat { Syllable, curve, throat_scale, utter }

pub table speaking_pitch(role: Role) -> F64 {
  :walter  => 100.0
  :desmond => 140.0
  :vera    => 176.0
  :edith   => 208.0
  :june    => 256.0
}

// `height` multiplies the actor's pitch, and `swing` is how far a sentence strays from it.
table Delivery | height: F64 | swing: F64 | breath: F64 {
  plain        | 1.0         | 0.16       | 0.12
  bouncy       | 1.15        | 0.3        | 0.12
  hushed       | 0.92        | 0.08       | 0.7
  ringing      | 1.22        | 0.22       | 0.05
  drooping     | 0.9         | 0.1        | 0.4
  growling     | 0.76        | 0.26       | 0.2
}

table delivery_after(sign: Sign?) -> Delivery {
  none     => :plain
  :laugh   => :bouncy
  :gasp    => :hushed
  :applaud => :ringing
  :sigh    => :drooping
  :boo     => :growling
}

type Reading { role: Role, delivery: Delivery, tape: Tape, noise: Noise }

// `after` is the sign that the actor is covering for, if any.
pub fn speak(role: Role, line: Str, after: Sign?) -> Tape {
  var reading = Reading {
    role,
    delivery: delivery_after(after),
    tape: Tape(timing.seconds(line) + 0.1),
    noise: Noise(line.size),
  }

  // A sentence starts high, and sinks a little with each word.
  var lift = 1.0
  for word in timing.words(line) {
    reading.say(word, lift)
    lift = if timing.ends_sentence(word.text) { 1.0 } else { lift * 0.75 - 0.1 }
  }

  reading.tape.set_peak(0.33)
  reading.tape
}

fn Reading.say(edit self, word: Word, lift: F64) {
  syllables = spelling.syllables(word.text)
  seconds = (word.end - word.start) / F64(syllables.size)
  for i, spelled in syllables {
    // English tends to stress the first syllable of a longer word.
    stress = if i == 0 and word.text.size > 3 { 0.7 } else { 0.0 }
    height = 1.0 + @delivery.swing * (lift + stress + @noise.between(-0.3, 0.3))
    slide = if i == syllables.size - 1 { final_slide(word.text) } else { 0.97 }
    spot = Spot { start: word.start + seconds * F64(i), gain: 0.7 + 0.4 * stress }
    @sound(spelled, spot, seconds, speaking_pitch(@role) * @delivery.height * height, slide)
  }
}

// A question rises at its end, and any other sentence falls.
fn final_slide(word: Str) -> F64 {
  if word.has('?') { 1.4 } else if timing.ends_sentence(word) { 0.74 } else { 0.96 }
}

fn Reading.sound(edit self, spelled: Spelled, spot: Spot, seconds: F64, pitch: F64, slide: F64) {
  var voiced = spot
  if spelled.hiss is some(frequency) {
    hiss = @noise.burst(frequency, 0.08, 0.015)
    @tape.mix(hiss, Spot { ..spot, gain: 0.13 })
    voiced.start += 0.035
  }

  breath = @delivery.breath
  syllable = Syllable {
    seconds: spot.start + seconds - voiced.start,
    pitch: curve(pitch * 0.97, pitch * 1.05, pitch * slide),
    breath: curve(breath, breath, breath + 0.2),
    onset: spelled.onset,
    vowel: spelled.vowel,
    attack: 0.18,
    release: 0.42,
  }

  sound = utter(syllable, throat_scale(speaking_pitch(@role)), edit @noise)
  @tape.mix(sound, voiced)
}
