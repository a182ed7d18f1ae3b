// A rough guess at a word's syllables from its spelling. It only has to sound like talk.
import ./throat { Shape }

// `hiss` is the frequency of a consonant such as "s" that comes before the vowel.
pub data Spelled { hiss: F64?, onset: Shape, vowel: Shape }

pub fn syllables(word: Str) -> List<Spelled> {
  letters = without_silent_e(word.lower_ascii().bytes.filter(letter => letter is 'a'..='z'))
  var found = List<Spelled>(), at = 0
  while at < letters.size {
    start = at
    while at < letters.size and not is_vowel(letters, at) { at += 1 }
    middle = at
    while at < letters.size and is_vowel(letters, at) { at += 1 }
    if at > middle {
      found.push(spelled(letters[start..middle], letters[middle..at]))
    }
  }

  // A number, or a word such as "Mr.", still makes a sound.
  if found.is_empty() { [Spelled { hiss: none, onset: :lips, vowel: :ih }] } else { found }
}

fn is_vowel(letters: [u8], at: Int) -> Bool {
  letters[at] is 'a' | 'e' | 'i' | 'o' | 'u' or (letters[at] == 'y' and at > 0)
}

fn without_silent_e(letters: [u8]) -> List<u8> {
  if letters.size > 3 and letters.ends_with("e") and not letters.ends_with("le") {
    letters[..letters.size - 1]
  } else {
    letters
  }
}

fn spelled(consonants: [u8], vowels: [u8]) -> Spelled {
  vowel = vowel_of(vowels)
  onset: Shape = match consonants.last() {
    none | 'h' => vowel
    'b' | 'p' | 'm' | 'w' | 'f' | 'v' | 'r' => :lips
    else => :tongue
  }

  Spelled { hiss: hiss_of(consonants), onset, vowel }
}

fn vowel_of(vowels: [u8]) -> Shape {
  match vowels {
    "ee" | "ea" | "ie" | "y" => :ee
    "oo" | "ue" => :oo
    "au" | "ou" => :aw
    "ai" | "ay" | ['e', ..] => :eh
    ['a', ..] => :ah
    ['i', ..] => :ih
    ['o', ..] => :oh
    else => :uh
  }
}

fn hiss_of(consonants: [u8]) -> F64? {
  if consonants.contains("sh") or consonants.contains("ch") { return 3000.0 }
  if consonants.has('s') { return 6000.0 }
  if consonants.has('k') or consonants.has('c') { return 2200.0 }
  if consonants.has('t') or consonants.has('f') { return 4500.0 }
  none
}

expect ["milk", "Thursday,", "trifle", "five", "Canada.", "1931", ""].map(
  word => syllables(word).size
) == [1, 2, 2, 1, 3, 1, 1]

expect syllables("Shampoo") == [
  Spelled { hiss: 3000.0, onset: :ah, vowel: :ah },
  Spelled { hiss: none, onset: :lips, vowel: :oo },
]
