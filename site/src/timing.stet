// When each word of a line is spoken. The caption and the voices both follow this.

const seconds_per_letter = 0.046
const seconds_per_word = 0.075

// The times are in seconds from the start of the line.
pub data Word { text: Text, start: F64, end: F64 }

pub fn words(line: Str) -> List<Word> {
  var timed = List<Word>(), start = 0.0
  for text in line.split(' ') {
    end = start + seconds_per_word + seconds_per_letter * F64(text.char_count())
    timed.push(Word { text, start, end })
    start = end + pause_after(text)
  }

  timed
}

pub fn seconds(line: Str) -> F64 { words(line).last()?.end else 0.0 }

pub fn length(line: Str) -> Duration {
  Duration.from_ms((seconds(line) * 1000.0).to_int_clamped(0, 60_000))
}

pub fn ends_sentence(word: Str) -> Bool {
  bare = word.strip_suffix("”") else word
  if bare == "Mr." or bare == "Mrs." { return false }
  [".", "?", "!", "…"].any(mark => bare.ends_with(mark))
}

fn pause_after(word: Str) -> F64 {
  if ends_sentence(word) { 0.34 } else if word.ends_with(",") { 0.14 } else { 0.0 }
}

expect words("Oh, stay. Do").map(word => word.start.to_fixed(3)) == ["0.000", "0.353", "0.998"]
expect ends_sentence("“Amen.”") and not ends_sentence("Mrs.") and not ends_sentence("Vera,")
