// Every thread that a new show can have, for tests that read all the words.
import ./play/saturday
import ./script { Speech, Twist }
import ./signs { Sign }
import ./stock

// `opening` is the line that got the sign.
pub data Story { topic: Text, sign: Sign, opening: Speech, twist: Twist, callback: Speech? = none }

pub fn written_stories() -> List<Story> {
  var found = List<Story>()
  for cue in saturday.cues {
    :fresh(twists) = cue.part else continue
    recall = saturday.cues.first_where(other => other.topic == cue.topic and other != cue)
    for sign in Sign.all {
      found.push(Story {
        topic: cue.topic,
        sign,
        opening: cue.speech,
        twist: twists.get(sign),
        callback: recall?.spoken(sign),
      })
    }
  }

  found
}

// Each stock twist, as it would be on the first callback.
pub fn stock_stories() -> List<Story> {
  cue = saturday.cues.first_where(it => it.part is :callback(..)) else panic("there are six")
  Sign.all.flat_map(sign => List.filled_by(8, used => Story {
    topic: cue.topic,
    sign,
    opening: cue.speech,
    twist: stock.twist(sign, cue.speech, cue.topic, used),
  }))
}

// Each of the story's details, with the words that it's from.
pub fn Story.details(self) -> List<(Text, Text)> {
  own_lines: List<Speech?> = [@twist.turn, @callback, @twist.payoff]
  var found = own_lines.filter_map(line => line.map(said => (copy said.detail, copy said.words)))
  if @twist.turn is not none { found.push((@twist.detail, @twist.cover)) }
  found
}

const filler =
  "the and that those this your our his all for from with what who has being".split(' ').list()

// The first four letters of each word that tells you something, so that "sleeves" matches "sleeve".
fn stems(text: Str) -> List<Text> {
  plain = text.lower_ascii()
    .replace("’s", "").bytes
    .map(c => if c is 'a'..='z' | '0'..='9' { c } else { ' ' })
  words = plain.utf8_lossy().words().list().filter(word => word.size >= 3 and not filler.has(word))
  words.map(word => Text((word.strip_suffix("s") else word).first_bytes(4)))
}

// Whether the words share something with what was heard, other than the story's topic.
pub fn Story.picks_up(self, words: Str, heard: Str) -> Bool {
  stems(words).any(stem => stems(heard).has(stem) and not stems(@topic).has(stem))
}

test "each detail is something particular that's in its own line" {
  stories = written_stories() + stock_stories()
  expect stories.size == 85 + 40
  for story in stories {
    expect story.details().filter(((detail, line)) => not story.picks_up(detail, line)) == []
  }
}

test "no detail that can come before a payoff has a word that the payoff is keeping back" {
  for story in written_stories() {
    for (detail, line) in story.details() {
      heard = stems("{story.opening.words} {story.twist.cover} {line}")
      kept_back = stems(story.twist.payoff.words).filter(stem => not heard.has(stem))
      expect stems(detail).filter(stem => kept_back.has(stem)) == []
    }
  }
}

test "no two lines have the same detail" {
  details = (written_stories() + stock_stories()).flat_map(story => story.details())
  expect Set.of(details.map(((detail, _)) => copy detail)).size == details.size
}

test "each topper picks up something from its own story" {
  for story in written_stories() {
    Twist { cover, turn, payoff, topper, .. } = story.twist
    expect topper is some(words)
      and story.picks_up(words, "{cover} {turn?.words else ""} {payoff.words}")
  }
}
