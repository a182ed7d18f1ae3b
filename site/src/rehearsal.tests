// Whole performances of the real play, for tests that try many.
import random
import ./play/saturday
import ./show { Rules, Show }
import ./signs { Sign }
import ./threads { Thread }

// Each line of the longest show gets a sign with a chance of `eagerness` in 255.
pub fn drawn_signs(seed: u32, eagerness: u8) -> List<Sign?> {
  var dice = random.new(seed)
  List<Sign?>.filled_by(23 + 26, _ => if dice.below(255) < eagerness {
    Sign.all[dice.below(5)]
  } else {
    none
  })
}

pub fn performed(signs: [Sign?], rules: Rules = :building) -> Show {
  var performance = Show(saturday.cues, rules)
  while not performance.is_over {
    if signs[performance.lines.size - 1] is some(sign) { expect performance.light(sign) }
    performance.advance()
  }

  performance
}

pub fn titles(listed: [Thread]) -> List<Text> { listed.map(thread => thread.meaning.twist.title) }
