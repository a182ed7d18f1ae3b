// Whole performances, for the tests that try many or need no page.
import random
import ./play/saturday
import ./script { Script }
import ./show { Rules, Show }
import ./signs { Sign }
import ./threads { Thread }

// The longest show has every line of the script, and all the ad-libs that there's time for. The
// tests state both numbers for themselves, so that they notice if the play or its slot changes.
pub const scripted_lines = 23
pub const most_ad_libs = 26
pub const most_lines = scripted_lines + most_ad_libs

// Each line of the longest show gets a sign with a chance of `eagerness` in 255.
pub fn drawn_signs(seed: u32, eagerness: u8) -> List<Sign?> {
  var dice = random.new(seed)
  List<Sign?>.filled_by(most_lines, _ => if dice.below(255) < eagerness {
    Sign.all[dice.below(5)]
  } else {
    none
  })
}

// Plays a script to its end. `signs` has an entry for each line, and any lines after that get none.
pub fn performed(signs: [Sign?], rules: Rules = :building, script: Script = saturday.cues) -> Show {
  var performance = Show(script, rules)
  while not performance.is_over {
    if signs.get(performance.lines.size - 1) is some(some(sign)) { expect performance.light(sign) }
    performance.advance()
  }

  performance
}

pub fn titles(listed: [Thread]) -> List<Text> { listed.map(thread => thread.meaning.twist.title) }
