// Lets the play be written as a script reads. It's all in constants, so a slip stops the build.
import ../cast { Role }
import ../script { Speech, Twist }

// Reads a line such as "June to Edith: There’s a letter."
pub fn say(line: Str, detail: Str = "") -> Speech {
  (names, some(words)) = line.cut_text(": ") else panic("a line begins with who says it")
  (speaker, some(listener)) = names.cut_text(" to ") else panic("a line is said to someone")
  Speech { speaker: role(speaker), listener: role(listener), words, detail }
}

fn role(name: Str) -> Role {
  Role.from_name(name.lower_ascii()) else panic("not in the cast")
}

// The details are the cover's, the turn's and the payoff's. With no turn, there's just the
// payoff's.
pub fn twist(
  title: Str,
  cover: Str,
  turn: Str? = none,
  payoff: Str,
  topper: Str,
  details: [Str],
) -> Twist {
  turned = turn else {
    [only] = details else panic("a twist with no turn has one detail")
    return Twist { title, cover, payoff: say(payoff, only), topper }
  }

  [first, second, third] = details else panic("a twist with a turn has three details")
  Twist {
    title,
    cover,
    detail: first,
    turn: say(turned, second),
    payoff: say(payoff, third),
    topper,
  }
}

expect say("June to Vera: Go to bed: now.")
  == Speech { speaker: :june, listener: :vera, words: "Go to bed: now." }
