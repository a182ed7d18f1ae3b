// Lets the play be written as a script reads. It's all in constants, so a slip stops the build.
import ../cast { Role }
import ../script { Speech, Twist }

// Reads a line such as "June to Edith: There’s a letter."
pub fn say(line: Str) -> Speech {
  (names, some(words)) = line.cut_text(": ") else panic("a line begins with who says it")
  (speaker, some(listener)) = names.cut_text(" to ") else panic("a line is said to someone")
  Speech { speaker: role(speaker), listener: role(listener), words }
}

fn role(name: Str) -> Role {
  Role.from_name(name.lower_ascii()) else panic("not in the cast")
}

pub fn twist(title: Str, cover: Str, turn: Str? = none, payoff: Str) -> Twist {
  Twist { title, cover, turn: turn.map(line => say(line)), payoff: say(payoff) }
}

expect say("June to Vera: Go to bed: now.")
  == Speech { speaker: :june, listener: :vera, words: "Go to bed: now." }
