// The rules and the signs decide everything else about a show, so a recording is just a mark for
// its rules, and one letter for each line.
import ./play/saturday
import ./show { Rules, Show }
import ./signs { Sign }

// Messaging apps tend to drop or rewrite punctuation at the end of a link, so this is a letter too.
const no_sign = 'o'

fn letter(sign: Sign?) -> u8 {
  // Links that have been shared depend on these.
  claim result == if sign is some(named) { "lgasb"[Int(named)] } else { 'o' }

  sign.map(lit => lit.name[0]) else no_sign
}

// The mark comes first, so that a new link that's cut short can't pass for an old one.
table mark(rules: Rules) -> Str {
  :separate => ""
  :building => "2"
}

// Whether the code has the mark for this show's rules, and then the letter for each line's sign.
spec fn describes(code: Str, show: Show) -> Bool {
  start = if show.rules == :building { 1 } else { 0 }
  code.size == start + show.lines.size
    and (code[0] == '2') == (show.rules == :building)
    and every at, line in show.lines { code[start + at] == letter(line.sign()) }
}

pub fn record(show: Show) -> Text {
  claim describes(result, show)

  mark(show.rules) + show.lines.map(line => letter(line.sign())).utf8_lossy()
}

// The show as it stood when this was recorded, with its last line still on air.
pub fn resume(code: Str) -> Show? {
  claim if result is some(shown) {
    not shown.is_over and shown.script == saturday.cues and describes(code, shown)
  }

  letters = code.strip_prefix(mark(:building)) else return follow(code, :separate)
  follow(letters, :building)
}

fn follow(code: Str, rules: Rules) -> Show? {
  // The show is of this play, and each line has just the sign that its letter names.
  claim if result is some(shown) {
    not shown.is_over
      and shown.script == saturday.cues
      and shown.rules == rules
      and shown.lines.size == code.size
      and every at, line in shown.lines { code[at] == letter(line.sign()) }
  }

  if code.is_empty() { return none }
  var show = Show(saturday.cues, rules)
  for done, written in code.bytes {
    invariant not show.is_over and show.lines.size == max(done, 1)
    invariant done > 0 or show.last_line().sign() is none
    invariant every at in 0..done { code[at] == letter(show.lines[at].sign()) }

    if done > 0 { show.advance() }
    if show.is_over { return none }
    if written != no_sign {
      _ = show.light(try Sign.all.first_where(sign => letter(sign) == written))
    }
  }

  show
}

// This is none unless the code is that of a whole show, so a link that was cut short is refused.
pub fn replay(code: Str) -> Show? {
  // The show is a finished one of this play, and each line has just the sign that its letter names.
  claim if result is some(shown) {
    shown.is_over and shown.script == saturday.cues and describes(code, shown)
  }

  var show = try resume(code)
  show.advance()
  if show.is_over { show } else { none }
}
