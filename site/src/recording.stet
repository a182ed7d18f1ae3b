// The signs decide everything else about a show, so a recording is just one letter for each line.
import ./play/saturday
import ./show { Show }
import ./signs { Sign }

// Messaging apps tend to drop or rewrite punctuation at the end of a link, so this is a letter too.
const no_sign = 'o'

fn letter(sign: Sign?) -> u8 {
  // Links that have been shared depend on these.
  claim result == if sign is some(named) { "lgasb"[Int(named)] } else { 'o' }

  sign.map(lit => lit.name[0]) else no_sign
}

pub fn record(show: Show) -> Text {
  claim result.bytes == show.lines.map(line => letter(line.sign()))

  show.lines.map(line => letter(line.sign())).utf8_lossy()
}

// The show as it stood when this was recorded, with its last line still on air.
pub fn resume(code: Str) -> Show? {
  // The show is of this play, and each line has just the sign that its letter names.
  claim if result is some(shown) {
    not shown.is_over
      and shown.script == saturday.cues
      and shown.lines.size == code.size
      and every at, line in shown.lines { code[at] == letter(line.sign()) }
  }

  if code.is_empty() { return none }
  var show = Show(saturday.cues)
  for done, written in code.bytes {
    invariant not show.is_over and show.lines.size == max(done, 1)
    invariant done > 0 or show.last_line().meaning is none
    invariant every at in 0..done { code[at] == letter(show.lines[at].sign()) }

    if done > 0 { show.advance() }
    if show.is_over { return none }
    if written != no_sign {
      _ = show.light(try Sign.all.first_where(sign => letter(sign) == written))
    }
  }

  show
}

// This is none unless the code is that of a whole show, so a link that was cut short is refused.
pub fn replay(code: Str) -> Show? {
  // The show is a finished one of this play, and each line has just the sign that its letter names.
  claim if result is some(shown) {
    shown.is_over
      and shown.script == saturday.cues
      and shown.lines.size == code.size
      and every at, line in shown.lines { code[at] == letter(line.sign()) }
  }

  var show = try resume(code)
  show.advance()
  if show.is_over { show } else { none }
}
