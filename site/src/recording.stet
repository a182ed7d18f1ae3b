// The signs decide everything else about a show, so a recording is just one letter for each line.
import ./play/saturday
import ./show { Show }
import ./signs { Sign }

// Messaging apps tend to drop or rewrite punctuation at the end of a link, so this is a letter too.
const no_sign = 'o'

fn letter(sign: Sign?) -> u8 { sign.map(lit => lit.name[0]) else no_sign }

pub fn record(show: Show) -> Text { show.lines.map(line => letter(line.sign())).utf8_lossy() }

// This is none unless the code is that of a whole show, so a link that was cut short is refused.
pub fn replay(code: Str) -> Show? {
  var show = Show(saturday.cues)
  for written in code.bytes {
    if show.is_over { return none }
    if written != no_sign {
      _ = show.light(try Sign.all.first_where(sign => letter(sign) == written))
    }

    show.advance()
  }

  if show.is_over { show } else { none }
}
