// What has to be true of a new show from its first line to its last, however the signs are worked.
import ./patterns
import ./play/saturday
import ./recording
import ./rehearsal { drawn_signs, most_lines, performed, titles }
import ./show { Line, Show }
import ./signs { Sign }
import ./threads

// Lights `opening` on each line that brings up a topic, and `other` on all the rest.
fn with_every_line_lit(opening: Sign, other: Sign) -> Show {
  var show = Show(saturday.cues)
  while not show.is_over {
    is_fresh = show.last_line().ad_lib_for is none and show.cue().part is :fresh(_)
    expect show.light(if is_fresh { opening } else { other })
    show.advance()
  }

  show
}

// The pattern that these words were made from, if they were.
fn cover_pattern(line: Line) -> Int? {
  later = try line.later
  for used in 0..9 {
    if patterns.cover(later.sign, line.speech.detail, used) == later.cover { return used }
  }

  none
}

fn reply_pattern(line: Line, sign: Sign) -> Int? {
  for used in 0..12 {
    if Sign.all.any(
      first => patterns.reply(sign, first, line.speech.detail, used) == line.speech.words
    ) {
      return used
    }
  }

  none
}

fn check_nothing_repeats(show: Show) {
  heard =
    show.lines.map(line => copy line.speech.words) + show.lines.filter_map(line => line.cover())
  expect Set.of(heard).size == heard.size

  for sign in Sign.all {
    // A reply is counted from where it's heard, which may be long after its sign.
    var lightings = 0, last_heard = Map<(Bool, Int), Int>()
    for line in show.lines {
      var used = List<(Bool, Int)>()
      if line.is_reply and reply_pattern(line, sign) is some(pattern) { used.push((true, pattern)) }
      if line.sign() == sign {
        lightings += 1
        if cover_pattern(line) is some(pattern) { used.push((false, pattern)) }
      }

      for pattern in used {
        if last_heard.get(pattern) is some(then) { expect lightings - then > 8 }
        last_heard[pattern] = lightings
      }
    }
  }
}

test "a reply that there's no time for waits, and still comes ahead of its thread's payoff" {
  show = with_every_line_lit(:gasp, :laugh)
  expect show.lines.count(line => line.sign() == :gasp) == 17
  (turn, reply, payoff) = (show.lines[9], show.lines[18], show.lines[19])
  expect turn.speech.words.starts_with("A letter from Canada, I hear.")
  expect reply.is_reply and reply.ad_lib_for == turn.ad_lib_for
  expect reply.speech.speaker == :edith and reply.speech.listener == :vera
  expect payoff.speech.words.starts_with("The letter’s from my twin.")
  expect show.lines.size == most_lines and threads.paid_off(show).size == 8
  expect titles(threads.unresolved(show)) is ["The bank job", ..]
    and threads.unresolved(show).size == 9
}

test "a laugh at every line leaves three loose ends, where an old show has thirty" {
  show = with_every_line_lit(:laugh, :laugh)
  expect show.lines.size == most_lines and threads.paid_off(show).size == 14
  expect titles(threads.unresolved(show))
    == ["Where Desmond’s hat went", "Walter keeps a straight face", "Edith’s catchphrase"]
  expect recording.replay(recording.record(show)) == show

  old_show = recording.replay("l".repeat(most_lines)) else panic("the link was refused")
  expect threads.paid_off(old_show).size == 19 and threads.unresolved(old_show).size == 30
}

test "nothing is said twice, and no pattern returns within eight lightings, with a sign on every line" {
  for opening in Sign.all {
    for other in Sign.all { check_nothing_repeats(with_every_line_lit(opening, other)) }
  }
}

// With just two signs to choose from, each is lit often enough for its patterns to come round.
test "nothing is said twice, and no pattern returns within eight lightings, in any drawn show" (
  seed: u32,
  eagerness: u8,
  favorite: Sign,
  other: Sign,
) {
  signs = drawn_signs(seed, eagerness)
  check_nothing_repeats(performed(signs))
  check_nothing_repeats(performed(signs.map(drawn => drawn.map(sign => if sign == :boo {
    other
  } else {
    favorite
  }))))
}

test "a laugh at any of the written payoffs gets that payoff's topper" {
  var toppers = Set<Text>()
  for place, cue in saturday.cues {
    :fresh(twists) = cue.part else continue
    for sign in Sign.all {
      twist = twists.get(sign)
      var show = Show(saturday.cues)
      while show.place < place { show.advance() }
      expect show.light(sign)
      while show.is_open(place) { show.advance() }
      expect show.last_line().speech == twist.payoff and show.light(:laugh)
      expect show.last_line().cover() == twist.topper and show.open_threads() == []
      toppers.add(show.last_line().cover() else "")
    }
  }

  expect toppers.size == 85
}

test "a cover or a reply picks up only what its own story has had so far" (
  seed: u32,
  eagerness: u8,
) {
  show = performed(drawn_signs(seed, eagerness))
  for line in show.lines {
    later = line.later else continue
    twist = show.lines[later.thread].meaning?.twist else panic("a thread has a meaning")
    if later.cover == twist.topper {
      expect line.speech == twist.payoff
    } else {
      expect not line.speech.detail.is_empty() and later.cover.contains(line.speech.detail)
    }

    if later.reply is some(reply) {
      expect not twist.detail.is_empty() and reply.words.contains(twist.detail)
    }
  }
}
