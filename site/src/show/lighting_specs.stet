// What the claims on Show.light mean. Each compares the show `before` a sign with the show `after`.
// They work their answers out for themselves, so that a slip in the code can't change them too.
part of show

// No other line is touched, and nothing that was said is unsaid.
spec fn only_last_sign_changed(before: Show, after: Show) -> Bool {
  after.lines.size == before.lines.size
    and after.place == before.place
    and after.is_over == before.is_over
    and (every at in 0..before.lines.size - 1 { identical(after.lines[at], before.lines[at]) })
    and identical(after.last_line(), Line {
      ..before.last_line(),
      meaning: after.last_line().meaning,
      later: after.last_line().later,
    })
}

// A line that brings up a topic gets the twist that was written for its sign. Any other gets that
// sign's next stock twist, about its own topic and between its own two actors.
spec fn got_right_twist(before: Show, after: Show, sign: Sign) -> Bool {
  lit = after.last_line()
  if lit.ad_lib_for is none and after.cue().part is :fresh(twists) {
    lit.meaning == Meaning { sign, twist: twists.get(sign), is_stock: false }
  } else {
    used = before.lines.count(line => line.sign() == sign and line.meaning?.is_stock == true)
    lit.meaning
      == Meaning { sign, twist: stock.twist(sign, lit.speech, lit.topic, used), is_stock: true }
  }
}

// Once a topic means something, no later sign changes that. And a sign on a line whose topic has
// come up before, such as an ad-lib or a callback, gives no meaning to one that was let pass.
spec fn meanings_are_kept(before: Show, after: Show) -> Bool {
  earlier = before.lines[..before.lines.size - 1]
  has_come_up = earlier.any(line => line.topic == after.last_line().topic)
  every line in before.lines {
    if has_come_up or before.sign_for(line.topic) is not none {
      after.sign_for(line.topic) == before.sign_for(line.topic)
    }
  }
}

// The sign is the thread's, and no thread opens or closes. A laugh at a written payoff gets its
// topper. Any other gets its sign's next pattern, with the line's detail.
spec fn went_to_thread(before: Show, after: Show, sign: Sign, thread: Int) -> Bool {
  lit = after.last_line()
  twist = after.lines.get(thread)?.meaning?.twist
  used = before.lines.count(line => line.later?.sign == sign)
  lit.meaning is none
    and (every at in 0..after.lines.size { after.is_open(at) == before.is_open(at) })
    and lit.later is some(later)
    and later.thread == thread
    and if sign == :laugh and twist?.payoff == lit.speech and twist?.topper is some(topper) {
      later.cover == topper
    } else {
      later.cover == patterns.cover(sign, lit.speech.detail, used)
    }
}

// There's a reply just if the sign complicates the thread. It's from the line's listener to its
// speaker, in the sign's next pattern, and has the thread's first sign and its cover's detail.
spec fn got_right_reply(before: Show, after: Show, sign: Sign, thread: Int) -> Bool {
  lit = after.last_line()
  used = before.lines.count(line => line.later?.sign == sign and line.later?.reply is not none)
  if before.effect(sign) == :complicates {
    lit.later?.reply is some(reply)
      and after.lines.get(thread)?.meaning is some(first)
      and reply.speaker == lit.speech.listener
      and reply.listener == lit.speech.speaker
      and reply.words == patterns.reply(sign, first.sign, first.twist.detail, used)
      and reply.detail == first.twist.detail
  } else {
    lit.later?.reply is none
  }
}

// A sign that was shown as free adds nothing to what any thread is owed. One that was shown as
// costing a line adds just a reply, to its own thread.
spec fn cost_its_price(before: Show, after: Show, sign: Sign, thread: Int) -> Bool {
  every at, line in before.lines {
    after.lines.get(at)?.beat_count() == line.beat_count()
      and after.beats_played(at) == before.beats_played(at)
      and if at == thread and before.effect(sign) == :complicates {
        reply_owed(before.lines, at) is none and reply_owed(after.lines, at) is not none
      } else {
        reply_owed(after.lines, at) == reply_owed(before.lines, at)
      }
  }
}
