// What a sign does to the line that gets it.
part of show

// What a sign does to the story. Playing a thread up is the only one that costs no lines.
pub type Effect = opens | plays_up | complicates

// The thread that a sign on the last line would go to. With none, it would open its own.
pub fn Show.thread_on_air(self) -> Int? {
  claim result == if @rules == :building { @thread_of(@lines.size - 1) } else { none }

  if @rules == :separate { return none }
  @thread_of(@lines.size - 1)
}

// What this sign would do on the last line, leaving aside any sign that the line has already.
pub fn Show.effect(self, sign: Sign) -> Effect {
  claim (result == :opens) == (@thread_on_air() is none)
  claim (result == :complicates)
    == (@thread_on_air() is some(host)
      and @is_open(host)
      and @lines[host].meaning?.sign != sign
      and every line in @lines[..@lines.size - 1] { not line.complicates(host) })

  thread = @thread_on_air() else return :opens
  if not @is_open(thread) or @lines[thread].sign() == sign { return :plays_up }
  earlier = @lines[..@lines.size - 1]
  if earlier.any(line => line.complicates(thread)) { :plays_up } else { :complicates }
}

// Gives the last line its sign. Returns false if it has one already, or the show is over.
pub fn Show.light(edit self, sign: Sign) -> Bool {
  spec last = old @lines.size - 1
  spec host = old @thread_on_air()
  claim result == (not old @is_over and (old @lines)[last].sign() is none)
  claim if not result { identical(self, old self) }
  claim if result {
    @lines[last].sign() == sign and @is_open(last) == (host is none)
  }

  claim never panics

  // A sign on a thread's own line goes to that thread, and no thread opens or closes. A laugh at a
  // written payoff gets its topper. Any other gets its sign's next pattern, with the line's detail.
  claim if result and host is some(thread) {
    twist = @lines[thread].meaning?.twist
    used = (old @lines).count(line => line.later?.sign == sign)
    @lines[last].meaning is none
      and (every at in 0..@lines.size { @is_open(at) == old @is_open(at) })
      and @lines[last].later is some(later)
      and later.thread == thread
      and if sign == :laugh
          and twist?.payoff == @lines[last].speech
          and twist?.topper is some(topper) {
            later.answer == topper
          } else {
            later.answer == patterns.answer(sign, @lines[last].speech.detail, used)
          }
  }

  // There's a reply just if the sign complicates the thread. It's from the line's listener to its
  // speaker, in the sign's next pattern, and has the thread's first sign and its cover's detail.
  claim if result and host is some(thread) {
    said = @lines[last].speech
    used = (old @lines).count(line => line.later?.sign == sign and line.later?.reply is not none)
    if old @effect(sign) == :complicates {
      @lines[last].later?.reply is some(reply)
        and @lines[thread].meaning is some(first)
        and reply.speaker == said.listener
        and reply.listener == said.speaker
        and reply.words == patterns.reply(sign, first.sign, first.twist.detail, used)
        and reply.detail == first.twist.detail
    } else {
      @lines[last].later?.reply is none
    }
  }

  // Lighting a sign changes no sign's price, so the prices can stay up until the line is over.
  claim every other: Sign { @effect(other) == old @effect(other) }

  // A sign that was shown as free adds nothing to what any thread is owed. One that was shown as
  // costing a line adds just a reply, to its own thread.
  claim if result and host is not none {
    every at, line in old @lines {
      @lines[at].beat_count() == line.beat_count()
        and @beats_played(at) == old @beats_played(at)
        and if at == host and old @effect(sign) == :complicates {
          reply_owed(old @lines, at) is none and reply_owed(@lines, at) is not none
        } else {
          reply_owed(@lines, at) == reply_owed(old @lines, at)
        }
    }
  }

  // Off a thread's own lines, a line that brings up a topic gets the twist that was written for its
  // sign. Any other gets that sign's next stock twist, about its own topic and between its own two
  // actors.
  claim if result and host is none {
    lit = @lines[last]
    if lit.answers is none and @cue().part is :fresh(twists) {
      lit.meaning == Meaning { sign, twist: twists.get(sign), is_stock: false }
    } else {
      used = (old @lines).count(line => line.sign() == sign and line.meaning?.is_stock == true)
      lit.meaning
        == Meaning { sign, twist: stock.twist(sign, lit.speech, lit.topic, used), is_stock: true }
    }
  }

  // A sign on a line whose topic has come up before, such as an ad-lib or a callback, leaves every
  // topic's meaning alone. One that was let pass still means nothing.
  claim if (old @lines)[..last].any(line => line.topic == @lines[last].topic) {
    every line in @lines { @sign_for(line.topic) == old @sign_for(line.topic) }
  }

  // Once a topic means something, no later sign changes that.
  claim every line in old @lines {
    old @sign_for(line.topic) is none or @sign_for(line.topic) == old @sign_for(line.topic)
  }

  // No other line is touched, and nothing that was said is unsaid.
  claim @lines.size == old @lines.size and @place == old @place and @is_over == old @is_over
  claim every i in 0..last { identical(@lines[i], (old @lines)[i]) }
  claim identical(@lines[last], Line {
    ..(old @lines)[last],
    meaning: @lines[last].meaning,
    later: @lines[last].later,
  })

  if @is_over or @last_line().sign() is not none { return false }
  if @thread_on_air() is some(thread) {
    @lines[@lines.size - 1].later = @later_sign(thread, sign)
  } else {
    @lines[@lines.size - 1].meaning = @meaning_for(sign)
  }

  true
}

fn Show.later_sign(self, thread: Int, sign: Sign) -> LaterSign {
  first = @lines[thread].meaning else panic("a thread has a meaning")
  reply = if @effect(sign) == :complicates { some(@reply_for(first, sign)) } else { none }
  LaterSign { sign, thread, answer: @answer_for(first.twist, sign), reply }
}

fn Show.reply_for(self, first: Meaning, sign: Sign) -> Speech {
  speech = @last_line().speech
  used = @lines.count(line => line.later?.sign == sign and line.later?.reply is not none)
  words = patterns.reply(sign, first.sign, first.twist.detail, used)
  say(speech.listener, speech.speaker, words, first.twist.detail)
}

fn Show.answer_for(self, twist: Twist, sign: Sign) -> Text {
  speech = @last_line().speech
  if sign == :laugh and speech == twist.payoff and twist.topper is some(topper) { return topper }
  patterns.answer(sign, speech.detail, @lines.count(line => line.later?.sign == sign))
}

fn Show.meaning_for(self, sign: Sign) -> Meaning {
  line = @last_line()
  if line.answers is none and @cue().part is :fresh(twists) {
    return Meaning { sign, twist: twists.get(sign), is_stock: false }
  }

  used =
    @lines.count(other => other.meaning is some(given) and given.is_stock and given.sign == sign)
  Meaning { sign, twist: stock.twist(sign, line.speech, line.topic, used), is_stock: true }
}
