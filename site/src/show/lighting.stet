// Lighting a sign, by rules 1 to 3. The words in Show.light's claims are in lighting_specs.stet.
part of show

// What a sign does to the story. Playing a thread up is the only one that costs no lines.
pub type Effect = opens | plays_up | complicates

// The thread that a sign on the last line would go to. With none, it would open its own.
pub fn Show.thread_on_air(self) -> Int? {
  claim result == if @rules == :building { @thread_of(@lines.size - 1) } else { none }

  if @rules == :separate { return none }
  @thread_of(@lines.size - 1)
}

// What this sign would do on the last line, leaving aside any sign that the line has already.
pub fn Show.effect(self, sign: Sign) -> Effect {
  claim (result == :opens) == (@thread_on_air() is none)
  claim (result == :complicates)
    == (@thread_on_air() is some(host)
      and @is_open(host)
      and @lines[host].meaning?.sign != sign
      and every line in @lines[..@lines.size - 1] { not line.complicates(host) })

  thread = @thread_on_air() else return :opens
  if not @is_open(thread) or @lines[thread].sign() == sign { return :plays_up }
  earlier = @lines[..@lines.size - 1]
  if earlier.any(line => line.complicates(thread)) { :plays_up } else { :complicates }
}

// Gives the last line its sign. Returns false if it has one already, or the show is over.
pub fn Show.light(edit self, sign: Sign) -> Bool {
  spec before = old self
  spec host = old @thread_on_air()
  claim never panics

  // Rule 1. Only the last line can get a sign, and only once.
  claim result == (not before.is_over and before.last_line().sign() is none)
  claim if not result { identical(self, before) }
  claim if result {
    @last_line().sign() == sign and @is_open(@lines.size - 1) == (host is none)
  }

  claim only_last_sign_changed(before, self)

  // Rule 2. A sign that opens a thread gets the right twist, and no earlier meaning changes.
  claim if result and host is none { got_right_twist(before, self, sign) }
  claim meanings_are_kept(before, self)

  // Rule 3. A sign on a thread's own line goes to that thread, at the price that was shown.
  claim if result and host is some(thread) { went_to_thread(before, self, sign, thread) }
  claim if result and host is some(thread) { got_right_reply(before, self, sign, thread) }
  claim if result and host is some(thread) { cost_its_price(before, self, sign, thread) }

  // Lighting a sign changes no sign's price, so the prices can stay up until the line is over.
  claim every other: Sign { @effect(other) == before.effect(other) }

  if @is_over or @last_line().sign() is not none { return false }
  if @thread_on_air() is some(thread) {
    @lines[@lines.size - 1].later = @later_sign(thread, sign)
  } else {
    @lines[@lines.size - 1].meaning = @meaning_for(sign)
  }

  true
}

fn Show.later_sign(self, thread: Int, sign: Sign) -> LaterSign {
  first = @lines[thread].meaning else panic("a thread has a meaning")
  reply = if @effect(sign) == :complicates { some(@reply_for(first, sign)) } else { none }
  LaterSign { sign, thread, cover: @cover_for(first.twist, sign), reply }
}

fn Show.reply_for(self, first: Meaning, sign: Sign) -> Speech {
  speech = @last_line().speech
  used = @lines.count(line => line.later?.sign == sign and line.later?.reply is not none)
  words = patterns.reply(sign, first.sign, first.twist.detail, used)
  say(speech.listener, speech.speaker, words, first.twist.detail)
}

fn Show.cover_for(self, twist: Twist, sign: Sign) -> Text {
  speech = @last_line().speech
  if sign == :laugh and speech == twist.payoff and twist.topper is some(topper) { return topper }
  patterns.cover(sign, speech.detail, @lines.count(line => line.later?.sign == sign))
}

fn Show.meaning_for(self, sign: Sign) -> Meaning {
  line = @last_line()
  if line.ad_lib_for is none and @cue().part is :fresh(twists) {
    return Meaning { sign, twist: twists.get(sign), is_stock: false }
  }

  used =
    @lines.count(other => other.meaning is some(given) and given.is_stock and given.sign == sign)
  Meaning { sign, twist: stock.twist(sign, line.speech, line.topic, used), is_stock: true }
}
