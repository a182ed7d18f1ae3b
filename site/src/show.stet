// The rules of a performance: what a sign does to a line, and which line comes next.
import ./cast { Role }
import ./patterns
import ./script { Cue, Scene, Script, Speech, Twist, ad_lib_limit, next_scene, say }
import ./signs { Sign }
import ./stock

// A sign on one of a thread's own lines is `building` on that thread. In links that were shared
// before that, it opens a `separate` one.
pub type Rules = separate | building

pub data Meaning { sign: Sign, twist: Twist, is_stock: Bool }

// A sign on one of a thread's own lines, and what the line's speaker says to justify it. If it
// complicates the thread, the line's listener owes a reply.
pub data LaterSign { sign: Sign, thread: Int, answer: Text, reply: Speech? = none }

// What a sign does to the story. Playing a thread up is the only one that costs no lines.
pub type Effect = opens | plays_up | complicates

// Giving a line a meaning opens a thread, which is known by that line's position. An ad-lib is a
// line that `answers` a thread. A line that gets a sign has a `meaning` or a `later`, never both.
pub data Line {
  scene: Scene,
  direction: Text = "",
  topic: Text,
  speech: Speech,
  answers: Int? = none,
  is_reply: Bool = false,
  meaning: Meaning? = none,
  later: LaterSign? = none,
}

// A line that the actors owe to a thread, and the first scene in which they may say it.
pub data Beat { speech: Speech, earliest: Scene, is_reply: Bool = false }

// The written lines that the actors owe to this line's thread, in order.
spec fn Line.owed(self) -> [Speech] {
  twist = @meaning?.twist else return []
  if twist.turn is some(turn) { [turn, twist.payoff] } else { [twist.payoff] }
}

// The written beat that follows `played` others in this line's thread. A payoff waits a scene.
fn Line.beat(self, played: Size) -> Beat? {
  // A thread's lines are its own twist's: any turn, then the payoff, and then no more.
  claim result?.speech == @owed().get(played) and result?.is_reply != true

  // A turn can come at once, but a payoff waits for the scene after its sign, if there is one.
  claim if result is some(beat) {
    is_payoff = played == @owed().size - 1
    beat.earliest.number == if is_payoff { min(@scene.number + 1, 3) } else { @scene.number }
  }

  meaning = try @meaning
  if played >= @beat_count() { return none }
  if played == 0 and meaning.twist.turn is some(turn) {
    return Beat { speech: turn, earliest: @scene }
  }

  Beat { speech: meaning.twist.payoff, earliest: next_scene(@scene) }
}

pub fn Line.beat_count(self) -> Int {
  claim result == @owed().size

  meaning = @meaning else return 0
  if meaning.twist.turn is none { 1 } else { 2 }
}

pub fn Line.sign(self) -> Sign? { @meaning?.sign else @later?.sign }

// The same line, with no sign.
spec fn Line.let_pass(self) -> Line { Line { ..self, meaning: none, later: none } }

// What the speaker carries straight on with, if the line gets a sign.
pub fn Line.cover(self) -> Text? {
  claim (result is none) == (@sign() is none)

  @meaning?.twist.cover else @later?.answer
}

// Whether this is the thread's turn or its payoff.
pub fn Line.plays(self, thread: Int) -> Bool { @answers == thread and not @is_reply }

pub fn Line.replies_in(self, thread: Int) -> Bool { @answers == thread and @is_reply }

pub fn Line.complicates(self, thread: Int) -> Bool {
  @later is some(later) and later.thread == thread and later.reply is not none
}

// Whether this is the script's line for that cue, whichever wording it has.
spec fn Line.follows(self, cue: Cue) -> Bool {
  @answers is none
    and not @is_reply
    and @scene == cue.scene
    and @direction == cue.direction
    and @topic == cue.topic
}

// Whether the thread's next line could have been played, when just these lines had been said.
spec fn could_play(script: [Cue], said: [Line], thread: Int) -> Bool {
  cue = script.get(said.count(line => line.answers is none) - 1) else return false
  written = said.get(thread)?.beat(said.count(line => line.plays(thread))) else return false
  reply = reply_owed(said, thread)
  speech = reply else written.speech
  (reply is not none or cue.scene.number >= written.earliest.number)
    and cue.on_stage.has(speech.speaker)
    and cue.on_stage.has(speech.listener)
    and said.count(line => line.answers is not none) < cue.scene.allowance
}

// `place` is the position in the script of the last scripted line that was said.
pub type Show {
  pub readonly script: Script,
  pub readonly rules: Rules,
  pub readonly place: Int,
  pub readonly lines: List<Line>,
  pub readonly is_over: Bool,
}
  claim 0 <= @place < @script.size
  // The show never overruns its slot.
  claim @place < @lines.size <= @place + 1 + ad_lib_limit
  // An ad-lib answers an earlier line that has a meaning, and no thread is paid off twice.
  claim every at, line in @lines {
    if line.answers is some(thread) { 0 <= thread < at }
  }
  claim every thread, line in @lines { @beats_played(thread) <= line.beat_count() }
  // An ad-lib keeps to its thread's topic.
  claim every line in @lines {
    if line.answers is some(thread) { line.topic == @lines[thread].topic }
  }
  // Unless it's a reply, it's the next written line that its thread was owed, and doesn't come
  // before its scene.
  claim every at, line in @lines {
    if line.answers is some(thread) and not line.is_reply {
      @lines[thread].beat(@lines[..at].count(other => other.plays(thread))) is some(beat)
        and line.speech == beat.speech
        and line.scene.number >= beat.earliest.number
    }
  }
  // A thread is complicated once at most. Its next line is then the reply, which is said just once.
  claim every thread: Int { @lines.count(line => line.complicates(thread)) <= 1 }
  claim every at, line in @lines {
    if line.answers is some(thread) {
      owed = reply_owed(@lines[..at], thread)
      if line.is_reply { owed == line.speech } else { owed is none }
    }
  }
  // Only a different sign complicates a thread, and the reply goes back from that line's listener.
  claim every line in @lines {
    if line.later is some(later) and later.reply is some(reply) {
      @lines.get(later.thread)?.meaning is some(first)
        and first.sign != later.sign
        and reply.speaker == line.speech.listener
        and reply.listener == line.speech.speaker
    }
  }
  // No thread is paid off while it's still owed a reply.
  claim every thread: Int {
    if reply_owed(@lines, thread) is not none { @is_open(thread) }
  }
  // Nobody ad-libs from the wings, or to someone who isn't there.
  claim every at, line in @lines {
    if line.answers is not none {
      @script.get(@lines[..at].count(other => other.answers is none) - 1) is some(cue)
        and line.scene == cue.scene
        and cue.on_stage.has(line.speech.speaker)
        and cue.on_stage.has(line.speech.listener)
    }
  }
  // The other lines are the script's, and none of those is skipped or said twice. Each one's words
  // suit the sign that its topic's first line has.
  claim @lines.count(line => line.answers is none) == @place + 1
  claim every at, line in @lines {
    if line.answers is none {
      earlier = @lines[..at]
      @script.get(earlier.count(other => other.answers is none)) is some(cue)
        and line.follows(cue)
        and line.speech
          == cue.spoken(earlier.first_where(other => other.topic == cue.topic)?.meaning?.sign)
    }
  }
  // There's time for 5 ad-libs by the end of scene one, 14 by the end of scene two, and 26 in all.
  claim every at, line in @lines {
    if line.answers is not none {
      @lines[..at].count(other => other.answers is not none) < [5, 14, 26][line.scene.number - 1]
    }
  }
  // A line has one sign at most. A later sign goes to the thread whose own line it's on, and such a
  // line never opens a thread, except in an old show, which has no later signs.
  claim every line in @lines { line.meaning is none or line.later is none }
  claim every at, line in @lines {
    if line.later is some(later) { @rules == :building and @thread_of(at) == later.thread }
  }
  claim every at, line in @lines {
    if @rules == :building and line.meaning is not none { @thread_of(at) is none }
  }
  // Going by the signs that stand, no line ever went ahead of an older thread that could be played.
  claim every at, line in @lines {
    every thread in 0..(line.answers else at) { not could_play(@script, @lines[..at], thread) }
  }
  // The credits never cut the script short.
  claim if @is_over { @place == @script.size - 1 }
  // Only the clock can stop the actors from paying everything off.
  claim if @is_over and @lines.size < @script.size + ad_lib_limit {
    every thread in 0..@lines.size { not @is_open(thread) }
  }
  // No method rewrites the script, or unsays a line.
  claim every method {
    @script == old @script
      and @lines.size >= old @lines.size
      and every at, line in old @lines { @lines[at].let_pass() == line.let_pass() }
  }
  // Once a sign has been given, it stays as it is unless it's taken back.
  claim every method except [take_back] {
    every at, line in old @lines {
      @lines[at] == Line {
        ..line,
        meaning: line.meaning else @lines[at].meaning,
        later: line.later else @lines[at].later,
      }
    }
  }
  // No method reopens a thread that's been paid off.
  claim every method {
    every thread, line in old @lines {
      if line.meaning is not none and not old @is_open(thread) { not @is_open(thread) }
    }
  }
  // A show keeps the rules that it began with.
  claim every method { @rules == old @rules }
  // Once the next line has been said, it's too late to give a line a sign.
  claim every method {
    every at in 0..old @lines.size - 1 {
      @lines[at] == (old @lines)[at] or @lines[at].sign() is none
    }
  }
  // No method lets the script, or a younger thread, go ahead of the oldest that can be played.
  claim every method {
    if @lines.get(old @lines.size) is some(next) { next.answers == old @next_thread() }
  }

// A show begins with its first line.
pub fn Show.new(script: Script, rules: Rules = :building) -> Show {
  claim result.script == script
    and result.rules == rules
    and result.place == 0
    and not result.is_over
  claim result.lines is [first]
    and first.follows(script[0])
    and first.speech == script[0].speech
    and first.sign() is none

  Show { script, rules, place: 0, lines: [scripted(script[0], none)], is_over: false }
}

fn scripted(cue: Cue, earlier: Sign?) -> Line {
  Line { scene: cue.scene, direction: cue.direction, topic: cue.topic, speech: cue.spoken(earlier) }
}

pub fn Show.cue(self) -> read Cue { @script[@place] }

pub fn Show.last_line(self) -> read Line { @lines[@lines.size - 1] }

pub fn Show.ad_lib_count(self) -> Int {
  claim result == @lines.count(line => line.answers is not none)

  @lines.size - @place - 1
}

// What a topic means is settled by the line that brought it up.
pub fn Show.sign_for(self, topic: Str) -> Sign? {
  claim every at, line in @lines {
    if line.topic == topic and @lines[..at].all(earlier => earlier.topic != topic) {
      result == line.meaning?.sign
    }
  }

  claim if @lines.all(line => line.topic != topic) { result is none }

  first = try @lines.find_where(line => line.topic == topic)
  @lines[first].meaning?.sign
}

// A thread's own lines are its ad-libs, and the callback that recalls it.
pub fn Show.thread_of(self, at: Int) -> Int? {
  require 0 <= at < @lines.size

  claim if @lines[at].answers is not none { result == @lines[at].answers }
  claim if @lines[at].answers is none {
    (result is not none)
        == (@lines[..at].any(line => line.topic == @lines[at].topic)
          and @sign_for(@lines[at].topic) is not none)
      and if result is some(opened) {
        opened < at
          and @lines[opened].topic == @lines[at].topic
          and @lines[opened].meaning?.sign == @sign_for(@lines[at].topic)
      }
  }

  line = @lines[at]
  if line.answers is some(thread) { return thread }
  first = try @lines[..at].find_where(other => other.topic == line.topic)
  if @lines[first].meaning is none { none } else { first }
}

// The thread that a sign on the last line would go to. With none, it would open its own.
pub fn Show.thread_on_air(self) -> Int? {
  claim result == if @rules == :building { @thread_of(@lines.size - 1) } else { none }

  if @rules == :separate { return none }
  @thread_of(@lines.size - 1)
}

// How many of its written lines the thread has had.
pub fn Show.beats_played(self, thread: Int) -> Int { @lines.count(line => line.plays(thread)) }

// The reply that a thread is owed for being complicated, until it's been said.
pub fn reply_owed(lines: [Line], thread: Int) -> Speech? {
  claim (result is not none)
    == (lines.any(line => line.complicates(thread))
      and not lines.any(line => line.replies_in(thread)))

  claim if result is not none {
    any line in lines { line.later?.thread == thread and line.later?.reply == result }
  }

  complicated = try lines.find_where(line => line.complicates(thread))
  if lines.any(line => line.replies_in(thread)) { return none }
  lines[complicated].later?.reply
}

// This is none once the thread has been paid off, and for a line that never opened one.
pub fn Show.next_beat(self, thread: Int) -> Beat? {
  // A reply comes ahead of any turn or payoff, and needn't wait for another scene.
  claim result
    == if reply_owed(@lines, thread) is some(owed) {
      Beat { speech: owed, earliest: :kitchen, is_reply: true }
    } else {
      @lines.get(thread)?.beat(@lines.count(line => line.answers == thread and not line.is_reply))
    }

  written = try (try @lines.get(thread)).beat(@beats_played(thread))
  reply = reply_owed(@lines, thread) else return written
  Beat { speech: reply, earliest: :kitchen, is_reply: true }
}

pub fn Show.is_open(self, thread: Int) -> Bool {
  claim result == (@lines.get(thread) is some(line) and @beats_played(thread) < line.beat_count())

  @lines.get(thread)?.beat(@beats_played(thread)) is not none
}

pub type Obstacle = too_soon(Scene) | off_stage(Role) | no_time

pub fn Show.obstacle(self, beat: Beat) -> Obstacle? {
  claim (result is none)
    == (@cue().scene.number >= beat.earliest.number
      and @cue().on_stage.has(beat.speech.speaker)
      and @cue().on_stage.has(beat.speech.listener)
      and @ad_lib_count() < [5, 14, 26][@cue().scene.number - 1])

  // The reason that's given is a true one.
  claim match result {
    none => true
    :no_time => @ad_lib_count() >= @cue().scene.allowance
    :too_soon(scene) => scene == beat.earliest and @cue().scene.number < scene.number
    :off_stage(role) => (role == beat.speech.speaker or role == beat.speech.listener)
      and not @cue().on_stage.has(role)
  }

  obstacle_after(@cue(), @ad_lib_count(), beat)
}

// `cue` is the last scripted line that was said, and `ad_libs` is how many there have been.
fn obstacle_after(cue: Cue, ad_libs: Int, beat: Beat) -> Obstacle? {
  if ad_libs >= cue.scene.allowance { return :no_time }
  if cue.scene.number < beat.earliest.number { return :too_soon(beat.earliest) }
  if not cue.on_stage.has(beat.speech.speaker) { return :off_stage(beat.speech.speaker) }
  if not cue.on_stage.has(beat.speech.listener) { return :off_stage(beat.speech.listener) }
  none
}

pub fn Show.can_play(self, thread: Int) -> Bool {
  claim result == (@next_beat(thread) is some(next) and @obstacle(next) is none)

  @next_beat(thread) is some(beat) and @obstacle(beat) is none
}

// The thread that has waited longest, of those that can be played now.
pub fn Show.next_thread(self) -> Int? {
  claim (result is none) == every thread in 0..@lines.size { not @can_play(thread) }
  claim if result is some(chosen) {
    @can_play(chosen) and every older in 0..chosen { not @can_play(older) }
  }

  for thread in 0..@lines.size {
    if @can_play(thread) { return thread }
  }

  none
}

// Every thread that's still open, oldest first.
pub fn Show.open_threads(self) -> List<Int> {
  claim every thread in 0..@lines.size { result.has(thread) == @is_open(thread) }
  claim result == range_list(0, @lines.size).filter(thread => @is_open(thread))
  claim every thread in result { 0 <= thread < @lines.size }
  claim every i in 1..result.size { result[i - 1] < result[i] }

  var open = List<Int>()
  for thread in 0..@lines.size {
    if @is_open(thread) { open.push(thread) }
  }

  open
}

// What this sign would do on the last line, leaving aside any sign that the line has already.
pub fn Show.effect(self, sign: Sign) -> Effect {
  claim (result == :opens) == (@thread_on_air() is none)
  claim (result == :complicates)
    == (@thread_on_air() is some(host)
      and @is_open(host)
      and @lines[host].meaning?.sign != sign
      and every line in @lines[..@lines.size - 1] { not line.complicates(host) })

  thread = @thread_on_air() else return :opens
  if not @is_open(thread) or @lines[thread].sign() == sign { return :plays_up }
  earlier = @lines[..@lines.size - 1]
  if earlier.any(line => line.complicates(thread)) { :plays_up } else { :complicates }
}

// Gives the last line its sign. Returns false if it has one already, or the show is over.
pub fn Show.light(edit self, sign: Sign) -> Bool {
  spec last = old @lines.size - 1
  spec host = old @thread_on_air()
  claim result == (not old @is_over and (old @lines)[last].sign() is none)
  claim if not result { identical(self, old self) }
  claim if result {
    @lines[last].sign() == sign and @is_open(last) == (host is none)
  }

  claim never panics

  // A sign on a thread's own line goes to that thread, and no thread opens or closes. A laugh at a
  // written payoff gets its topper. Any other gets its sign's next pattern, with the line's detail.
  claim if result and host is some(thread) {
    twist = @lines[thread].meaning?.twist
    used = (old @lines).count(line => line.later?.sign == sign)
    @lines[last].meaning is none
      and (every at in 0..@lines.size { @is_open(at) == old @is_open(at) })
      and @lines[last].later is some(later)
      and later.thread == thread
      and if sign == :laugh
          and twist?.payoff == @lines[last].speech
          and twist?.topper is some(topper) {
            later.answer == topper
          } else {
            later.answer == patterns.answer(sign, @lines[last].speech.detail, used)
          }
  }

  // There's a reply just if the sign complicates the thread. It's from the line's listener to its
  // speaker, in the sign's next pattern, and has the thread's first sign and its cover's detail.
  claim if result and host is some(thread) {
    said = @lines[last].speech
    used = (old @lines).count(line => line.later?.sign == sign and line.later?.reply is not none)
    if old @effect(sign) == :complicates {
      @lines[last].later?.reply is some(reply)
        and @lines[thread].meaning is some(first)
        and reply.speaker == said.listener
        and reply.listener == said.speaker
        and reply.words == patterns.reply(sign, first.sign, first.twist.detail, used)
        and reply.detail == first.twist.detail
    } else {
      @lines[last].later?.reply is none
    }
  }

  // Lighting a sign changes no sign's price, so the prices can stay up until the line is over.
  claim every other: Sign { @effect(other) == old @effect(other) }

  // A sign that was shown as free adds nothing to what any thread is owed. One that was shown as
  // costing a line adds just a reply, to its own thread.
  claim if result and host is not none {
    every at, line in old @lines {
      @lines[at].beat_count() == line.beat_count()
        and @beats_played(at) == old @beats_played(at)
        and if at == host and old @effect(sign) == :complicates {
          reply_owed(old @lines, at) is none and reply_owed(@lines, at) is not none
        } else {
          reply_owed(@lines, at) == reply_owed(old @lines, at)
        }
    }
  }

  // Off a thread's own lines, a line that brings up a topic gets the twist that was written for its
  // sign. Any other gets that sign's next stock twist, about its own topic and between its own two
  // actors.
  claim if result and host is none {
    lit = @lines[last]
    if lit.answers is none and @cue().part is :fresh(twists) {
      lit.meaning == Meaning { sign, twist: twists.get(sign), is_stock: false }
    } else {
      used = (old @lines).count(line => line.sign() == sign and line.meaning?.is_stock == true)
      lit.meaning
        == Meaning { sign, twist: stock.twist(sign, lit.speech, lit.topic, used), is_stock: true }
    }
  }

  // A sign on a line whose topic has come up before, such as an ad-lib or a callback, leaves every
  // topic's meaning alone. One that was let pass still means nothing.
  claim if (old @lines)[..last].any(line => line.topic == @lines[last].topic) {
    every line in @lines { @sign_for(line.topic) == old @sign_for(line.topic) }
  }

  // Once a topic means something, no later sign changes that.
  claim every line in old @lines {
    old @sign_for(line.topic) is none or @sign_for(line.topic) == old @sign_for(line.topic)
  }

  // No other line is touched, and nothing that was said is unsaid.
  claim @lines.size == old @lines.size and @place == old @place and @is_over == old @is_over
  claim every i in 0..last { identical(@lines[i], (old @lines)[i]) }
  claim identical(@lines[last], Line {
    ..(old @lines)[last],
    meaning: @lines[last].meaning,
    later: @lines[last].later,
  })

  if @is_over or @last_line().sign() is not none { return false }
  if @thread_on_air() is some(thread) {
    @lines[@lines.size - 1].later = @later_sign(thread, sign)
  } else {
    @lines[@lines.size - 1].meaning = @meaning_for(sign)
  }

  true
}

fn Show.later_sign(self, thread: Int, sign: Sign) -> LaterSign {
  first = @lines[thread].meaning else panic("a thread has a meaning")
  reply = if @effect(sign) == :complicates { some(@reply_for(first, sign)) } else { none }
  LaterSign { sign, thread, answer: @answer_for(first.twist, sign), reply }
}

fn Show.reply_for(self, first: Meaning, sign: Sign) -> Speech {
  speech = @last_line().speech
  used = @lines.count(line => line.later?.sign == sign and line.later?.reply is not none)
  words = patterns.reply(sign, first.sign, first.twist.detail, used)
  say(speech.listener, speech.speaker, words, first.twist.detail)
}

fn Show.answer_for(self, twist: Twist, sign: Sign) -> Text {
  speech = @last_line().speech
  if sign == :laugh and speech == twist.payoff and twist.topper is some(topper) { return topper }
  patterns.answer(sign, speech.detail, @lines.count(line => line.later?.sign == sign))
}

fn Show.meaning_for(self, sign: Sign) -> Meaning {
  line = @last_line()
  if line.answers is none and @cue().part is :fresh(twists) {
    return Meaning { sign, twist: twists.get(sign), is_stock: false }
  }

  used =
    @lines.count(other => other.meaning is some(given) and given.is_stock and given.sign == sign)
  Meaning { sign, twist: stock.twist(sign, line.speech, line.topic, used), is_stock: true }
}

// The line with the latest sign, if that can still be taken back.
pub fn Show.line_to_take_back(self) -> Int? {
  // It's never any sign but the latest.
  claim if result is some(lit) {
    @lines.get(lit)?.sign() is not none
      and every at in lit + 1..@lines.size { @lines[at].sign() is none }
  }

  // No later line depends on it. So none is left without its thread, and no reply without its sign.
  claim if result is some(lit) {
    every at in lit + 1..@lines.size {
      not @depends_on(at, lit)
        and @thread_of(at) != lit
        and if @lines[at].answers is some(thread) { not @lines[lit].complicates(thread) }
    }
  }

  // A sign on the last line can always be taken back, until the credits roll.
  claim if @is_over { result is none }
  claim if not @is_over and @last_line().sign() is not none { result == @lines.size - 1 }

  // So can one that played a thread up, and one that opened a thread until that has had a line.
  claim if not @is_over and @lines.find_last_where(line => line.sign() is not none) is some(lit) {
    if @lines[lit].later is some(later) {
      if later.reply is none { result == lit }
    } else {
      (result == lit) == every at in lit + 1..@lines.size { @thread_of(at) != lit }
    }
  }

  if @is_over { return none }
  lit = try @lines.find_last_where(line => line.sign() is not none)
  for at in lit + 1..@lines.size {
    if @depends_on(at, lit) { return none }
  }

  lit
}

// Whether the line at `at` would have been a different one, without the latest sign, at `lit`.
fn Show.depends_on(self, at: Int, lit: Int) -> Bool {
  require 0 <= lit < at < @lines.size

  later = @lines[lit].later else return @thread_of(at) == lit
  if later.reply is none { return false }
  if @lines[at].answers is some(thread) and thread <= later.thread { return thread == later.thread }

  // While a reply waits, it holds up its thread's next written line, which might have gone here.
  held_up = @lines[later.thread].beat(@beats_played(later.thread)) else return false
  from_script = @lines[..at].count(line => line.answers is none)
  obstacle_after(@script[from_script - 1], at - from_script, held_up) is none
}

// Leaves the line with the latest sign as if it had been let pass. Returns false if there's no
// sign that can be taken back.
pub fn Show.take_back(edit self) -> Bool {
  spec lit = old @line_to_take_back()
  claim result == (lit is not none)
  claim never panics

  // Just that one sign goes, and the play stays where it is.
  claim @lines.size == old @lines.size and @place == old @place and @is_over == old @is_over
  claim every at, line in old @lines {
    @lines[at] == if at == lit { line.let_pass() } else { line }
  }

  taken = @line_to_take_back() else return false
  spec before = @lines
  proof nothing_was_held_up(self, taken)
  @lines[taken].meaning = none
  @lines[taken].later = none

  prove every at in 0..=before.size {
    every thread: Int { is_owed_as_before(before, @lines, taken, at, thread) }
  } by {
    owed_without_sign(before, @lines, taken, at, thread)
  }

  true
}

// If a sign that can be taken back called for a reply, that never held up a line that could go.
proof fn nothing_was_held_up(show: Show, taken: Int) {
  require show.line_to_take_back() == taken
  claim every at in taken + 1..show.lines.size {
    said = show.lines[..at]
    every thread in 0..(show.lines[at].answers else at) {
      if show.lines[taken].complicates(thread)
          and show.lines[thread].beat(said.count(line => line.plays(thread))) is some(beat)
          and show.script.get(said.count(line => line.answers is none) - 1) is some(cue) {
        obstacle_after(cue, said.count(line => line.answers is not none), beat) is not none
      }
    }
  }

  prove every at in taken + 1..show.lines.size {
    if show.lines[taken].later is some(later) and later.reply is not none {
      show.lines[..at].count(line => line.plays(later.thread)) == show.beats_played(later.thread)
    }
  }
}

// Whether the thread stood as it did after `at` lines, but for a reply that `taken` called for.
spec fn is_owed_as_before(before: [Line], after: [Line], taken: Int, at: Int, thread: Int) -> Bool {
  (was, now) = (before[..at], after[..at])
  now.count(line => line.answers is none) == was.count(line => line.answers is none)
    and now.count(line => line.answers is not none) == was.count(line => line.answers is not none)
    and now.count(line => line.plays(thread)) == was.count(line => line.plays(thread))
    and if taken < at and before[taken].complicates(thread) {
      reply_owed(now, thread) is none
    } else {
      reply_owed(now, thread) == reply_owed(was, thread)
    }
}

proof fn owed_without_sign(before: [Line], after: [Line], taken: Int, at: Int, thread: Int) {
  require after.size == before.size and 0 <= taken < before.size and 0 <= at <= before.size
  require every i, line in before {
    after[i] == if i == taken { line.let_pass() } else { line }
  }

  require before.count(line => line.complicates(thread)) <= 1
  claim is_owed_as_before(before, after, taken, at, thread)
}

// Says the next line, or rolls the credits if there's nothing left that can be said.
pub fn Show.advance(edit self) {
  spec before = old self
  claim never panics

  // What has been said, and what it meant, stays as it was.
  claim @lines.size == before.lines.size + (if @is_over { 0 } else { 1 })
  claim every i in 0..before.lines.size { identical(@lines[i], before.lines[i]) }
  claim every line in before.lines { @sign_for(line.topic) == before.sign_for(line.topic) }
  claim if before.is_over { identical(self, before) }
  claim @is_over or @last_line().sign() is none

  // The credits roll just when the script is finished and no thread can be played.
  claim @is_over
    == (before.is_over or (before.next_thread() is none and before.place + 1 == before.script.size))

  // A thread that can be played comes before the script, and the oldest comes first. The ad-lib is
  // about that thread's topic, and is said in the scene that's on.
  claim if not before.is_over and before.next_thread() is some(thread) {
    @place == before.place
      and before.next_beat(thread) is some(beat)
      and @last_line() == Line {
        scene: before.cue().scene,
        topic: before.lines[thread].topic,
        speech: beat.speech,
        answers: thread,
        is_reply: beat.is_reply,
      }
  }

  // Otherwise the script goes on, in the words that suit what its topic has come to mean.
  claim if before.next_thread() is none and before.place + 1 < before.script.size {
    @place == before.place + 1
      and @last_line().follows(@cue())
      and @last_line().speech == @cue().spoken(before.sign_for(@cue().topic))
  }

  if @is_over { return }
  if @next_thread() is some(thread) {
    beat = @next_beat(thread) else panic("a thread that can be played has a beat")
    topic = @lines[thread].topic
    @lines.push(Line {
      scene: @cue().scene,
      topic,
      speech: beat.speech,
      answers: thread,
      is_reply: beat.is_reply,
    })
  } else if @script.get(@place + 1) is some(cue) {
    @lines.push(scripted(cue, @sign_for(cue.topic)))
    @place += 1
  } else {
    @is_over = true
  }
}
