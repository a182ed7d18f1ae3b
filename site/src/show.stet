// A performance of the play, and what's true of every one. The rules are numbered as in README.md,
// and the code that keeps each is here:
//
//   1. A line gets at most one sign         Show.light, in show/lighting.stet
//   2. Later scenes respect a meaning       Show.sign_for, in show/lookups.stet, and Cue.spoken
//   3. A sign on a thread's own line        Show.effect and Show.light, in show/lighting.stet
//   4. The oldest thread goes next          Show.next_thread and advance, in show/advancing.stet
//   5. The credits list what's unresolved   unresolved, in threads.stet
//   6. A link gives the same transcript     record and replay, in recording.stet
//   7. The latest sign can be taken back    Show.take_back, in show/taking_back.stet
import ./cast { Role }
import ./patterns
import ./script { Cue, Scene, Script, Speech, Twist, ad_lib_limit, first_scene, next_scene, say }
import ./signs { Sign }
import ./stock

part show/lines, show/lookups, show/advancing
part show/lighting, show/lighting_specs
part show/taking_back, show/taking_back_proofs

// A sign on one of a thread's own lines is `building` on that thread. In links that were shared
// before that, it opens a `separate` one.
pub type Rules = separate | building

// `place` is the position in the script of the last scripted line that was said.
pub type Show {
  pub readonly script: Script,
  pub readonly rules: Rules,
  pub readonly place: Int,
  pub readonly lines: List<Line>,
  pub readonly is_over: Bool,
}
  // The shape of a show, which the claims below take for granted.
  //
  // The show is somewhere in its script, and never overruns its slot.
  claim 0 <= @place < @script.size
  claim @place < @lines.size <= @place + 1 + ad_lib_limit
  // An ad-lib is for the thread of an earlier line.
  claim every at, line in @lines {
    if line.ad_lib_for is some(thread) { 0 <= thread < at }
  }
  // No method rewrites the script, or unsays a line.
  claim every method {
    @script == old @script
      and @lines.size >= old @lines.size
      and every at, line in old @lines { @lines[at].let_pass() == line.let_pass() }
  }

  // Rule 1: a line gets at most one sign.
  //
  // No line has both kinds of sign.
  claim every line in @lines { line.meaning is none or line.later is none }
  // Once a sign has been given, it stays as it is unless it's taken back.
  claim every method except [take_back] {
    every at, line in old @lines {
      @lines[at] == Line {
        ..line,
        meaning: line.meaning else @lines[at].meaning,
        later: line.later else @lines[at].later,
      }
    }
  }
  // Once the next line has been said, it's too late to give a line a sign.
  claim every method {
    every at in 0..old @lines.size - 1 {
      @lines[at] == (old @lines)[at] or @lines[at].sign() is none
    }
  }

  // Rule 2: later scenes respect a meaning.
  //
  // An ad-lib keeps to its thread's topic, and no thread is paid off twice.
  claim every line in @lines {
    if line.ad_lib_for is some(thread) { line.topic == @lines[thread].topic }
  }
  claim every thread, line in @lines { @beats_played(thread) <= line.beat_count() }
  // Unless it's a reply, it's the next written line that its thread was owed, and doesn't come
  // before its scene.
  claim every at, line in @lines {
    if line.ad_lib_for is some(thread) and not line.is_reply {
      @lines[thread].beat(@lines[..at].count(other => other.plays(thread))) is some(beat)
        and line.speech == beat.speech
        and line.scene.number >= beat.earliest.number
    }
  }
  // The other lines are the script's, and none of those is skipped or said twice. Each one's words
  // suit the sign that its topic's first line has.
  claim @lines.count(line => line.ad_lib_for is none) == @place + 1
  claim every at, line in @lines {
    if line.ad_lib_for is none {
      earlier = @lines[..at]
      @script.get(earlier.count(other => other.ad_lib_for is none)) is some(cue)
        and line.follows(cue)
        and line.speech
          == cue.spoken(earlier.first_where(other => other.topic == cue.topic)?.meaning?.sign)
    }
  }

  // Rule 3: a sign on a thread's own line goes to that thread.
  //
  // Such a line never opens a thread, except in an old show, which has no later signs.
  claim every at, line in @lines {
    if line.later is some(later) { @rules == :building and @thread_of(at) == later.thread }
  }
  claim every at, line in @lines {
    if @rules == :building and line.meaning is not none { @thread_of(at) is none }
  }
  // No method reopens a thread that's been paid off.
  claim every method {
    every thread, line in old @lines {
      if line.meaning is not none and not old @is_open(thread) { not @is_open(thread) }
    }
  }
  // A thread is complicated once at most. Its next line is then the reply, which is said just once.
  claim every thread: Int { @lines.count(line => line.complicates(thread)) <= 1 }
  claim every at, line in @lines {
    if line.ad_lib_for is some(thread) {
      owed = reply_owed(@lines[..at], thread)
      if line.is_reply { owed == line.speech } else { owed is none }
    }
  }
  // Only a different sign complicates a thread, and the reply goes back from that line's listener.
  claim every line in @lines {
    if line.later is some(later) and later.reply is some(reply) {
      @lines.get(later.thread)?.meaning is some(first)
        and first.sign != later.sign
        and reply.speaker == line.speech.listener
        and reply.listener == line.speech.speaker
    }
  }
  // No thread is paid off while it's still owed a reply.
  claim every thread: Int {
    if reply_owed(@lines, thread) is not none { @is_open(thread) }
  }

  // Rule 4: the next line goes to the oldest thread that can be played.
  //
  // Nobody ad-libs from the wings, or to someone who isn't there.
  claim every at, line in @lines {
    if line.ad_lib_for is not none {
      @script.get(@lines[..at].count(other => other.ad_lib_for is none) - 1) is some(cue)
        and line.scene == cue.scene
        and cue.on_stage.has(line.speech.speaker)
        and cue.on_stage.has(line.speech.listener)
    }
  }
  // There's time for 5 ad-libs by the end of scene one, 14 by the end of scene two, and 26 in all.
  claim every at, line in @lines {
    if line.ad_lib_for is not none {
      @lines[..at].count(other => other.ad_lib_for is not none) < [5, 14, 26][line.scene.number - 1]
    }
  }
  // Going by the signs that stand, no line ever went ahead of an older thread that could be played.
  claim every at, line in @lines {
    every thread in 0..(line.ad_lib_for else at) { not could_play(@script, @lines[..at], thread) }
  }
  // No method lets the script, or a younger thread, go ahead of the oldest that can be played.
  claim every method {
    if @lines.get(old @lines.size) is some(next) { next.ad_lib_for == old @next_thread() }
  }

  // Rule 5: the credits list what's left unresolved.
  //
  // The credits never cut the script short.
  claim if @is_over { @place == @script.size - 1 }
  // Only the clock can stop the actors from paying everything off.
  claim if @is_over and @lines.size < @script.size + ad_lib_limit {
    every thread in 0..@lines.size { not @is_open(thread) }
  }

  // Rule 6: a link always gives the same transcript.
  //
  // A show keeps the rules that it began with.
  claim every method { @rules == old @rules }

// A show begins with its first line.
pub fn Show.new(script: Script, rules: Rules = :building) -> Show {
  claim result.script == script
    and result.rules == rules
    and result.place == 0
    and not result.is_over
  claim result.lines is [first]
    and first.follows(script[0])
    and first.speech == script[0].speech
    and first.sign() is none

  Show { script, rules, place: 0, lines: [scripted(script[0], none)], is_over: false }
}

pub fn Show.cue(self) -> read Cue { @script[@place] }

pub fn Show.last_line(self) -> read Line { @lines[@lines.size - 1] }

pub fn Show.ad_lib_count(self) -> Int {
  claim result == @lines.count(line => line.ad_lib_for is not none)

  @lines.size - @place - 1
}
