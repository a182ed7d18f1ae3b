// The lemmas by which a show still keeps its claims once a sign has been taken back.
part of show

// If a sign that can be taken back called for a reply, that never held up a line that could go.
proof fn nothing_was_held_up(show: Show, taken: Int) {
  require show.line_to_take_back() == taken
  claim every at in taken + 1..show.lines.size {
    said = show.lines[..at]
    every thread in 0..(show.lines[at].ad_lib_for else at) {
      if show.lines[taken].complicates(thread)
          and show.lines[thread].beat(said.count(line => line.plays(thread))) is some(beat)
          and show.script.get(said.count(line => line.ad_lib_for is none) - 1) is some(cue) {
        obstacle_after(cue, said.count(line => line.ad_lib_for is not none), beat) is not none
      }
    }
  }

  prove every at in taken + 1..show.lines.size {
    if show.lines[taken].later is some(later) and later.reply is not none {
      show.lines[..at].count(line => line.plays(later.thread)) == show.beats_played(later.thread)
    }
  }
}

// Whether the thread stood as it did after `at` lines, but for a reply that `taken` called for.
spec fn is_owed_as_before(before: [Line], after: [Line], taken: Int, at: Int, thread: Int) -> Bool {
  (was, now) = (before[..at], after[..at])
  now.count(line => line.ad_lib_for is none) == was.count(line => line.ad_lib_for is none)
    and now.count(line => line.ad_lib_for is not none)
      == was.count(line => line.ad_lib_for is not none)
    and now.count(line => line.plays(thread)) == was.count(line => line.plays(thread))
    and if taken < at and before[taken].complicates(thread) {
      reply_owed(now, thread) is none
    } else {
      reply_owed(now, thread) == reply_owed(was, thread)
    }
}

proof fn owed_without_sign(before: [Line], after: [Line], taken: Int, at: Int, thread: Int) {
  require after.size == before.size and 0 <= taken < before.size and 0 <= at <= before.size
  require every i, line in before {
    after[i] == if i == taken { line.let_pass() } else { line }
  }

  require before.count(line => line.complicates(thread)) <= 1
  claim is_owed_as_before(before, after, taken, at, thread)
}
