// Taking the latest sign back, by rule 7.
part of show

pub fn Show.line_with_latest_sign(self) -> Int? {
  @lines.find_last_where(line => line.sign() is not none)
}

// The line with the latest sign, if that can still be taken back.
pub fn Show.line_to_take_back(self) -> Int? {
  // It's never any sign but the latest.
  claim if result is some(lit) {
    @lines.get(lit)?.sign() is not none
      and every at in lit + 1..@lines.size { @lines[at].sign() is none }
  }

  // No later line depends on it. So none is left without its thread, and no reply without its sign.
  claim if result is some(lit) {
    every at in lit + 1..@lines.size {
      not @depends_on(at, lit)
        and @thread_of(at) != lit
        and if @lines[at].ad_lib_for is some(thread) { not @lines[lit].complicates(thread) }
    }
  }

  // A sign on the last line can always be taken back, until the credits roll.
  claim if @is_over { result is none }
  claim if not @is_over and @last_line().sign() is not none { result == @lines.size - 1 }

  // So can one that played a thread up, and one that opened a thread until that has had a line.
  claim if not @is_over and @lines.find_last_where(line => line.sign() is not none) is some(lit) {
    if @lines[lit].later is some(later) {
      if later.reply is none { result == lit }
    } else {
      (result == lit) == every at in lit + 1..@lines.size { @thread_of(at) != lit }
    }
  }

  if @is_over { return none }
  lit = try @line_with_latest_sign()
  for at in lit + 1..@lines.size {
    if @depends_on(at, lit) { return none }
  }

  lit
}

// Whether the line at `at` would have been a different one, without the latest sign, at `lit`.
fn Show.depends_on(self, at: Int, lit: Int) -> Bool {
  require 0 <= lit < at < @lines.size

  later = @lines[lit].later else return @thread_of(at) == lit
  if later.reply is none { return false }
  if @lines[at].ad_lib_for is some(thread) {
    // The complicated thread's next line was the reply that the sign called for.
    if thread == later.thread { return true }

    // An older thread goes first, whatever the complicated one is owed.
    if thread < later.thread { return false }
  }

  // While a reply waits, it holds up its thread's next written line, which might have gone here,
  // ahead of the script or of a younger thread.
  held_up = @lines[later.thread].beat(@beats_played(later.thread)) else return false
  from_script = @lines[..at].count(line => line.ad_lib_for is none)
  obstacle_after(@script[from_script - 1], at - from_script, held_up) is none
}

// Leaves the line with the latest sign as if it had been let pass. Returns false if there's no
// sign that can be taken back.
pub fn Show.take_back(edit self) -> Bool {
  spec lit = old @line_to_take_back()
  claim result == (lit is not none)
  claim never panics

  // Just that one sign goes, and the play stays where it is.
  claim @lines.size == old @lines.size and @place == old @place and @is_over == old @is_over
  claim every at, line in old @lines {
    @lines[at] == if at == lit { line.let_pass() } else { line }
  }

  taken = @line_to_take_back() else return false
  spec before = @lines
  proof nothing_was_held_up(self, taken)
  @lines[taken].meaning = none
  @lines[taken].later = none

  prove every at in 0..=before.size {
    every thread: Int { is_owed_as_before(before, @lines, taken, at, thread) }
  } by {
    owed_without_sign(before, @lines, taken, at, thread)
  }

  true
}
