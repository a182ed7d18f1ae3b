// How the threads of a show are getting on, for the board, the caption and the credits.
import ./script { ad_lib_limit }
import ./show { Meaning, Obstacle, Show, reply_owed }
import ./signs { Sign }

pub data Thread { key line: Int, meaning: Meaning }

fn thread_at(show: Show, line: Int) -> Thread? {
  Thread { line, meaning: try show.lines[line].meaning }
}

// These are the threads that the board and the credits list as open, oldest first.
pub fn unresolved(show: Show) -> List<Thread> {
  claim every line in 0..show.lines.size {
    show.is_open(line) == any thread in result { thread.line == line }
  }

  claim every thread in result { show.lines.get(thread.line)?.meaning == thread.meaning }
  claim every i in 1..result.size { result[i - 1].line < result[i].line }
  claim never panics

  show.open_threads().map(line => thread_at(show, line) else panic("an open thread has a meaning"))
}

// These are the threads that have had all their lines, oldest first.
pub fn paid_off(show: Show) -> List<Thread> {
  claim every at, line in show.lines {
    (line.meaning is not none and show.beats_played(at) == line.beat_count())
      == any thread in result { thread.line == at }
  }

  claim every thread in result { show.lines.get(thread.line)?.meaning == thread.meaning }
  claim every i in 1..result.size { result[i - 1].line < result[i].line }

  var found = List<Thread>()
  for line in 0..show.lines.size {
    if not show.is_open(line) and thread_at(show, line) is some(thread) { found.push(thread) }
  }

  found
}

// No thread goes missing from the credits, and none is listed as both paid off and unresolved.
pub proof fn every_thread_is_credited(show: Show) {
  claim every at, line in show.lines {
    is_loose = any thread in unresolved(show) { thread.line == at }
    is_paid = any thread in paid_off(show) { thread.line == at }
    if line.meaning is none { not is_loose and not is_paid } else { is_loose != is_paid }
  }
}

// The signs that a thread's own lines have had, in order.
pub fn later_signs(show: Show, thread: Int) -> List<Sign> {
  claim result.map(sign => some(sign))
    == show.lines.filter(line => line.later?.thread == thread).map(line => line.sign())

  show.lines
    .filter(line => line.later?.thread == thread)
    .map(line => line.sign() else panic("it has a later sign"))
}

// What's left of a thread's written lines, and any reply.
fn owed_to(show: Show, line: Int) -> Int {
  replies = if reply_owed(show.lines, line) is none { 0 } else { 1 }
  show.lines[line].beat_count() - show.beats_played(line) + replies
}

pub fn lines_owed(show: Show) -> Int {
  claim result == range_list(0, show.lines.size).sum(
    at => show.lines[at].beat_count()
      - show.beats_played(at)
      + (if reply_owed(show.lines, at) is none { 0 } else { 1 })
  )

  show.open_threads().sum(line => owed_to(show, line))
}

pub fn lines_to_spare(show: Show) -> Int {
  claim 0 <= result == 26 - show.ad_lib_count()

  ad_lib_limit - show.ad_lib_count()
}

// What an open thread is waiting for. It's only `up_next` if its line is the next to be heard.
pub type Status =
  | up_next
  | behind_scene_card
  | behind_older_thread
  | blocked(Obstacle)
  | out_of_time

// Each open thread with its status, oldest first. `coming_sign` is one that will light when the
// last line ends. While a scene's card is up, that line is the scene's first, and is yet to be
// heard.
pub fn statuses(show: Show, coming_sign: Sign?, is_scene_card_up: Bool) -> List<(Thread, Status)> {
  claim result.map(((thread, _)) => thread) == unresolved(show)

  next = next_in_line(show, coming_sign)
  unresolved(show).map(thread => {
    beat = show.next_beat(thread.line) else panic("an open thread is owed a line")
    status: Status = match show.obstacle(beat) {
      :no_time if lines_to_spare(show) == 0 => :out_of_time
      some(obstacle) => :blocked(obstacle)
      none if next != thread.line => :behind_older_thread
      none => if is_scene_card_up { :behind_scene_card } else { :up_next }
    }

    (thread, status)
  })
}

// The thread whose line follows the last one. It's none if the coming sign would call for a reply
// that goes first.
fn next_in_line(show: Show, coming_sign: Sign?) -> Int? {
  var ahead = copy show
  if coming_sign is some(sign) { _ = ahead.light(sign) }
  if ahead.next_thread() == show.next_thread() { show.next_thread() } else { none }
}

// The kinds of line that are a thread's own, and what the caption says that each is doing.
pub table OwnLine | verb: Str {
  turn            | "Picking up"
  reply           | "Replying"
  payoff          | "Paying off"
  callback        | "Remembering"
}

// The earlier thread that a line owes its words to, if there is one.
pub fn origin(show: Show, at: Int) -> (OwnLine, Thread)? {
  require 0 <= at < show.lines.size

  claim if result is some((_, thread)) { show.lines.get(thread.line)?.meaning == thread.meaning }

  // An ad-lib names its own thread, and is only called a reply or a payoff if that's what it is.
  claim if show.lines[at].ad_lib_for is some(opened) {
    result is some((kind, thread))
      and thread.line == opened
      and kind != :callback
      and (kind == :reply) == show.lines[at].is_reply
      and (if kind == :payoff { show.lines[at].speech == thread.meaning.twist.payoff })
      and (if kind == :turn { show.lines[at].speech == thread.meaning.twist.turn })
  }

  // A scripted line recalls the first line on its topic, if that was given a meaning.
  claim if show.lines[at].ad_lib_for is none {
    first = show.lines[..at].find_where(other => other.topic == show.lines[at].topic)
    if first is some(opened) and show.lines[opened].meaning is not none {
      result is some((:callback, thread)) and thread.line == opened
    } else {
      result is none
    }
  }

  thread = try thread_at(show, try show.thread_of(at))
  if show.lines[at].ad_lib_for is none { return (:callback, thread) }
  if show.lines[at].is_reply { return (:reply, thread) }
  played = show.lines[..at + 1].count(other => other.plays(thread.line))
  (if played == show.lines[thread.line].beat_count() { :payoff } else { :turn }, thread)
}
