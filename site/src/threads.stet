// How the threads of a show are getting on, in the words that the page uses.
import ./script { ad_lib_limit }
import ./show { Meaning, Show }

pub data Thread { key line: Int, meaning: Meaning }

fn thread_at(show: Show, line: Int) -> Thread? {
  Thread { line, meaning: try show.lines[line].meaning }
}

// These are the threads that the board and the credits list as open, oldest first.
pub fn unresolved(show: Show) -> List<Thread> {
  claim every line in 0..show.lines.size {
    show.is_open(line) == any thread in result { thread.line == line }
  }

  claim every thread in result { show.lines.get(thread.line)?.meaning == thread.meaning }

  show.open_threads().map(line => thread_at(show, line) else panic("an open thread has a meaning"))
}

pub fn paid_off(show: Show) -> List<Thread> {
  var found = List<Thread>()
  for line in 0..show.lines.size {
    if not show.is_open(line) and thread_at(show, line) is some(thread) { found.push(thread) }
  }

  found
}

pub fn lines_owed(show: Show) -> Int {
  show.open_threads().sum(line => show.lines[line].beat_count() - show.beats_played(line))
}

pub fn lines_to_spare(show: Show) -> Int { ad_lib_limit - show.ad_lib_count() }

// Says what an open thread is waiting for.
pub fn status(show: Show, line: Int) -> Text {
  beat = show.next_beat(line) else return "Paid off"
  match show.obstacle(beat) {
    none => if show.next_thread() == line { "Up next" } else { "Ready, behind an older thread" }
    :too_soon(scene) => "Waiting for scene {scene.number}"
    :off_stage(role) => "Waiting for {role.called}"
    :no_time => if lines_to_spare(show) == 0 { "Out of time" } else { "No time left in this scene" }
  }
}

pub table Link | verb: Str {
  picks_up     | "Picking up"
  pays_off     | "Paying off"
  recalls      | "Remembering"
}

// The earlier thread that a line owes its words to, if there is one.
pub fn origin(show: Show, at: Int) -> (Link, Thread)? {
  line = show.lines[at]
  if line.answers is some(opened) {
    played = show.lines[..at + 1].count(other => other.answers == opened)
    link: Link = if played == show.lines[opened].beat_count() { :pays_off } else { :picks_up }
    return (link, try thread_at(show, opened))
  }

  (
    :recalls,
    try thread_at(show, try show.lines[..at].find_where(other => other.topic == line.topic)),
  )
}
