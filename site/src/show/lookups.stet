// What the lines so far say about a topic or a thread. A show stores nothing else about either.
part of show

// What a topic means is settled by the line that brought it up.
pub fn Show.sign_for(self, topic: Str) -> Sign? {
  claim every at, line in @lines {
    if line.topic == topic and @lines[..at].all(earlier => earlier.topic != topic) {
      result == line.meaning?.sign
    }
  }

  claim if @lines.all(line => line.topic != topic) { result is none }

  first = try @lines.find_where(line => line.topic == topic)
  @lines[first].meaning?.sign
}

// A thread's own lines are its ad-libs, and the callback that recalls it.
pub fn Show.thread_of(self, at: Int) -> Int? {
  require 0 <= at < @lines.size

  claim if @lines[at].ad_lib_for is not none { result == @lines[at].ad_lib_for }
  claim if @lines[at].ad_lib_for is none {
    (result is not none)
        == (@lines[..at].any(line => line.topic == @lines[at].topic)
          and @sign_for(@lines[at].topic) is not none)
      and if result is some(opened) {
        opened < at
          and @lines[opened].topic == @lines[at].topic
          and @lines[opened].meaning?.sign == @sign_for(@lines[at].topic)
      }
  }

  line = @lines[at]
  if line.ad_lib_for is some(thread) { return thread }
  first = try @lines[..at].find_where(other => other.topic == line.topic)
  if @lines[first].meaning is none { none } else { first }
}

// How many of its written lines the thread has had.
pub fn Show.beats_played(self, thread: Int) -> Int { @lines.count(line => line.plays(thread)) }

// The reply that a thread is owed for being complicated, until it's been said.
pub fn reply_owed(lines: [Line], thread: Int) -> Speech? {
  claim (result is not none)
    == (lines.any(line => line.complicates(thread))
      and not lines.any(line => line.replies_in(thread)))

  claim if result is not none {
    any line in lines { line.later?.thread == thread and line.later?.reply == result }
  }

  complicated = try lines.find_where(line => line.complicates(thread))
  if lines.any(line => line.replies_in(thread)) { return none }
  lines[complicated].later?.reply
}

// This is none once the thread has been paid off, and for a line that never opened one.
pub fn Show.next_beat(self, thread: Int) -> Beat? {
  // A reply comes ahead of any turn or payoff, and can be said from the kitchen on, in any scene.
  claim result
    == if reply_owed(@lines, thread) is some(owed) {
      Beat { speech: owed, earliest: :kitchen, is_reply: true }
    } else {
      @lines.get(thread)
        ?.beat(@lines.count(line => line.ad_lib_for == thread and not line.is_reply))
    }

  written = try (try @lines.get(thread)).beat(@beats_played(thread))
  reply = reply_owed(@lines, thread) else return written

  // A reply can be said at once. Giving it the first scene means that it's never too soon.
  Beat { speech: reply, earliest: first_scene, is_reply: true }
}

pub fn Show.is_open(self, thread: Int) -> Bool {
  claim result == (@lines.get(thread) is some(line) and @beats_played(thread) < line.beat_count())

  @lines.get(thread)?.beat(@beats_played(thread)) is not none
}

// Every thread that's still open, oldest first.
pub fn Show.open_threads(self) -> List<Int> {
  claim result == range_list(0, @lines.size).filter(thread => @is_open(thread))

  var open = List<Int>()
  for thread in 0..@lines.size {
    if @is_open(thread) { open.push(thread) }
  }

  open
}
