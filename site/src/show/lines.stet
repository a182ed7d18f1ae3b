// A line that has been said, its sign, and the written lines that its thread is owed.
part of show

// What a sign made of the line that opened a thread.
pub data Meaning { sign: Sign, twist: Twist, is_stock: Bool }

// A sign on one of a thread's own lines, with the cover that the line's speaker gives it. If it
// complicates the thread, the line's listener owes a reply.
pub data LaterSign { sign: Sign, thread: Int, cover: Text, reply: Speech? = none }

// Giving a line a meaning opens a thread, which is known by that line's position. An ad-lib has its
// thread in `ad_lib_for`, and a line of the script has none there. A line that gets a sign has a
// `meaning` or a `later`, never both.
pub data Line {
  scene: Scene,
  direction: Text = "",
  topic: Text,
  speech: Speech,
  ad_lib_for: Int? = none,
  is_reply: Bool = false,
  meaning: Meaning? = none,
  later: LaterSign? = none,
}

// A line that the actors owe to a thread, and the first scene in which they may say it.
pub data Beat { speech: Speech, earliest: Scene, is_reply: Bool = false }

// The written lines that the actors owe to this line's thread, in order.
spec fn Line.owed(self) -> [Speech] {
  twist = @meaning?.twist else return []
  if twist.turn is some(turn) { [turn, twist.payoff] } else { [twist.payoff] }
}

// The written beat that follows `played` others in this line's thread. A payoff waits a scene.
fn Line.beat(self, played: Size) -> Beat? {
  // A thread's lines are its own twist's: any turn, then the payoff, and then no more.
  claim result?.speech == @owed().get(played) and result?.is_reply != true

  // A turn can come at once, but a payoff waits for the scene after its sign, if there is one.
  claim if result is some(beat) {
    is_payoff = played == @owed().size - 1
    beat.earliest.number == if is_payoff { min(@scene.number + 1, 3) } else { @scene.number }
  }

  meaning = try @meaning
  if played >= @beat_count() { return none }
  if played == 0 and meaning.twist.turn is some(turn) {
    return Beat { speech: turn, earliest: @scene }
  }

  Beat { speech: meaning.twist.payoff, earliest: next_scene(@scene) }
}

pub fn Line.beat_count(self) -> Int {
  claim result == @owed().size

  meaning = @meaning else return 0
  if meaning.twist.turn is none { 1 } else { 2 }
}

pub fn Line.sign(self) -> Sign? { @meaning?.sign else @later?.sign }

// The same line, with no sign.
spec fn Line.let_pass(self) -> Line { Line { ..self, meaning: none, later: none } }

// What the speaker carries straight on with, if the line gets a sign.
pub fn Line.cover(self) -> Text? {
  claim (result is none) == (@sign() is none)

  @meaning?.twist.cover else @later?.cover
}

// Whether this is the thread's turn or its payoff.
pub fn Line.plays(self, thread: Int) -> Bool { @ad_lib_for == thread and not @is_reply }

pub fn Line.replies_in(self, thread: Int) -> Bool { @ad_lib_for == thread and @is_reply }

pub fn Line.complicates(self, thread: Int) -> Bool {
  @later is some(later) and later.thread == thread and later.reply is not none
}
