// Which line comes next, by rule 4.
part of show

pub type Obstacle = too_soon(Scene) | off_stage(Role) | no_time

pub fn Show.obstacle(self, beat: Beat) -> Obstacle? {
  claim (result is none)
    == (@cue().scene.number >= beat.earliest.number
      and @cue().on_stage.has(beat.speech.speaker)
      and @cue().on_stage.has(beat.speech.listener)
      and @ad_lib_count() < [5, 14, 26][@cue().scene.number - 1])

  // The reason that's given is a true one.
  claim match result {
    none => true
    :no_time => @ad_lib_count() >= @cue().scene.allowance
    :too_soon(scene) => scene == beat.earliest and @cue().scene.number < scene.number
    :off_stage(role) => (role == beat.speech.speaker or role == beat.speech.listener)
      and not @cue().on_stage.has(role)
  }

  obstacle_after(@cue(), @ad_lib_count(), beat)
}

// `cue` is the last scripted line that was said, and `ad_libs` is how many there have been.
fn obstacle_after(cue: Cue, ad_libs: Int, beat: Beat) -> Obstacle? {
  if ad_libs >= cue.scene.allowance { return :no_time }
  if cue.scene.number < beat.earliest.number { return :too_soon(beat.earliest) }
  if not cue.on_stage.has(beat.speech.speaker) { return :off_stage(beat.speech.speaker) }
  if not cue.on_stage.has(beat.speech.listener) { return :off_stage(beat.speech.listener) }
  none
}

pub fn Show.can_play(self, thread: Int) -> Bool {
  claim result == (@next_beat(thread) is some(next) and @obstacle(next) is none)

  @next_beat(thread) is some(beat) and @obstacle(beat) is none
}

// The thread that has waited longest, of those that can be played now.
pub fn Show.next_thread(self) -> Int? {
  claim (result is none) == every thread in 0..@lines.size { not @can_play(thread) }
  claim if result is some(chosen) {
    @can_play(chosen) and every older in 0..chosen { not @can_play(older) }
  }

  for thread in 0..@lines.size {
    if @can_play(thread) { return thread }
  }

  none
}

// Says the next line, or rolls the credits if there's nothing left that can be said.
pub fn Show.advance(edit self) {
  spec before = old self
  claim never panics

  // What has been said, and what it meant, stays as it was.
  claim @lines.size == before.lines.size + (if @is_over { 0 } else { 1 })
  claim every i in 0..before.lines.size { identical(@lines[i], before.lines[i]) }
  claim every line in before.lines { @sign_for(line.topic) == before.sign_for(line.topic) }
  claim if before.is_over { identical(self, before) }
  claim @is_over or @last_line().sign() is none

  // The credits roll just when the script is finished and no thread can be played.
  claim @is_over
    == (before.is_over or (before.next_thread() is none and before.place + 1 == before.script.size))

  // A thread that can be played comes before the script, and the oldest comes first. The ad-lib is
  // about that thread's topic, and is said in the scene that's on.
  claim if not before.is_over and before.next_thread() is some(thread) {
    @place == before.place
      and before.next_beat(thread) is some(beat)
      and @last_line() == Line {
        scene: before.cue().scene,
        topic: before.lines[thread].topic,
        speech: beat.speech,
        ad_lib_for: thread,
        is_reply: beat.is_reply,
      }
  }

  // Otherwise the script goes on, in the words that suit what its topic has come to mean.
  claim if before.next_thread() is none and before.place + 1 < before.script.size {
    @place == before.place + 1
      and @last_line().follows(@cue())
      and @last_line().speech == @cue().spoken(before.sign_for(@cue().topic))
  }

  if @is_over { return }
  if @next_thread() is some(thread) {
    beat = @next_beat(thread) else panic("a thread that can be played has a beat")
    topic = @lines[thread].topic
    @lines.push(Line {
      scene: @cue().scene,
      topic,
      speech: beat.speech,
      ad_lib_for: thread,
      is_reply: beat.is_reply,
    })
  } else if @script.get(@place + 1) is some(cue) {
    @lines.push(scripted(cue, @sign_for(cue.topic)))
    @place += 1
  } else {
    @is_over = true
  }
}

fn scripted(cue: Cue, earlier: Sign?) -> Line {
  Line { scene: cue.scene, direction: cue.direction, topic: cue.topic, speech: cue.spoken(earlier) }
}

// Whether this is the script's line for that cue, whichever wording it has.
spec fn Line.follows(self, cue: Cue) -> Bool {
  @ad_lib_for is none
    and not @is_reply
    and @scene == cue.scene
    and @direction == cue.direction
    and @topic == cue.topic
}

// Whether the thread's next line could have been played, when just these lines had been said.
spec fn could_play(script: [Cue], said: [Line], thread: Int) -> Bool {
  cue = script.get(said.count(line => line.ad_lib_for is none) - 1) else return false
  written = said.get(thread)?.beat(said.count(line => line.plays(thread))) else return false
  reply = reply_owed(said, thread)
  speech = reply else written.speech
  (reply is not none or cue.scene.number >= written.earliest.number)
    and cue.on_stage.has(speech.speaker)
    and cue.on_stage.has(speech.listener)
    and said.count(line => line.ad_lib_for is not none) < cue.scene.allowance
}
