// The words that are being spoken.
import ../broadcast
import ../script { Scene }
import ../show { Line }
import ../signs { Sign }
import ../threads { OwnLine }
import ../timing

pub view Caption() {
  <div class="caption" aria-live="polite">
    match broadcast.phase {
      :titles | :credits => if broadcast.unfinished is some(show) {
        <Apology scene={show.last_line().scene}/>
      } else {
        <Invitation/>
      }
      :scene_card => <p class="hint">"Stand by…"</p>
      else => <Spoken key={broadcast.performance.lines.size} line={broadcast.line}/>
    }
  </div>
}

view Invitation() {
  <p class="invitation">
    if broadcast.is_link_damaged {
      "That link to a show is damaged, or was cut short. You can still put on your own."
    } else {
      "Nothing happens in this play. But you work the signs, and the actors believe the audience."
    }
  </p>
  <button class="primary" autofocus on.click={broadcast.start()}>"Go on air"</button>
}

view Apology(scene: Scene) {
  <p class="invitation">
    "We apologize for the break. The actors are waiting in scene {scene.number}."
  </p>
  <div class="choices">
    <button class="primary" autofocus on.click={broadcast.carry_on()}>"Carry on"</button>
    <button on.click={broadcast.start()}>"Start afresh"</button>
  </div>
}

// Once a thread's own line has a sign, this says what the sign did to the thread.
fn verb(line: Line, kind: OwnLine) -> Text {
  later = line.later else return kind.verb
  if later.reply is none { "Playing up" } else { "Complicating" }
}

fn upshot(line: Line, sign: Sign) -> Text {
  later = line.later else return "So that was {sign.meaning}"
  if later.reply is none { "That plays the thread up" } else { "That complicates the thread" }
}

view Spoken(line: Line) {
  live is_covering = broadcast.phase is :cover | :settling

  <p class="slug">
    <b class="speaker">{line.speech.speaker.called}</b>
    if not line.direction.is_empty() { <i class="direction">{line.direction}</i> }
    if broadcast.origin is some((kind, thread)) {
      <span class="origin tint-{thread.meaning.sign.name}">
        "{verb(line, kind)}: {thread.meaning.twist.title}"
      </span>
    }
  </p>
  <p class="words" class.earlier={@is_covering}>
    <Words text={line.speech.words} is_speaking={broadcast.phase == :line}/>
  </p>
  if line.sign() is some(sign) and line.cover() is some(cover) {
    if @is_covering {
      <p class="cover tint-{sign.name}">
        <Words text={cover} is_speaking={broadcast.phase == :cover}/>
      </p>
    } else {
      <p class="reaction tint-{sign.name}">"{sign.reaction}. {upshot(line, sign)}…"</p>
    }
  } else {
    <Prompt/>
  }
}

// There's always room for this, so that the words don't jump when it has something to say.
view Prompt() {
  <p class="prompt">
    if broadcast.standing_by is some(sign) {
      "{sign.label} will light after this line. Press it again to take it back."
    } else if broadcast.is_waiting_for_sign and broadcast.is_holding {
      "Holding. Light a sign, or press Next."
    } else if broadcast.is_waiting_for_sign
        and broadcast.performance.lines.all(line => line.meaning is none) {
      "Light a sign now, or let it pass."
    }
  </p>
}

// Each word fades in as it's said, so that a punch line isn't read early.
view Words(text: Str, is_speaking: Bool) {
  for i, word in timing.words(text) key i {
    <span class.unsaid={is_speaking} style.animation-delay="{word.start}s">"{word.text} "</span>
  }
}
