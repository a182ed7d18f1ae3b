// The story editor's board, with a card for each thread.
import icons { Icon }
import widgets/shortcuts { KeyCaps }
import ../broadcast
import ../threads { Status, Thread }
import ./later_signs { LaterSigns }

pub view Board() {
  <aside aria-label="Story board">
    if broadcast.is_on_air { <Threads/> } else { <Instructions/> }
  </aside>
}

view Instructions() {
  <h2>"How to work the signs"</h2>
  <ol class="steps">
    <li><b>"Light one after a line."</b> " The crowd obeys, and the actor has to justify it."</li>
    <li>
      <b>"A new remark opens a thread."</b>
      " The actors come back to the oldest one that they can play, with whoever is on stage."
    </li>
    <li>
      <b>"Build on it."</b>
      " A sign on a thread’s own lines plays it up, for free. But the first different sign while it’s still open complicates it, and costs a line for the reply."
    </li>
    <li>
      <b>"Mind the clock."</b>
      " They have only so many lines to spare, and the credits list whatever is left hanging."
    </li>
    <li>
      <b>"Wrong sign?"</b>
      " Take back removes the latest one, until a later line depends on it."
    </li>
  </ol>
  if broadcast.unfinished?.rules == :separate {
    <p class="aside">
      "The show that’s waiting has the old rules, where every sign opens a thread."
    </p>
  }
  <p class="aside">
    "Press a sign now to warm the crowd up. Then try a gasp at the very first line."
  </p>
  <p class="aside wide-only">
    <KeyCaps keys="1"/> " to " <KeyCaps keys="5"/> " light the signs, "
    <KeyCaps keys="h"/> " holds after each line, " <KeyCaps keys="n"/> " skips ahead, and "
    <KeyCaps keys="t"/> " takes a sign back."
  </p>
}

view Threads() {
  live is_scene_card_up = broadcast.phase == :scene_card
  live open = threads.statuses(broadcast.performance, broadcast.coming_sign, @is_scene_card_up)
  live paid = threads.paid_off(broadcast.performance)

  <Budget/>
  <h2>"Open threads, oldest first"</h2>
  if @open.is_empty() {
    <p class="aside">
      if @paid.is_empty() { "None yet. It’s a very dull play." } else { "All tied up, for now." }
    </p>
  }
  <ol class="open">
    for (thread, status) in @open key thread.line {
      <OpenThread thread={thread} status={status}/>
    }
  </ol>
  if not @paid.is_empty() {
    <h2>"Paid off"</h2>
    <ul class="paid">
      for thread in @paid {
        <li class="tint-{thread.meaning.sign.name}">
          <Icon name={icons.check}/>
          <div>
            <span class="name">{thread.meaning.twist.title}</span> " "
            <LaterSigns thread={thread.line}/>
          </div>
        </li>
      }
    </ul>
  }
}

view Budget() {
  live owed = threads.lines_owed(broadcast.performance)
  live spare = threads.lines_to_spare(broadcast.performance)

  <dl class="budget" class.overdrawn={@owed > @spare}>
    <div><dt>"Lines owed"</dt><dd>{@owed}</dd></div>
    <div><dt>"Lines to spare"</dt><dd>{@spare}</dd></div>
  </dl>
  if @owed > @spare {
    <p class="overrun">"They can’t pay it all off now."</p>
  } else if broadcast.performance.rules == :separate {
    <p class="cost">"Each sign costs them a line or two."</p>
  } else {
    <p class="cost">"Opening a thread costs them a line or two."</p>
  }
}

fn describe(status: Status) -> Text {
  match status {
    :up_next => "Up next"
    :behind_scene_card => "Ready, once the scene opens"
    :behind_older_thread => "Ready, behind an older thread"
    :blocked(:too_soon(scene)) => "Waiting for scene {scene.number}"
    :blocked(:off_stage(role)) => "Waiting for {role.called}"
    :blocked(:no_time) => "No time left in this scene"
    :out_of_time => "Out of time"
  }
}

view OpenThread(thread: Thread, status: Status) {
  // The title would give the cover away, so it waits until the crowd has finished.
  live is_brand_new =
    broadcast.phase == :reaction and thread.line == broadcast.performance.lines.size - 1

  <li class="tint-{thread.meaning.sign.name}" class.next={status == :up_next}>
    <b class="title">
      if @is_brand_new {
        "{broadcast.line.speech.speaker.called} is thinking…"
      } else {
        {thread.meaning.twist.title}
      }
    </b>
    <span class="kind">{thread.meaning.sign.meaning}</span>
    <span class="waiting">{describe(status)}</span>
    <LaterSigns thread={thread.line}/>
  </li>
}
