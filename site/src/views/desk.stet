// The bar along the top, with the controls for the pace of the show.
import icons { Icon }
import ../sound/mixer
import ../broadcast

pub view Desk() {
  <header id="desk">
    <h1>
      <span class="tint-laugh">"Laugh, "</span>
      <span class="tint-gasp">"Gasp, "</span>
      <span class="tint-applaud">"Applaud"</span>
    </h1>
    if broadcast.is_on_air {
      <p class="on-air" class.held={broadcast.is_holding}>
        if broadcast.is_holding {
          "Holding"
        } else if broadcast.is_rerun {
          "Rerun"
        } else {
          "On air"
        }
      </p>
    }
    <div class="controls">
      if broadcast.is_on_air { <PaceControls/> }
      <SoundControls/>
    </div>
  </header>
}

// Take back is never `disabled`, since it has to say when it's too late, and since its last press
// would then take the keyboard's focus from it.
view PaceControls() {
  <button
    class="ghost small"
    aria-pressed={broadcast.is_holding}
    aria-keyshortcuts="h"
    on.click={broadcast.toggle_hold()}
  >
    <Icon name={icons.pause}/>
    "Hold"
  </button>
  <button class="ghost small" aria-keyshortcuts="n" on.click={broadcast.skip()}>
    <Icon name={icons.step_forward}/>
    "Next"
  </button>
  <button
    class="ghost small"
    aria-disabled={not broadcast.can_take_back}
    aria-keyshortcuts="t"
    on.click={broadcast.take_back()}
  >
    <Icon name={icons.undo_2}/>
    "Take back"
  </button>
  if broadcast.is_rerun {
    <button class="ghost small" on.click={broadcast.leave_rerun()}>"Leave the rerun"</button>
  }
}

view SoundControls() {
  <button class="ghost small" aria-pressed={mixer.reads_aloud} on.click={mixer.toggle_reading()}>
    <Icon name={icons.speech}/>
    "Read aloud"
  </button>
  <button
    class="ghost small"
    aria-pressed={mixer.is_muted}
    aria-keyshortcuts="m"
    on.click={mixer.toggle_mute()}
  >
    <Icon name={if mixer.is_muted { icons.volume_x } else { icons.volume_2 }}/>
    "Mute"
  </button>
}
