// The listener's choices about sound.
import widgets/toasts
import ../cast { Role }
import ../signs { Sign }
import ../timing
import ./clips { Clip }
import ./loudspeaker { Loudspeaker }

const start_up_time = 400ms

pub var is_muted = false

// The page's own voices have no real words, so a listener can ask for the browser's instead.
pub var reads_aloud = false

// Muting cuts off the line that's being read, and unmuting doesn't bring it back.
var is_cut_off = false

pub fn wake() { Loudspeaker.wake() }

pub fn toggle_mute() {
  @is_muted = not @is_muted
  Loudspeaker.wake()
  Loudspeaker.set_muted(@is_muted)
  if @is_muted {
    Loudspeaker.hush()
    @is_cut_off = true
  }
}

pub fn toggle_reading() { @reads_aloud = not @reads_aloud }

pub fn play(clip: Clip) {
  if not @is_muted { Loudspeaker.play(clip) }
}

// It's a different crowd each time, so that no two laughs are alike.
pub fn react(sign: Sign) {
  play(:reaction(sign, Random.below(1_000_000)))
  if sign == :gasp { play(:music(:suspense)) }
}

// Waits until the actor has finished.
pub fn speak(role: Role, words: Text, after: Sign?) {
  if @reads_aloud and not @is_muted and await read_aloud(role, words) { return }
  play(:speech(role, words, after))
  await sleep(timing.length(words))
}

// Returns false if the browser has no voice to read with.
fn read_aloud(role: Role, words: Text) -> Bool {
  @is_cut_off = false
  Loudspeaker.read_aloud(role, words)
  await sleep(start_up_time)
  if not Loudspeaker.is_reading() and not @is_cut_off {
    // The browser still has the line, and might yet read it over the actor.
    Loudspeaker.hush()
    @reads_aloud = false
    toasts.show("This browser has no voice to read with, so the actors will use their own.")
    return false
  }

  // Some browsers never report the end of a line, and the show must go on.
  deadline = Clock.monotonic() + timing.length(words) * 2
  await sleep(timing.length(words) - start_up_time)
  while Loudspeaker.is_reading() and Clock.monotonic() < deadline { await sleep(100ms) }
  if Loudspeaker.is_reading() { Loudspeaker.hush() }
  true
}

pub fn hush() { Loudspeaker.hush() }

pub fn hush_crowd() { Loudspeaker.hush_crowd() }
