// The listener's choices about sound.
import ../cast { Role }
import ../signs { Sign }
import ../timing
import ./clips { Clip }
import ./loudspeaker { Loudspeaker }

pub var is_muted = false

pub fn wake() { Loudspeaker.wake() }

pub fn toggle_mute() {
  @is_muted = not @is_muted
  Loudspeaker.wake()
  Loudspeaker.set_muted(@is_muted)
}

pub fn play(clip: Clip) {
  if not @is_muted { Loudspeaker.play(clip) }
}

// It's a different crowd each time, so that no two laughs are alike.
pub fn react(sign: Sign) {
  play(:reaction(sign, Random.below(1_000_000)))
  if sign == :gasp { play(:music(:suspense)) }
}

// Waits until the actor has finished.
pub fn speak(role: Role, words: Text, after: Sign?) {
  play(:speech(role, words, after))
  await sleep(timing.length(words))
}

pub fn hush() { Loudspeaker.hush() }
