// The live broadcast: the show, and how far the studio has got with its last line.
import tab
import ./play/saturday
import ./show { Show }
import ./signs { Sign }
import ./timing

const card_time = 2200ms
const sign_time = 2800ms
const reaction_time = 2200ms
const settling_time = 1400ms

// A line is followed by a pause for a sign. If one is lit, the crowd reacts, the actor covers, and
// the studio settles.
pub type Phase = titles | scene_card | line | pause | reaction | cover | settling | credits

pub var performance = Show(saturday.cues)
pub var phase = Phase.titles

// A sign that's pressed during a line waits for the actor to finish.
pub var armed: Sign? = none
pub var is_holding = false

pub live line = @performance.last_line()
pub live is_on_air = @phase is not (:titles | :credits)
pub live lit: Sign? = if @is_on_air { @line.sign() } else { none }
pub live takes_sign = @phase is :line | :pause

pub fn start() {
  @performance = Show(saturday.cues)
  @armed = none
  @is_holding = false
  @phase = :scene_card
}

pub fn press(sign: Sign) {
  match @phase {
    :line => @armed = if @armed == sign { none } else { sign }
    :pause => light(sign)
    else => return
  }
}

pub fn toggle_hold() { @is_holding = not @is_holding }

// Skips whatever is playing, but never a sign that's waiting or the actor's answer to it.
pub fn skip() {
  match @phase {
    :titles | :credits => return
    :line if @armed is none => next_line()
    :cover => next_line()
    else => move_on()
  }
}

fn light(sign: Sign) {
  @armed = none
  if @performance.light(sign) { @phase = :reaction }
}

fn move_on() {
  match @phase {
    :titles | :credits => return
    :scene_card => @phase = :line
    :line => if @armed is some(sign) { light(sign) } else { @phase = :pause }
    :reaction => @phase = :cover
    :cover => @phase = :settling
    :pause | :settling => next_line()
  }
}

fn next_line() {
  scene = copy @line.scene
  @performance.advance()
  @phase = if @performance.is_over {
    :credits
  } else if @line.scene != scene {
    :scene_card
  } else {
    :line
  }
}

// A hold lets an actor or the crowd finish, and stops the show at the next silence.
live is_held = @is_holding and @phase is :pause | :settling

task keep_time {
  run while @is_on_air and not @is_held
  restart on @phase, @performance.lines.size

  match @phase {
    :titles | :credits => return
    :scene_card => await sleep(card_time)
    :line => await sleep(timing.length(@line.speech.words))
    :pause => await sleep(sign_time)
    :reaction => await sleep(reaction_time)
    :cover => await sleep(timing.length(@line.meaning?.twist.cover else ""))
    :settling => await sleep(settling_time)
  }

  move_on()
}

// Nobody should come back from another tab to find that the play went on without them.
task hold_when_hidden {
  run while @is_on_air and not tab.visible

  @is_holding = true
}
