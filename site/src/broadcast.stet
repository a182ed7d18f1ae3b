// The live broadcast: the show, and how far the studio has got with its last line.
import router
import tab
import widgets/toasts
import ./play/saturday
import ./recording
import ./show { Line, Show }
import ./signs { Sign }
import ./sound/mixer
import ./threads

const card_time = 2200ms
const sign_time = 2800ms
const reaction_time = 2200ms
const settling_time = 1400ms

// A line is followed by a pause for a sign. If one is lit, the crowd reacts, the actor covers, and
// the studio settles.
pub type Phase = titles | scene_card | line | pause | reaction | cover | settling | credits

// A link to a finished show opens at that show's credits.
fn linked_show() -> Show? { recording.replay(try router.query("signs")) }

// This is how the page opens, when it's loaded and after Back or Forward.
fn opening_show() -> Show { linked_show() else Show(saturday.cues) }

fn opening_phase(show: Show) -> Phase {
  if show.is_over { :credits } else { :titles }
}

pub var performance = opening_show()
pub var phase = opening_phase(@performance)

// A show that was left before its credits waits at the titles, since sound needs a click.
pub live unfinished: Show? = recording.resume(router.query("so-far") else "")

pub live is_link_damaged = (router.query("signs") else router.query("so-far")) is not none
  and linked_show() is none
  and @unfinished is none

// During a rerun, this is the finished show whose signs are being followed.
var original: Show? = none
pub live is_rerun = @original is not none

// A sign that the viewer presses during a line stands by until the actor has finished.
pub var standing_by: Sign? = none
pub var is_holding = false

// Before the show, a sign can be tried out on the crowd.
var warming_up: Sign? = none

// A rerun says what its original said, and every line that's finished meant the same.
tested claim if @original is some(original) {
  finished = @performance.lines.size - 1
  @performance.rules == original.rules
    and @performance.lines[..finished] == original.lines[..finished]
}

// The credits are up just when the show is over, and the actors only react to a line with a sign.
tested claim (@phase == :credits) == @performance.is_over

tested claim if @phase != :credits {
  (@phase is :reaction | :cover | :settling) == (@performance.last_line().sign() is not none)
}

// A sign only stands by during a line of the viewer's own show.
tested claim if @standing_by is not none { @phase == :line and not @is_rerun }

// The address always has the signs of the show so far, or of the one that's being rerun.
tested claim if @phase != :titles {
  router.url.contains("={recording.record(@original else @performance)}")
}

pub live line = @performance.last_line()
pub live origin = threads.origin(@performance, @performance.lines.size - 1)

// A show or a rerun is on air from its first scene's card until its credits.
pub live is_on_air = @phase is not (:titles | :credits)

// While a scene's card is up, `line` is that scene's first, and nobody has heard it yet.
pub live is_line_on_air = @is_on_air and @phase != :scene_card

// The viewer only works the signs in a show of their own, since a rerun lights its original's.
live is_own_show_on_air = @is_on_air and not @is_rerun

// They can press one during a line or in the pause after it, until that line has a sign.
pub live takes_sign = @is_own_show_on_air and @phase is :line | :pause
pub live is_waiting_for_sign = @takes_sign and @phase == :pause

pub live can_take_back =
  @is_own_show_on_air and (@standing_by is not none or @performance.line_to_take_back() is not none)

// The sign that will light when the actor finishes. In a rerun, it's the one that the line had.
pub live coming_sign: Sign? = if @phase == :line and @original is some(original) {
  original.lines[@performance.lines.size - 1].sign()
} else {
  @standing_by
}

pub live lit: Sign? = if @is_on_air { @line.sign() } else { @warming_up }
pub live reaction: Sign? = if @phase is :titles | :reaction { @lit } else { none }

// Each show has its own place in the tab's history, so Back returns to the one before.
pub fn start() {
  @original = none
  go_on_air(Show(saturday.cues))
  router.push(address())
  begin_scene()
}

pub fn carry_on() {
  go_on_air(@unfinished else return)
  @phase = if @line.sign() is none { :line } else { :cover }
}

pub fn start_rerun() {
  @original = @performance
  go_on_air(Show(saturday.cues, @performance.rules))
  begin_scene()
}

pub fn leave_rerun() {
  @performance = @original.take() else return
  @phase = :credits
  mixer.hush()
}

fn go_on_air(take show: Show) {
  mixer.wake()
  mixer.hush()
  @performance = show
  @standing_by = none
  @is_holding = false

  // On a phone, the button that was pressed may be well down the page.
  Window.scroll_to("desk")
}

pub fn press(sign: Sign) {
  if @phase == :titles { warm_up(sign) }
  if not @takes_sign { return }
  if @phase == :pause {
    light(sign)
  } else {
    @standing_by = if @standing_by == sign { none } else { sign }
  }
}

action warm_up(sign: Sign) {
  restart if running

  @warming_up = sign
  mixer.wake()
  mixer.react(sign)
  await sleep(reaction_time)
  @warming_up = none
}

// Cancels a sign that's standing by, or else takes back the latest that was lit.
pub fn take_back() {
  if not @is_own_show_on_air { return }
  if @standing_by.take() is some(sign) { return announce_taken_back(sign, @line) }

  at = @performance.line_with_latest_sign() else return
  latest = copy @performance.lines[at]
  sign = latest.sign() else panic("that line has a sign")
  if not @can_take_back { return announce_too_late(sign, latest) }
  _ = @performance.take_back()
  keep_address()
  announce_taken_back(sign, latest)

  // If the play has moved on, whoever is speaking carries on.
  if at < @performance.lines.size - 1 { return }
  mixer.hush()
  mixer.hush_crowd()
  @phase = :pause
}

fn announce_taken_back(sign: Sign, line: Line) {
  announce("{sign.label} was taken back from {line.speech.speaker.called}’s line.")
}

fn announce_too_late(sign: Sign, line: Line) {
  name = line.speech.speaker.called
  announce("Too late to take back {sign.label} from {name}’s line. The actors have built on it.")
}

fn announce(notice: Str) { toasts.show(notice, duration: 3s) }

pub fn toggle_hold() { @is_holding = not @is_holding }

// Skips whatever is playing, but never a sign that's coming or the actor's cover for it.
pub fn skip() {
  mixer.hush()
  match @phase {
    :titles | :credits => return
    :line if @coming_sign is none => next_line()
    :cover => next_line()
    else => move_on()
  }
}

fn light(sign: Sign) {
  @standing_by = none
  if not @performance.light(sign) { return }
  keep_address()
  @phase = :reaction
  mixer.react(sign)
}

fn move_on() {
  match @phase {
    :titles | :credits => return
    :scene_card => @phase = :line
    :line => if @coming_sign is some(sign) { light(sign) } else { begin_pause() }
    :reaction => @phase = :cover
    :cover => @phase = :settling
    :pause | :settling => next_line()
  }
}

fn next_line() {
  scene = copy @line.scene
  @performance.advance()
  keep_address()
  if @performance.is_over {
    roll_credits()
  } else if @line.scene != scene {
    begin_scene()
  } else {
    @phase = :line
  }
}

fn begin_scene() {
  @phase = :scene_card
  mixer.play(:music(:opening(@line.scene)))
}

fn begin_pause() {
  @phase = :pause
  if @origin is some((:payoff, _)) { mixer.play(:music(:payoff)) }
}

fn roll_credits() {
  @original = none
  @phase = :credits
  mixer.play(:music(:closing))
}

fn address() -> Href {
  code = recording.record(@performance)
  if @performance.is_over { "?signs={code}" } else { "?so-far={code}" }
}

// The address is the only copy of a show that outlasts the page. A rerun leaves it alone.
fn keep_address() {
  if not @is_rerun { router.replace(address()) }
}

task follow_history {
  restart on router.url, router.arrival

  if router.arrival != :back_forward { return }
  mixer.hush()
  @original = none
  @standing_by = none
  @performance = opening_show()
  @phase = opening_phase(@performance)
}

// A hold lets an actor or the crowd finish, and stops the show at the next silence.
live is_held = @is_holding and @phase is :pause | :settling

task keep_time {
  run while @is_on_air and not @is_held
  restart on @phase, @performance.lines.size

  match @phase {
    :titles | :credits => return
    :scene_card => await sleep(card_time)
    :line => await speak(@line.speech.words)
    :pause => await sleep(if @takes_sign { sign_time } else { settling_time })
    :reaction => await sleep(reaction_time)
    :cover => await speak(@line.cover() else panic("only a lit line is covered"))
    :settling => await sleep(settling_time)
  }

  move_on()
}

fn speak(words: Text) { await mixer.speak(@line.speech.speaker, words, @line.sign()) }

// Nobody should come back from another tab to find that the play went on without them.
task hold_when_hidden {
  run while @is_on_air and not tab.visible

  @is_holding = true
}
