// Read aloud, with a browser that has a voice. The real one can't be tried without a speaker.
import test_tabs { BrowserTab, css, open_tab, wait }
import ../cast { Role }
import ../timing
import ./clips { Clip }
import ./loudspeaker { Loudspeaker }

with test_tabs

// It gives no sign of life until `delay` after it's been given a line.
type Reader { delay: Duration, reading: (Moment, Moment)? = none }

Reader is Loudspeaker {
  fn wake(self) {}
  fn set_muted(self, _is_muted: Bool) {}
  fn hush(edit self) { @reading = none }

  fn is_reading(self) -> Bool {
    @reading is some((start, end)) and start <= Clock.now() < end
  }

  fn read_aloud(edit self, _role: Role, words: Str) {
    @expect_nothing_to_read()
    start = Clock.now() + @delay
    @reading = (start, start + timing.length(words))
  }

  fn play(self, clip: Clip) {
    if clip is :speech(..) { @expect_nothing_to_read() }
  }
}

fn Reader.expect_nothing_to_read(self) {
  if @reading is some((_, end)) and Clock.now() < end { panic("two voices are talking at once") }
}

fn start_reading() -> BrowserTab {
  tab = open_tab("/")
  tab.click("Read aloud")
  tab.click("Go on air")
  tab.click("Next")
  tab
}

test "a voice that starts too late doesn't talk over the actor's own"
    with Loudspeaker = Reader { delay: 600ms } {
  tab = start_reading()
  wait(1s)
  expect Loudspeaker.play.calls.count(call => call.args.clip is :speech(..)) == 1
  expect tab.attribute("Read aloud", "aria-pressed") == "false"
}

test "muting and unmuting as a line starts doesn't turn Read aloud off"
    with Loudspeaker = Reader { delay: 0s } {
  tab = start_reading()
  tab.press("m")
  tab.press("m")
  wait(1s)
  expect tab.attribute("Read aloud", "aria-pressed") == "true" and tab.count(css(".toast")) == 0
}
