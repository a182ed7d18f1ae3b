// Read aloud, with a browser that has a voice. The real one can't be tried without a speaker.
import random
import test_tabs { BrowserTab, css, open_tab, wait }
import ../cast { Role }
import ../studio { light, start_reading }
import ./clips { Clip }
import ./loudspeaker { Loudspeaker }

with test_tabs

// A fake can't see the page's clock, so a prompt voice reads until the page has looked four times.
// A late one shows no sign of life, but has its line still to read until it's hushed.
type Reader { is_prompt: Bool, looks_left: Int = 0 }

Reader is Loudspeaker {
  fn wake(self) {}
  fn hush_crowd(self) {}
  fn set_muted(self, _is_muted: Bool) {}
  fn hush(edit self) { @looks_left = 0 }

  fn is_reading(edit self) -> Bool {
    if not @is_prompt or @looks_left == 0 { return false }
    @looks_left -= 1
    true
  }

  fn read_aloud(edit self, _role: Role, _words: Str) {
    expect @looks_left == 0
    @looks_left = 4
  }

  fn play(self, clip: Clip) {
    if clip is :speech(..) { expect @looks_left == 0 }
  }
}

test "a voice that starts too late doesn't talk over the actor's own"
    with Loudspeaker = Reader { is_prompt: false } {
  tab = start_reading()
  wait(1s)
  expect Loudspeaker.play.calls.count(call => call.args.clip is :speech(..)) == 1
  expect tab.attribute("Read aloud", "aria-pressed") == "false"
}

test "muting and unmuting as a line starts doesn't turn Read aloud off"
    with Loudspeaker = Reader { is_prompt: true } {
  tab = start_reading()
  tab.press("m")
  tab.press("m")
  wait(1s)
  expect tab.attribute("Read aloud", "aria-pressed") == "true" and tab.count(css(".toast")) == 0
}

// The Reader itself fails the test if two voices talk at once.
fn fidget(tab: BrowserTab, seed: u32) {
  var dice = random.new(seed)
  for _ in 0..120 {
    if tab.count(css(".credits")) == 1 { tab.click("Put on a new show") }
    match dice.below(11) {
      0 | 1 | 2 => tab.press("m")
      3 | 4 => tab.press("n")
      5 => tab.press("{1 + dice.below(5)}")
      6 => tab.click("Read aloud")
      7 => wait(100ms * dice.below(60))
      8 => tab.press("t")
      else => wait(50ms * dice.below(10))
    }
  }
}

test "a prompt voice has the stage to itself and is never denied, whatever the listener does"
    with Loudspeaker = Reader { is_prompt: true } {
  tab = start_reading()
  always(() => not tab.has_text(css(".studio"), "no voice"), () => fidget(tab, each(1, 2, 3)))
}

test "a voice stops reading a cover that's taken back, before the next is read"
    with Loudspeaker = Reader { is_prompt: true } {
  tab = start_reading()
  light(tab, "Laugh")
  tab.press("t")
  tab.click("Gasp")
  wait(3s)
  expect Loudspeaker.read_aloud.calls.map(call => call.args.words.first_bytes(12))
    == ["We’re out ", "Out of milk!", "That’s nin"]
}

test "a late voice never talks over another, whatever the listener does"
    with Loudspeaker = Reader { is_prompt: false } {
  fidget(start_reading(), each(1, 2, 3))
}
