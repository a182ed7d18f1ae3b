// Steps and values that the page tests share.
import test_tabs { BrowserTab, becomes_true, css, open_tab }
import ./cast { Role }
import ./sound/clips { Clip }
import ./sound/loudspeaker { Loudspeaker }

// The first two lines of the play.
pub const milk = "We’re out of milk again."
pub const shed = "I shall be in the shed for most of the morning."

// A finished show with a gasp at the milk and then 24 lines with no sign, under each set of rules.
const milk_signs = "g" + "o".repeat(24)
pub const milk_link = "/?signs=2{milk_signs}"
pub const old_milk_link = "/?signs={milk_signs}"

// The five prices on the turn of a thread that a gasp opened, and on a line where none costs.
pub const only_gasp_free: List<Text> = [
  "costs a line", "free", "costs a line", "costs a line", "costs a line",
]

pub const all_free = List<Text>.filled(5, "free")

// With this in place of Web Audio, a test needs no real browser, and can see what was played.
pub data Silence { never_stops_reading: Bool = false }

pub Silence is Loudspeaker {
  fn wake(self) {}
  fn play(self, _clip: Clip) {}
  fn read_aloud(self, _role: Role, _words: Str) {}
  fn is_reading(self) -> Bool { @never_stops_reading }
  fn hush(self) {}
  fn hush_crowd(self) {}
  fn set_muted(self, _is_muted: Bool) {}
}

// Opens the page and goes as far as the start of the first line.
pub fn on_air() -> BrowserTab {
  tab = open_tab("/")
  tab.click("Go on air")
  tab.click("Next")
  tab
}

// The same, in a show that keeps the rules from before a sign could build on a thread.
pub fn old_show_on_air() -> BrowserTab {
  tab = open_tab("/?so-far=o")
  tab.click("Carry on")
  tab
}

// The same as `on_air`, with Read aloud on.
pub fn start_reading() -> BrowserTab {
  tab = open_tab("/")
  tab.click("Read aloud")
  tab.click("Go on air")
  tab.click("Next")
  tab
}

pub fn words(tab: BrowserTab) -> Text { tab.texts(css(".words")).join("") }

pub fn cover(tab: BrowserTab) -> Text { tab.texts(css(".caption .cover")).join("") }

// The lines owed, and then the lines to spare.
pub fn budget(tab: BrowserTab) -> List<Text> { tab.texts(css(".budget dd")) }

pub fn owed(tab: BrowserTab) -> Text { budget(tab)[0] }

pub fn prices(tab: BrowserTab) -> List<Text> { tab.texts(css(".sign .price")) }

// What it says beneath each sign, after the number of its key.
pub fn legends(tab: BrowserTab) -> List<Text> {
  tab.texts(css(".sign .legend")).map(text => Text(text[1..].trim()))
}

// The titles of the open threads on the board.
pub fn cards(tab: BrowserTab) -> List<Text> { tab.texts(css(".open .title")) }

pub fn wait_for_pause(tab: BrowserTab) {
  expect becomes_true(20s, () => tab.count(css(".sign.ready")) == 5)
}

// Presses a sign during a line, and skips as far as the actor's cover.
pub fn light(tab: BrowserTab, sign: Str) {
  tab.click(sign)
  tab.click("Next")
  tab.click("Next")
}

pub fn skip_to(tab: BrowserTab, opening: Str) {
  for _ in 0..99 {
    if words(tab).starts_with(opening) { return }
    tab.click("Next")
  }

  panic("that line never came")
}

// A new show's address has a letter for each line so far, after the mark for the new rules.
fn line_number(tab: BrowserTab) -> Int { tab.address().size - "/?so-far=2".size }

pub fn go_to_line(tab: BrowserTab, number: Int) {
  while line_number(tab) < number or tab.count(css(".scene-card")) == 1 { tab.press("n") }
  expect line_number(tab) == number
}

pub fn light_at(tab: BrowserTab, number: Int, sign: Str) {
  go_to_line(tab, number)
  light(tab, sign)
}

// Plays a whole show by its keys. `letters` is written as in a link: each line has its sign's
// initial, or an o to let it pass. Any lines after that are let pass too.
pub fn perform(tab: BrowserTab, letters: Str) {
  var at = 0
  while tab.count(css(".credits")) == 0 {
    if tab.count(css(".scene-card")) == 0 {
      if at < letters.size and letters[at] != 'o' {
        sign = "lgasb".find(letters[at]) else panic("no sign has that letter")
        tab.press("{sign + 1}")
        tab.press("n")
        tab.press("n")
      }

      at += 1
    }

    tab.press("n")
  }
}

// Lets the rest of the show go by, and returns how many lines it had.
pub fn finish(tab: BrowserTab) -> Int {
  perform(tab, "")
  tab.count(css(".paper .speech"))
}

// Lights a sign on every line that brings up something new, from the first to the wireless. That's
// twelve threads of two lines and two of one, which is exactly what the slot has room for.
pub fn fill_the_slot(tab: BrowserTab, sign: Str) {
  while not words(tab).starts_with("I think I’ll put the wireless on") {
    if tab.count(css(".scene-card, .origin")) == 0 { light(tab, sign) }
    tab.click("Next")
  }

  light(tab, sign)
}
