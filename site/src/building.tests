// Signs on a thread's own lines, worked from the page. Lines are counted from 1, ad-libs included.
import test_tabs { BrowserTab, css }
import ./sound/loudspeaker { Loudspeaker }
import ./studio { Silence, cover, light, on_air, perform, skip_to, words }

with test_tabs, Loudspeaker = Silence {}

// The address has a letter for each line so far, after the mark for the new rules.
fn line_number(tab: BrowserTab) -> Int { tab.address().size - "/?so-far=2".size }

fn go_to_line(tab: BrowserTab, number: Int) {
  while line_number(tab) < number or tab.count(css(".scene-card")) == 1 { tab.press("n") }
  expect line_number(tab) == number
}

fn light_at(tab: BrowserTab, number: Int, sign: Str) {
  go_to_line(tab, number)
  light(tab, sign)
}

fn origin(tab: BrowserTab) -> Text { tab.texts(css(".origin")).join("") }

fn owed(tab: BrowserTab) -> Text { tab.texts(css(".budget dd"))[0] }

fn cards(tab: BrowserTab) -> List<Text> { tab.texts(css(".open .title")) }

// Lets the rest of the show go by, and returns how many lines it had.
fn finish(tab: BrowserTab) -> Int {
  perform(tab, "")
  tab.count(css(".paper .speech"))
}

test "a laugh at a payoff is free, and gets an answer that was written for it" {
  tab = on_air()
  light(tab, "Gasp")
  go_to_line(tab, 13)
  expect words(tab).starts_with("Very well, the milk was me.")
  tab.click("Laugh")
  tab.click("Next")
  expect tab.is_visible("Laughter. That plays the thread up…") and cards(tab) == []
  tab.click("Next")
  expect cover(tab).starts_with("He was a very small calf")
    and tab.texts(css(".speaker")) == ["Vera"]
  expect origin(tab) == "Playing up: The vanishing milk" and cards(tab) == [] and owed(tab) == "0"
  expect tab.count(css(".actor-vera .mark-laugh")) == 1
  expect finish(tab) == 25
  expect tab.texts(css(".resolved li")) == ["The vanishing milk a clue"]
  expect tab.count(css(".unresolved li")) == 0
}

test "the sign that opened a thread is free on its turn, and gives nothing away" {
  tab = on_air()
  light(tab, "Gasp")
  go_to_line(tab, 4)
  expect owed(tab) == "1"
  light(tab, "Gasp")
  expect cover(tab).contains("the milk bottles") and not cover(tab).contains("calf")
  expect owed(tab) == "1" and cards(tab) == ["The vanishing milk"]
  expect finish(tab) == 25
}

test "a sign on a callback that recalls no thread still opens one, whose payoff is its own" {
  tab = on_air()
  light_at(tab, 9, "Laugh")
  expect words(tab) == "I’d show you the shed, but it’s in rather a state."
  expect cards(tab) == ["Walter tries the halls"]
  light_at(tab, 20, "Boo")
  expect words(tab).starts_with("The Palladium rang.")
    and cover(tab).contains("the seal and the juggler")
  expect cards(tab) == [] and owed(tab) == "0"
  expect finish(tab) == 24
  expect tab.texts(css(".resolved b")) == ["Walter tries the halls"]
    and tab.count(css(".unresolved li")) == 0
}
