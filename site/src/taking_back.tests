// Take back, worked from the page. Lines are counted from 1, ad-libs included.
import random
import test_tabs { BrowserTab, becomes_true, css, open_tab, wait }
import ./play/saturday
import ./recording
import ./show { Rules, Show }
import ./signs { Sign }
import ./sound/loudspeaker { Loudspeaker }
import ./studio {
  Silence, cards, cover, finish, go_to_line, light, light_at, milk, milk_link, old_show_on_air,
  on_air, only_gasp_free, owed, prices, shed, wait_for_pause, words,
}
import ./timing

with test_tabs, Loudspeaker = Silence {}

const clock = "That clock is five minutes slow."

fn notices(tab: BrowserTab) -> List<Text> {
  tab.texts(css(".toast")).map(text => Text(text.cut('.').0))
}

fn is_out_of_use(tab: BrowserTab) -> Bool { tab.attribute("Take back", "aria-disabled") == "true" }

fn expect_nothing_to_take_back(tab: BrowserTab) {
  (screen, address, hushes) = (tab.screen(), tab.address(), Loudspeaker.hush.calls.size)
  expect is_out_of_use(tab)
  tab.press("t")
  expect tab.screen() == screen and tab.address() == address
  expect Loudspeaker.hush.calls.size == hushes
}

fn too_late(sign: Str, speaker: Str) -> Text {
  "Too late to take back {sign} from {speaker}’s line. The actors have built on it."
}

// The notice is all that changes.
fn expect_too_late(tab: BrowserTab, sign: Str, speaker: Str) {
  shown = css("#desk, .floor, aside")
  (texts, address, hushes) = (tab.texts(shown), tab.address(), Loudspeaker.hush.calls.size)
  expect is_out_of_use(tab)
  tab.press("t")
  expect tab.is_visible(too_late(sign, speaker))
  expect tab.texts(shown) == texts and tab.address() == address
  expect Loudspeaker.hush.calls.size == hushes
}

test "a sign is taken back during its cover, and the line can have another" {
  tab = on_air()
  light(tab, "Laugh")
  expect tab.count(css(".actor-edith.talking .mark-laugh")) == 1
  expect cards(tab) == ["Edith’s milk routine"] and not is_out_of_use(tab)
  hushes = Loudspeaker.hush.calls.size
  tab.click("Take back")
  expect Loudspeaker.hush.calls.size == hushes + 1
  expect tab.count(css(".talking, .mark, .sign.lit")) == 0 and cover(tab) == ""
  expect cards(tab) == [] and owed(tab) == "0"
  expect notices(tab) == ["Laugh was taken back from Edith’s line"]
  expect words(tab) == milk and tab.count(css(".sign.ready")) == 5

  tab.click("Gasp")
  tab.click("Next")
  expect cards(tab) == ["The vanishing milk"]
  expect finish(tab) == 25 and tab.texts(css(".paper mark")) == ["Gasps"]
  expect not tab.is_visible("Take back")
}

test "once the play has moved on, the line counts as let pass and the speaker carries on" {
  tab = on_air()
  light(tab, "Gasp")
  go_to_line(tab, 2)
  wait(1s)
  expect tab.count(css(".actor-edith .mark-gasp")) == 1
  sounds = (Loudspeaker.hush.calls.size, Loudspeaker.play.calls.size)
  tab.press("t")
  expect cards(tab) == [] and tab.count(css(".mark")) == 0
  expect notices(tab) == ["Gasp was taken back from Edith’s line"]

  // Walter neither stops nor starts again.
  wait(timing.length(shed) - 1100ms)
  expect words(tab) == shed and tab.count(css(".actor-walter.talking")) == 1
  wait(200ms)
  expect tab.count(css(".talking")) == 0
  expect (Loudspeaker.hush.calls.size, Loudspeaker.play.calls.size) == sounds

  go_to_line(tab, 4)
  expect words(tab) == clock and finish(tab) == 23
  expect tab.texts(css(".review h2")) == ["Family has tea"]
  expect tab.texts(css(".stars")) == ["★☆☆☆☆"]
}

test "a key that's held down takes back one sign, and the show stays held" {
  tab = on_air()
  light(tab, "Gasp")
  light_at(tab, 2, "Boo")
  tab.click("Hold")
  key = each("t", "enter")
  tab.focus("Take back")
  tab.key_down(key)
  for _ in 0..3 { tab.key_repeat(key) }
  tab.key_up(key)
  expect cards(tab) == ["The vanishing milk"] and owed(tab) == "2"
  expect notices(tab) == ["Boo was taken back from Walter’s line"]

  tab.press(key)
  expect cards(tab) == [] and owed(tab) == "0" and tab.is_focused("Take back")
  expect_nothing_to_take_back(tab)
  wait(5m)
  expect words(tab) == shed and tab.is_visible("Holding. Light a sign, or press Next.")
}

test "a complication is taken back during the laughter, and its reply never comes" {
  tab = on_air()
  light(tab, "Gasp")
  go_to_line(tab, 4)
  tab.click("Laugh")
  tab.click("Next")
  expect tab.count(css(".audience.doing-laugh")) == 1
  expect tab.texts(css(".open .later")) == ["then Laugh"] and owed(tab) == "2"
  tab.click("Take back")
  expect tab.count(css(".audience.doing-laugh, .later")) == 0
  expect cards(tab) == ["The vanishing milk"] and owed(tab) == "1"
  expect prices(tab) == only_gasp_free
  wait(3s)
  expect words(tab) == clock and tab.address() == "/?so-far=2goooo"
}

test "a laugh at a payoff is taken back a line later, and the thread stays paid off" {
  tab = on_air()
  light(tab, "Gasp")
  light_at(tab, 13, "Laugh")
  go_to_line(tab, 14)
  expect tab.texts(css(".paid li")) == ["The vanishing milk then Laugh"]
  tab.click("Take back")
  expect notices(tab) == ["Laugh was taken back from Vera’s line"]
  expect tab.texts(css(".paid li")) == ["The vanishing milk"] and cards(tab) == []
  expect finish(tab) == 25 and tab.texts(css(".resolved li")) == ["The vanishing milk a clue"]
  expect tab.texts(css(".cast li")).has("Vera the aunt")
}

test "a sign that's standing by is cancelled, and no other" {
  tab = on_air()
  light(tab, "Gasp")
  go_to_line(tab, 2)
  tab.click("Sigh")
  tab.click("Take back")
  expect tab.count(css(".sign.standing-by")) == 0 and tab.count(css(".actor-walter.talking")) == 1
  expect notices(tab) == ["Sigh was taken back from Walter’s line"]
  wait_for_pause(tab)
  expect words(tab) == shed and tab.count(css(".sign.lit")) == 0
  expect cards(tab) == ["The vanishing milk"]
}

test "a sign is taken back after Carry on in an old show, and a reload doesn't bring it back" {
  tab = open_tab("/?so-far=gool")
  tab.click("Carry on")
  expect tab.count(css(".actor-june.talking")) == 1
  tab.click("Take back")
  expect cards(tab) == ["The vanishing milk"] and tab.address() == "/?so-far=gooo"
  tab.reload()
  tab.click("Carry on")
  expect words(tab).starts_with("I’ve found the milk bottles") and tab.count(css(".sign.lit")) == 0
  light(tab, "Laugh")
  expect cards(tab) == ["The vanishing milk", "June tries the halls"]
}

test "there's nothing to take back until a sign is pressed, even after warming up" {
  tab = open_tab("/")
  tab.click("Boo")
  tab.click("Go on air")
  expect_nothing_to_take_back(tab)
  tab.click("Next")
  expect_nothing_to_take_back(tab)
  tab.click("Boo")
  expect not is_out_of_use(tab)
  tab.press("t")
  expect_nothing_to_take_back(tab)
}

test "there's nothing to take back in a rerun, before or after its sign lights" {
  tab = open_tab(milk_link)
  tab.click("Watch the rerun")
  tab.click("Next")
  expect_nothing_to_take_back(tab)
  expect becomes_true(10s, () => tab.texts(css(".lit .lamp")) == ["Gasp"])
  expect_nothing_to_take_back(tab)
  expect finish(tab) == 25
}

test "a sign stays once its thread's first line has begun, but one that's standing by can go" {
  tab = on_air()
  light(tab, "Gasp")
  go_to_line(tab, 3)
  expect not is_out_of_use(tab)
  go_to_line(tab, 4)
  expect_too_late(tab, "Gasp", "Edith")
  tab.click("Boo")
  tab.click("Take back")
  expect tab.count(css(".sign.standing-by")) == 0 and cards(tab) == ["The vanishing milk"]
  expect notices(tab) == ["Boo was taken back from June’s line"]
  expect_too_late(tab, "Gasp", "Edith")
}

test "when it's too late, a key, a click or a tap says so, and the speaker carries on" {
  tab = open_tab("/?so-far=2olo")
  tab.click("Carry on")
  wait(1s)
  sounds = (Loudspeaker.hush.calls.size, Loudspeaker.play.calls.size)
  match each("key", "click", "tap") {
    "key" => tab.press("t")
    "click" => tab.click("Take back")
    else => tab.tap("Take back")
  }

  expect tab.is_visible(too_late("Laugh", "Walter")) and is_out_of_use(tab)
  expect cards(tab) == ["The shed that isn’t there"] and tab.address() == "/?so-far=2olo"

  // Edith neither stops nor starts again.
  wait(timing.length(words(tab)) - 1100ms)
  expect words(tab).contains("creosoting") and tab.count(css(".actor-edith.talking")) == 1
  wait(200ms)
  expect tab.count(css(".talking")) == 0
  expect (Loudspeaker.hush.calls.size, Loudspeaker.play.calls.size) == sounds
}

test "once the latest sign has gone, it can be too late for the one before" {
  tab = open_tab("/?so-far=2olos")
  tab.click("Carry on")
  tab.click("Hold")
  tab.press("t")
  expect notices(tab) == ["Sigh was taken back from June’s line"]
  expect_too_late(tab, "Laugh", "Walter")
  expect tab.address() == "/?so-far=2oloo"
  wait(4s)
  expect notices(tab) == []
}

test "there's no notice with no sign lit, or in a rerun whose sign has been built on" {
  tab = open_tab("/?so-far=2oo")
  tab.click("Carry on")
  expect_nothing_to_take_back(tab)
  tab.visit(milk_link)
  tab.click("Watch the rerun")
  while not words(tab).starts_with("I’ve found the milk bottles") { tab.click("Next") }
  expect_nothing_to_take_back(tab)
}

test "the line gets a full pause, whenever its sign is taken back" {
  tab = on_air()
  wait_for_pause(tab)
  wait(2s)
  tab.click("Gasp")

  // The crowd is reacting, then Edith is covering, and then the studio is settling.
  wait(each(1s, 3s, 8s))
  expect tab.texts(css(".lit .lamp")) == ["Gasp"]
  tab.press("t")
  wait(2700ms)
  expect words(tab) == milk and tab.count(css(".sign.ready, .fuse")) == 6
  wait(200ms)
  expect words(tab) == shed
}

test "an earlier line's sign doesn't lengthen this line's pause, or cut a scene's card short" {
  tab = on_air()
  light_at(tab, 6, "Boo")
  light_at(tab, 7, "Laugh")
  tab.click("Next")
  tab.press("t")
  expect tab.count(css(".scene-card")) == 1 and cards(tab) == ["The district nurse’s bicycle"]

  tab.click("Next")
  wait(timing.length(words(tab)) + 2s)
  tab.press("t")
  expect cards(tab) == [] and tab.count(css(".sign.ready")) == 5
  wait(900ms)
  expect words(tab).starts_with("I’d show you the shed")
}

// Presses T, which has to say what became of the latest sign, if there is one. Returns whether
// that went.
fn check_take_back(tab: BrowserTab, edit show: Show) -> Bool {
  lit = show.lines.filter_map(line => ((try line.sign()).label, line.speech.speaker.called))
  could = not is_out_of_use(tab)
  before = notices(tab)
  tab.press("t")
  expect show.take_back() == could
  match lit.last() {
    none => expect notices(tab) == before
    some((sign, name)) if could =>
      expect tab.is_visible("{sign} was taken back from {name}’s line.")
    some((sign, name)) => expect tab.is_visible(too_late(sign, name))
  }

  could
}

// The link is replayed from the signs that were kept, so its page never saw the others.
test "a show with many signs taken back ends just as its link does, with no trace of them" {
  set_time_limit(120s)
  (seed, rules) = each((1, Rules.building), (2, Rules.building), (3, Rules.separate))
  tab = if rules == :building { on_air() } else { old_show_on_air() }
  var dice = random.new(seed), show = Show(saturday.cues, rules), taken_back = 0
  tab.press("h")
  while not show.is_over {
    if tab.count(css(".scene-card")) == 1 { tab.click("Next") }
    match dice.below(5) {
      0 | 1 => {
        sign = Sign.all[dice.below(5)]
        wait(20s)
        tab.click(sign.label)
        _ = show.light(sign)
      }
      2 => {
        if check_take_back(tab, edit show) { taken_back += 1 }
      }
      else => {
        wait(20s)
        tab.press("n")
        show.advance()
      }
    }

    expect tab.address().ends_with("={recording.record(show)}")
  }

  wait(5s)
  expect taken_back >= 5 and tab.count(css(".paper .covered")) >= 3
  expect open_tab(tab.address(), browser: "friend").screen() == tab.screen()
}
