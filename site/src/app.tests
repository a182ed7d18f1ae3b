// The controls, the keys and the pace of a show.
import test_tabs { becomes_true, css, open_tab, wait }
import ./studio {
  Silence, cards, cover, light, milk, milk_link, old_milk_link, on_air, shed, skip_to,
  wait_for_pause, words,
}
import ./timing

with test_tabs, Loudspeaker = Silence {}

test "nothing happens until the show goes on air, and then it runs by itself" {
  tab = open_tab("/")
  tab.press("2")
  expect tab.count(css(".audience.doing-gasp")) == 1
  wait(1m)
  expect words(tab) == "" and tab.count(css(".sign.lit, .sign.standing-by")) == 0
  tab.click("Go on air")
  wait(3s)
  expect words(tab) == milk and tab.texts(css(".speaker")) == ["Edith"]
  wait(4s)
  expect words(tab) == shed and tab.texts(css(".speaker")) == ["Walter"]
}

test "a gasp after the milk makes it a clue" {
  tab = on_air()
  wait_for_pause(tab)
  expect tab.is_visible("Light a sign now, or let it pass.")
  tab.click("Gasp")
  expect tab.is_visible("Gasps. So that was a clue…") and tab.texts(css(".lit .lamp")) == ["Gasp"]
  wait(3s)
  expect cover(tab)
    == "That’s nine pints since Thursday, Walter. And nobody in this house takes milk."
  expect becomes_true(10s, () => words(tab) == shed)
  expect tab.count(css(".sign.lit")) == 0
}

test "a second sign changes nothing, for that line or the next" {
  tab = on_air()
  wait_for_pause(tab)
  tab.press("2")
  tab.press("1")
  wait(3s)
  tab.press("5")
  expect tab.texts(css(".lit .lamp")) == ["Gasp"] and cover(tab).starts_with("That’s nine pints")
  wait_for_pause(tab)
  expect words(tab) == shed and tab.count(css(".sign.lit, .sign.standing-by")) == 0
}

test "the signs are out of use from the crowd's reaction until the next line" {
  tab = on_air()
  tab.press("h")
  wait_for_pause(tab)
  tab.press("2")

  // The crowd is reacting, then Edith is covering, and then the show is held.
  wait(each(1s, 3s, 1m))
  expect tab.attribute("Boo", "aria-disabled") == "true"
  tab.press("5")
  expect tab.texts(css(".lit .lamp, .standing-by .lamp")) == ["Gasp"]
  skip_to(tab, shed)
  wait_for_pause(tab)
  expect tab.texts(css(".open .kind")) == ["a clue"]
    and tab.attribute("Boo", "aria-disabled") == "false"
}

test "there are 2.8 seconds to light a sign, and one that's too late goes to the next line" {
  (delay, title) = each((2700ms, "The vanishing milk"), (2900ms, "What’s in the shed?"))
  tab = on_air()
  wait(timing.length(milk) + delay)
  tab.press("2")
  wait(10s)
  expect cards(tab) == [title]
}

test "a sign that's pressed during a line waits, and can be changed or taken back" {
  tab = on_air()
  tab.click("Boo")
  tab.click("Sigh")
  expect tab.texts(css(".standing-by .lamp")) == ["Sigh"] and tab.count(css(".sign.lit")) == 0
  expect tab.is_visible("Sigh will light after this line. Press it again to take it back.")
  wait(2s)
  expect tab.texts(css(".lit .lamp")) == ["Sigh"]

  skip_to(tab, shed)
  tab.click("Boo")
  tab.click("Boo")
  wait_for_pause(tab)
  expect words(tab) == shed and tab.count(css(".sign.lit, .sign.standing-by")) == 0
}

test "a sign's key can be held down, and doesn't take its own sign back" {
  tab = on_air()
  tab.key_down("2")
  tab.key_repeat("2")
  tab.key_up("2")
  wait(2s)
  expect tab.texts(css(".lit .lamp")) == ["Gasp"]
}

test "a laugh turns the proposal into a joke, and the last scene knows it" {
  tab = on_air()
  skip_to(tab, "June, will you marry me?")
  light(tab, "Laugh")
  expect cover(tab).ends_with("That’s how good a joke it is.")
  skip_to(tab, "Desmond’s told the funniest joke, Mother.")
}

test "a hold waits after each line for as long as you like" {
  tab = on_air()
  tab.press("h")
  wait(5m)
  expect words(tab) == milk and tab.is_visible("Holding")
  expect tab.is_visible("Holding. Light a sign, or press Next.")
  tab.click("Applaud")
  wait(5m)
  expect cover(tab).starts_with("Yes! They said one family")
  tab.press("n")
  wait(5m)
  expect words(tab) == shed
  tab.click("Hold")
  wait(3s)
  expect words(tab) == "There’s a letter. It’s from Canada." and tab.is_visible("On air")
}

test "the show holds when its tab is hidden" {
  tab = on_air()
  tab.hide()
  wait(5m)
  tab.show()
  expect words(tab) == milk and tab.is_visible("Holding")
}

test "a sign can't be lit for a line that's still behind a scene's card" {
  tab = open_tab("/")
  tab.click("Go on air")
  tab.press("1")
  wait_for_pause(tab)
  expect words(tab) == milk and tab.count(css(".sign.lit")) == 0
}

test "no run of clicks and keys breaks the page" {
  set_time_limit(120s)
  open_tab(each("/", old_milk_link)).run_random_steps(60)
}

test "at the credits, the only key that does anything is M" {
  tab = open_tab(milk_link)
  screen = tab.screen()
  for key in ["1", "h", "n", "t"] {
    tab.press(key)
    expect tab.screen() == screen and tab.address() == milk_link
  }

  expect tab.attribute("Mute", "aria-pressed") == "false"
  tab.press("m")
  expect tab.attribute("Mute", "aria-pressed") == "true"
}

test "holding N down winds the show on" {
  tab = on_air()
  tab.key_down("n")
  tab.key_repeat("n")
  expect words(tab) == "There’s a letter. It’s from Canada."
}

test "a key other than N that's held down does just what one press does, whenever it's pressed" {
  set_time_limit(120s)
  (target, key) = each(
    ("Next", "1"),
    ("Next", "5"),
    ("Next", "h"),
    ("Next", "m"),
    ("Sigh", "enter"),
    ("Hold", "enter"),
    ("Read aloud", "enter"),
  )

  // These fall in the first line, its pause, and the second line.
  delay = each(0s, 2s, 5s)
  (held, pressed) = (on_air(), on_air())
  wait(delay)
  pressed.press_in(target, key)
  held.focus(target)
  held.key_down(key)
  for _ in 0..12 {
    held.key_repeat(key)
    expect held.screen() == pressed.screen()
    wait(1s)
  }
}
