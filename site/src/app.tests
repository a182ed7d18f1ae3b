import test_tabs { BoundingBox, BrowserTab, becomes_true, css, open_blank_tab, open_tab, wait }
import ./studio {
  Silence, cards, cover, light, milk, milk_link, old_milk_link, on_air, only_gasp_free, prices,
  shed, skip_to, wait_for_pause, words,
}
import ./timing

with test_tabs, Loudspeaker = Silence {}

test "nothing happens until the show goes on air, and then it runs by itself" {
  tab = open_tab("/")
  tab.press("2")
  expect tab.count(css(".audience.doing-gasp")) == 1
  wait(1m)
  expect words(tab) == "" and tab.count(css(".sign.lit, .sign.standing-by")) == 0
  tab.click("Go on air")
  wait(3s)
  expect words(tab) == milk and tab.texts(css(".speaker")) == ["Edith"]
  wait(4s)
  expect words(tab) == shed and tab.texts(css(".speaker")) == ["Walter"]
}

test "a gasp after the milk makes it a clue" {
  tab = on_air()
  wait_for_pause(tab)
  expect tab.is_visible("Light a sign now, or let it pass.")
  tab.click("Gasp")
  expect tab.is_visible("Gasps. So that was a clue…") and tab.texts(css(".lit .lamp")) == ["Gasp"]
  wait(3s)
  expect cover(tab)
    == "That’s nine pints since Thursday, Walter. And nobody in this house takes milk."
  expect becomes_true(10s, () => words(tab) == shed)
  expect tab.count(css(".sign.lit")) == 0
}

test "a second sign changes nothing, for that line or the next" {
  tab = on_air()
  wait_for_pause(tab)
  tab.press("2")
  tab.press("1")
  wait(3s)
  tab.press("5")
  expect tab.texts(css(".lit .lamp")) == ["Gasp"] and cover(tab).starts_with("That’s nine pints")
  wait_for_pause(tab)
  expect words(tab) == shed and tab.count(css(".sign.lit, .sign.standing-by")) == 0
}

test "the signs are out of use from the crowd's reaction until the next line" {
  tab = on_air()
  tab.press("h")
  wait_for_pause(tab)
  tab.press("2")

  // The crowd is reacting, then Edith is covering, and then the show is held.
  wait(each(1s, 3s, 1m))
  expect tab.attribute("Boo", "aria-disabled") == "true"
  tab.press("5")
  expect tab.texts(css(".lit .lamp, .standing-by .lamp")) == ["Gasp"]
  skip_to(tab, shed)
  wait_for_pause(tab)
  expect tab.texts(css(".open .kind")) == ["a clue"]
    and tab.attribute("Boo", "aria-disabled") == "false"
}

test "there are 2.8 seconds to light a sign, and one that's too late goes to the next line" {
  (delay, title) = each((2700ms, "The vanishing milk"), (2900ms, "What’s in the shed?"))
  tab = on_air()
  wait(timing.length(milk) + delay)
  tab.press("2")
  wait(10s)
  expect cards(tab) == [title]
}

test "a sign that's pressed during a line waits, and can be changed or taken back" {
  tab = on_air()
  tab.click("Boo")
  tab.click("Sigh")
  expect tab.texts(css(".standing-by .lamp")) == ["Sigh"] and tab.count(css(".sign.lit")) == 0
  expect tab.is_visible("Sigh will light after this line. Press it again to take it back.")
  wait(2s)
  expect tab.texts(css(".lit .lamp")) == ["Sigh"]

  skip_to(tab, shed)
  tab.click("Boo")
  tab.click("Boo")
  wait_for_pause(tab)
  expect words(tab) == shed and tab.count(css(".sign.lit, .sign.standing-by")) == 0
}

test "a sign's key can be held down, and doesn't take its own sign back" {
  tab = on_air()
  tab.key_down("2")
  tab.key_repeat("2")
  tab.key_up("2")
  wait(2s)
  expect tab.texts(css(".lit .lamp")) == ["Gasp"]
}

test "a laugh turns the proposal into a joke, and the last scene knows it" {
  tab = on_air()
  skip_to(tab, "June, will you marry me?")
  light(tab, "Laugh")
  expect cover(tab).ends_with("That’s how good a joke it is.")
  skip_to(tab, "Desmond’s told the funniest joke, Mother.")
}

test "a hold waits after each line for as long as you like" {
  tab = on_air()
  tab.press("h")
  wait(5m)
  expect words(tab) == milk and tab.is_visible("Holding")
  expect tab.is_visible("Holding. Light a sign, or press Next.")
  tab.click("Applaud")
  wait(5m)
  expect cover(tab).starts_with("Yes! They said one family")
  tab.press("n")
  wait(5m)
  expect words(tab) == shed
  tab.click("Hold")
  wait(3s)
  expect words(tab) == "There’s a letter. It’s from Canada." and tab.is_visible("On air")
}

test "the show holds when its tab is hidden" {
  tab = on_air()
  tab.hide()
  wait(5m)
  tab.show()
  expect words(tab) == milk and tab.is_visible("Holding")
}

test "a sign can't be lit for a line that's still behind a scene's card" {
  tab = open_tab("/")
  tab.click("Go on air")
  tab.press("1")
  wait_for_pause(tab)
  expect words(tab) == milk and tab.count(css(".sign.lit")) == 0
}

test "every screen fits a phone, and the signs are in view with the stage" {
  tab = open_tab("/")
  tab.resize(360, 740)
  expect not tab.overflows_horizontally(css("html"))
  tab.click("Go on air")
  tab.click("Next")
  light(tab, "Applaud")
  signs = tab.bounding_box(css(".bank"))
  expect not tab.overflows_horizontally(css("html")) and signs.y + signs.height < 740.0
  tab.visit(old_milk_link)
  expect tab.is_visible("The End") and not tab.overflows_horizontally(css("html"))
  tab.scroll_by(css(".review"), 0.0, 300.0)
  tab.click("Watch the rerun")
  expect becomes_true(2s, () => tab.bounding_box(css("#desk")).y >= 0.0)
}

test "the signs are in view on a phone that's held sideways" {
  tab = on_air()
  tab.resize(844, 390)
  expect tab.bounding_boxes(css(".lamp")).all(lamp => lamp.y + lamp.height <= 390.0)
}

fn is_inside(inner: BoundingBox, outer: BoundingBox) -> Bool {
  inner.x >= outer.x
    and inner.x + inner.width <= outer.x + outer.width
    and inner.y >= outer.y
    and inner.y + inner.height <= outer.y + outer.height
}

fn open_device(address: Str, has_touch: Bool = false) -> BrowserTab {
  tab = open_blank_tab()
  if has_touch { tab.add_touch_screen() }
  tab.set_reduced_motion(true)
  tab.visit(address)
  tab
}

fn is_in_view(tab: BrowserTab, selector: Str, width: Int, height: Int) -> Bool {
  window = BoundingBox { x: 0.0, y: 0.0, width: F64(width), height: F64(height) }
  tab.bounding_boxes(css(selector)).all(it => is_inside(it, window))
}

test "a rerun fits the smallest touch screens" {
  height = each(560, 568)
  tab = open_device(milk_link, has_touch: true)
  tab.resize(320, height)
  tab.click("Watch the rerun")
  expect becomes_true(5s, () => words(tab) == milk) and tab.count(css("#desk button")) == 6
  expect is_in_view(tab, "#desk button, .stage, .words, .lamp, .legend", 320, height)
}

test "the prices are in view on a touch screen, and a notice covers no control, word or sign" {
  set_time_limit(120s)
  (width, height) = each((320, 560), (360, 560), (375, 553), (568, 320), (667, 375), (844, 390))
  tab = open_device("/?so-far=2gooo", has_touch: true)
  tab.resize(width, height)
  tab.tap("Carry on")
  wait_for_pause(tab)
  expect prices(tab) == only_gasp_free
  expect is_in_view(tab, ".legend", width, height)
  tab.tap("Laugh")
  tab.tap("Take back")
  notice = tab.bounding_box(css(".toast"))
  expect not tab.bounding_boxes(css("#desk button, .caption, .sign")).any(it => it.overlaps(notice))
}

// A finger needs a bigger button than a mouse does.
fn are_easy_to_press(buttons: [BoundingBox], has_touch: Bool) -> Bool {
  least = if has_touch { 36.0 } else { 24.0 }
  buttons.all(
    it => min(it.width, it.height) >= least and buttons.count(other => other.overlaps(it)) == 1
  )
}

// A sign's box takes in its lamp and its legend. Each question is slow, so this asks few.
fn fits(tab: BrowserTab, width: Int, height: Int, has_touch: Bool) -> Bool {
  tab.resize(width, height)
  window = BoundingBox { x: 0.0, y: 0.0, width: F64(width), height: F64(height) }
  buttons = tab.bounding_boxes(css("#desk button, .sign"))
  boxes = tab.bounding_boxes(css(".stage, .caption, .caption p"))
  (stage, caption, rows) = (boxes[0], boxes[1], boxes[2..])
  (buttons + boxes).all(it => is_inside(it, window))
    and rows.all(row => is_inside(row, caption))
    and stage.height >= 120.0
    and are_easy_to_press(buttons, has_touch)
    and not tab.overflows_horizontally(css("#desk button, .legend"))
}

fn window_sizes() -> List<(Int, Int)> {
  // These are three phones, and then the tightest windows beside a change of layout.
  var sizes: List<(Int, Int)> = [(320, 568), (375, 553), (667, 375)]
  sizes.extend([(545, 560), (896, 561), (897, 320), (897, 561)])
  for width in [320, 360, 430, 568, 667, 844, 932, 1280] {
    for height in [320, 390, 480, 560, 640, 900] {
      if max(width, height) >= 560 { sizes.push((width, height)) }
    }
  }

  sizes
}

fn cramped_sizes(tab: BrowserTab, has_touch: Bool) -> List<(Int, Int)> {
  window_sizes().filter(((width, height)) => not fits(tab, width, height, has_touch))
}

fn on_air_with(has_touch: Bool) -> BrowserTab {
  tab = open_device("/?so-far=2o", has_touch: has_touch)
  tab.click("Carry on")
  tab
}

test "the controls, stage, words, signs and legends are in view together, in a window of any shape" {
  set_time_limit(120s)
  has_touch = each(true, false)

  // This is about the fullest caption: a direction, a thread, a long line and a sign that's
  // waiting.
  tab = on_air_with(has_touch)
  skip_to(tab, "June, will you marry me?")
  light(tab, "Sigh")
  skip_to(tab, "Desmond asked me to marry him, and it can never be.")
  tab.click("Applaud")
  expect cramped_sizes(tab, has_touch) == []
}

test "so are a long line and the long cover to its later sign" {
  set_time_limit(120s)
  has_touch = each(true, false)
  tab = on_air_with(has_touch)
  tab.press("h")
  skip_to(tab, "June, will you marry me?")
  light(tab, "Sigh")
  skip_to(tab, "Desmond asked me to marry him, and it can never be.")
  light(tab, "Laugh")
  expect tab.texts(css(".origin")) == ["Complicating: The doomed proposal"]
  expect cover(tab).char_count() > 95 and cramped_sizes(tab, has_touch) == []
}

test "so are a line and a cover that both wrap, beside the board" {
  set_time_limit(120s)
  has_touch = each(true, false)
  tab = on_air_with(has_touch)
  tab.press("h")
  skip_to(tab, "June, will you marry me?")
  light(tab, "Applaud")
  skip_to(tab, "Desmond has asked me to marry him, and I’ve said yes!")
  light(tab, "Applaud")
  expect cover(tab).char_count() > 85 and cramped_sizes(tab, has_touch) == []
}

test "so are they in a rerun, which has the most controls" {
  set_time_limit(120s)
  has_touch = each(true, false)
  tab = open_device(milk_link, has_touch: has_touch)
  tab.click("Watch the rerun")
  tab.click("Next")
  tab.press("h")
  expect tab.count(css("#desk button")) == 6 and cramped_sizes(tab, has_touch) == []
}

fn expect_over_the_stage(tab: BrowserTab, notice: Str) {
  for (width, height) in window_sizes() {
    tab.resize(width, height)
    expect tab.is_visible(notice)
    expect is_inside(tab.bounding_box(css(".toasts")), tab.bounding_box(css(".stage")))
  }
}

test "the newest notice is over the stage, where it hides no control, words or sign" {
  set_time_limit(120s)
  has_touch = each(true, false)
  tab = on_air_with(has_touch)
  tab.press("h")
  skip_to(tab, "June, will you marry me?")
  wait_for_pause(tab)
  for sign in ["Boo", "Sigh", "Applaud"] {
    tab.click(sign)
    tab.press("t")
  }

  expect_over_the_stage(tab, "Applaud was taken back from Desmond’s line.")

  // This is the longest notice that there is.
  tab.click("Applaud")
  while tab.attribute("Take back", "aria-disabled") == "false" { tab.press("n") }
  tab.press("t")
  expect_over_the_stage(
    tab,
    "Too late to take back Applaud from Desmond’s line. The actors have built on it.",
  )
}

test "no run of clicks and keys breaks the page" {
  set_time_limit(120s)
  open_tab(each("/", old_milk_link)).run_random_steps(60)
}

test "at the credits, the only key that does anything is M" {
  tab = open_tab(milk_link)
  screen = tab.screen()
  for key in ["1", "h", "n", "t"] {
    tab.press(key)
    expect tab.screen() == screen and tab.address() == milk_link
  }

  expect tab.attribute("Mute", "aria-pressed") == "false"
  tab.press("m")
  expect tab.attribute("Mute", "aria-pressed") == "true"
}

test "holding N down winds the show on" {
  tab = on_air()
  tab.key_down("n")
  tab.key_repeat("n")
  expect words(tab) == "There’s a letter. It’s from Canada."
}

test "any other key that's held down does just what one press does, whenever it's pressed" {
  set_time_limit(120s)
  (target, key) = each(
    ("Next", "1"),
    ("Next", "5"),
    ("Next", "h"),
    ("Next", "m"),
    ("Sigh", "enter"),
    ("Hold", "enter"),
    ("Read aloud", "enter"),
  )

  // These fall in the first line, its pause, and the second line.
  delay = each(0s, 2s, 5s)
  (held, pressed) = (on_air(), on_air())
  wait(delay)
  pressed.press_in(target, key)
  held.focus(target)
  held.key_down(key)
  for _ in 0..12 {
    held.key_repeat(key)
    expect held.screen() == pressed.screen()
    wait(1s)
  }
}
