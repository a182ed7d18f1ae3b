// Whether the page fits its window. Printouts are tested in views/paper.tests.
import test_tabs { BoundingBox, BrowserTab, becomes_true, css, open_blank_tab, open_tab }
import ./sound/loudspeaker { Loudspeaker }
import ./studio {
  Silence, cover, light, milk, milk_link, old_milk_link, only_gasp_free, prices, skip_to,
  wait_for_pause, words,
}

with test_tabs, Loudspeaker = Silence {}

data Device { tab: BrowserTab, has_touch: Bool }

fn open_device(address: Str, has_touch: Bool) -> Device {
  tab = open_blank_tab()
  if has_touch { tab.add_touch_screen() }
  tab.set_reduced_motion(true)
  tab.visit(address)
  Device { tab, has_touch }
}

// A new show that has reached the proposal, which is in scene two.
fn at_the_proposal(has_touch: Bool) -> Device {
  device = open_device("/?so-far=2o", has_touch)
  device.tab.click("Carry on")
  skip_to(device.tab, "June, will you marry me?")
  device
}

fn window_sizes() -> List<(Int, Int)> {
  // These are three phones, and then the tightest windows beside a change of layout.
  var sizes: List<(Int, Int)> = [(320, 568), (375, 553), (667, 375)]
  sizes.extend([(545, 560), (896, 561), (897, 320), (897, 561)])
  for width in [320, 360, 430, 568, 667, 844, 932, 1280] {
    for height in [320, 390, 480, 560, 640, 900] {
      if max(width, height) >= 560 { sizes.push((width, height)) }
    }
  }

  sizes
}

fn is_inside(inner: BoundingBox, outer: BoundingBox) -> Bool {
  inner.x >= outer.x
    and inner.x + inner.width <= outer.x + outer.width
    and inner.y >= outer.y
    and inner.y + inner.height <= outer.y + outer.height
}

// A finger needs a bigger button than a mouse does.
fn Device.are_easy_to_press(self, buttons: [BoundingBox]) -> Bool {
  least = if @has_touch { 36.0 } else { 24.0 }
  buttons.all(
    it => min(it.width, it.height) >= least and buttons.count(other => other.overlaps(it)) == 1
  )
}

// Whether the controls, the stage, the words, and the signs with their legends are all in view and
// big enough, in a window of this size. Each question is slow, so this asks few.
fn Device.fits(self, width: Int, height: Int) -> Bool {
  @tab.resize(width, height)
  window = BoundingBox { x: 0.0, y: 0.0, width: F64(width), height: F64(height) }
  buttons = @tab.bounding_boxes(css("#desk button, .sign"))
  on_signs = @tab.bounding_boxes(css(".lamp, .legend"))
  boxes = @tab.bounding_boxes(css(".stage, .caption, .caption p"))
  (stage, caption, rows) = (boxes[0], boxes[1], boxes[2..])
  (buttons + on_signs + boxes).all(it => is_inside(it, window))
    and rows.all(row => is_inside(row, caption))
    and stage.height >= 120.0
    and @are_easy_to_press(buttons)
    and not @tab.overflows_horizontally(css("#desk button, .legend"))
}

fn Device.cramped_sizes(self) -> List<(Int, Int)> {
  window_sizes().filter(((width, height)) => not @fits(width, height))
}

test "every screen fits a phone, and a rerun scrolls back up to the controls" {
  tab = open_tab("/")
  tab.resize(360, 740)
  expect not tab.overflows_horizontally(css("html"))
  tab.click("Go on air")
  tab.click("Next")
  light(tab, "Applaud")
  signs = tab.bounding_box(css(".bank"))
  expect not tab.overflows_horizontally(css("html")) and signs.y + signs.height < 740.0
  tab.visit(old_milk_link)
  expect tab.is_visible("The End") and not tab.overflows_horizontally(css("html"))
  tab.scroll_by(css(".review"), 0.0, 300.0)
  tab.click("Watch the rerun")
  expect becomes_true(2s, () => tab.bounding_box(css("#desk")).y >= 0.0)
}

// This is about the fullest caption: a direction, a thread, a long line and a sign standing by.
test "a callback with a sign standing by fits a window of any shape" {
  set_time_limit(120s)
  device = at_the_proposal(each(true, false))
  light(device.tab, "Sigh")
  skip_to(device.tab, "Desmond asked me to marry him, and it can never be.")
  device.tab.click("Applaud")
  expect device.cramped_sizes() == []
}

test "a long line and its long cover fit a window of any shape" {
  set_time_limit(120s)
  device = at_the_proposal(each(true, false))
  tab = device.tab
  tab.press("h")
  light(tab, "Sigh")
  skip_to(tab, "Desmond asked me to marry him, and it can never be.")
  light(tab, "Laugh")
  expect tab.texts(css(".origin")) == ["Complicating: The doomed proposal"]
  expect cover(tab).char_count() > 95 and device.cramped_sizes() == []
}

test "a line and a cover that both wrap beside the board fit a window of any shape" {
  set_time_limit(120s)
  device = at_the_proposal(each(true, false))
  tab = device.tab
  tab.press("h")
  light(tab, "Applaud")
  skip_to(tab, "Desmond has asked me to marry him, and I’ve said yes!")
  light(tab, "Applaud")
  expect cover(tab).char_count() > 85 and device.cramped_sizes() == []
}

test "a rerun, which has the most controls, fits a window of any shape" {
  set_time_limit(120s)
  device = open_device(milk_link, each(true, false))
  tab = device.tab
  tab.click("Watch the rerun")
  tab.click("Next")
  tab.press("h")
  expect tab.count(css("#desk button")) == 6 and device.cramped_sizes() == []
}

// A sweep only resizes a show that's on air. In the next two tests, the window is small before the
// show starts, so the page may have been scrolled to reach the button.
test "a rerun that's started on the smallest touch screens fits them" {
  height = each(560, 568)
  device = open_device(milk_link, true)
  tab = device.tab
  tab.resize(320, height)
  tab.click("Watch the rerun")
  expect becomes_true(5s, () => words(tab) == milk) and tab.count(css("#desk button")) == 6
  expect device.fits(320, height)
}

test "a show that's carried on by touch has its prices in view, and a notice hides nothing needed" {
  set_time_limit(120s)
  (width, height) = each((320, 560), (360, 560), (375, 553), (568, 320), (667, 375), (844, 390))
  device = open_device("/?so-far=2gooo", true)
  tab = device.tab
  tab.resize(width, height)
  tab.tap("Carry on")
  wait_for_pause(tab)
  expect prices(tab) == only_gasp_free and device.fits(width, height)
  tab.tap("Laugh")
  tab.tap("Take back")
  notice = tab.bounding_box(css(".toast"))
  expect not tab.bounding_boxes(css("#desk button, .caption, .sign")).any(it => it.overlaps(notice))
}

fn expect_over_the_stage(tab: BrowserTab, notice: Str) {
  for (width, height) in window_sizes() {
    tab.resize(width, height)
    expect tab.is_visible(notice)
    expect is_inside(tab.bounding_box(css(".toasts")), tab.bounding_box(css(".stage")))
  }
}

test "the newest notice is over the stage, in a window of any shape" {
  set_time_limit(120s)
  tab = at_the_proposal(each(true, false)).tab
  tab.press("h")
  wait_for_pause(tab)
  for sign in ["Boo", "Sigh", "Applaud"] {
    tab.click(sign)
    tab.press("t")
  }

  expect_over_the_stage(tab, "Applaud was taken back from Desmond’s line.")

  // This is the longest notice that there is.
  tab.click("Applaud")
  while tab.attribute("Take back", "aria-disabled") == "false" { tab.press("n") }
  tab.press("t")
  expect_over_the_stage(
    tab,
    "Too late to take back Applaud from Desmond’s line. The actors have built on it.",
  )
}
