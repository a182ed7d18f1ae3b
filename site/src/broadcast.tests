import random
import test_tabs { becomes_true, css, open_tab, wait }
import ./recording
import ./rehearsal { drawn_signs, most_ad_libs, most_lines, performed }
import ./show { Rules }
import ./sound/loudspeaker { Loudspeaker }
import ./studio {
  Silence, cards, cover, milk, milk_link, old_milk_link, on_air, perform, shed, words,
}

with test_tabs, Loudspeaker = Silence {}

test "a copied link shows a friend the same transcript, and so does a reload" {
  tab = on_air()
  perform(tab, "gosolooab")
  transcript = tab.texts(css(".paper p"))
  tab.click("Copy link")
  link = tab.copied() else panic("nothing was copied")
  expect link.starts_with("http") and link.ends_with(tab.address())
  expect tab.address().starts_with("/?signs=2gosolooabo")
  expect open_tab(tab.address(), browser: "friend").texts(css(".paper p")) == transcript
  tab.reload()
  expect tab.texts(css(".paper p")) == transcript
}

test "a reload before the credits offers the new show, and not the link that was followed" {
  tab = open_tab(old_milk_link)
  tab.click("Put on a new show")
  tab.click("Next")
  studio.light(tab, "Boo")
  tab.reload()
  expect tab.has_text(css(".caption"), "The actors are waiting in scene 1.")
  tab.click("Carry on")
  expect cards(tab) == ["Edith’s milk racket"]
  expect tab.address() == "/?so-far=2b"
}

test "a damaged link says so, and a new show can still go on" {
  tab = open_tab(each("/?signs=gooo", "/?signs=", "/?so-far=gox"))
  expect tab.has_text(css(".caption"), "That link to a show is damaged")
  tab.click("Go on air")
  tab.click("Next")
  expect words(tab) == milk and not tab.address().contains("signs")
}

test "a rerun lights the same signs by itself, and ignores the viewer's" {
  tab = open_tab(old_milk_link)
  transcript = tab.texts(css(".paper p"))
  tab.click("Watch the rerun")
  wait(3s)
  tab.press("5")
  expect tab.is_visible("Rerun") and tab.count(css(".sign.standing-by")) == 0
  expect becomes_true(10s, () => cover(tab).starts_with("That’s nine pints"))
  perform(tab, "llllll")
  expect tab.texts(css(".paper p")) == transcript and tab.address() == old_milk_link
}

test "a rerun that's left alone lights every sign, on ad-libs and callbacks too" {
  set_time_limit(120s)

  // Every line has a sign, and it's never the same as the one before.
  link = "/?signs={each("", "2")}{"lgasb".repeat(10).first_bytes(most_lines)}"
  tab = open_tab(link)
  transcript = tab.texts(css(".paper p"))
  expect tab.count(css(".paper .covered")) == most_lines
    and tab.count(css(".paper small")) == most_ad_libs
  tab.click("Watch the rerun")
  expect tab.count(css(".credits")) == 0
  wait(20m)
  expect tab.texts(css(".paper p")) == transcript and tab.address() == link
}

test "a rerun is the show that was shared, whatever its viewer does" {
  set_time_limit(120s)
  (seed, eagerness) = each((u32(1), u8(40)), (2, 130), (3, 220))
  rules = each(Rules.separate, :building)
  link = "/?signs={recording.record(performed(drawn_signs(seed, eagerness), rules))}"
  tab = open_tab(link)
  transcript = tab.texts(css(".paper p"))
  tab.click("Watch the rerun")
  var dice = random.new(seed)
  while tab.count(css(".credits")) == 0 {
    match dice.below(7) {
      0 => tab.press("h")
      1 => tab.press("{1 + dice.below(5)}")
      2 => wait(100ms * dice.below(60))
      3 => tab.press("t")
      else => tab.press("n")
    }
  }

  expect tab.texts(css(".paper p")) == transcript and tab.address() == link
}

test "a rerun holds when its tab is hidden, once the actor's cover is over" {
  tab = open_tab(milk_link)
  tab.click("Watch the rerun")
  tab.click("Next")
  tab.hide()
  wait(5m)
  tab.show()
  expect tab.texts(css(".on-air")) == ["Holding"] and tab.texts(css(".lit .lamp")) == ["Gasp"]
  expect words(tab) == milk and cover(tab).starts_with("That’s nine pints")
  tab.press("h")
  expect tab.texts(css(".on-air")) == ["Rerun"]
  wait(2s)
  expect words(tab) == shed and tab.address() == milk_link
}

test "leaving a rerun goes back to its credits, and the next show is the viewer's own" {
  tab = open_tab(old_milk_link)
  tab.click("Watch the rerun")
  tab.click("Next")
  tab.click("Leave the rerun")
  wait(1m)
  expect tab.texts(css(".resolved b")) == ["The vanishing milk"]
  tab.click("Put on a new show")
  perform(tab, "")
  expect tab.texts(css(".review h2")) == ["Family has tea"]
}
