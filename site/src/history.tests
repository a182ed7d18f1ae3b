// A show is the one thing that a person makes here, so no reload or new show may lose it.
import random
import test_tabs { BrowserTab, css, open_tab }
import ./play/saturday
import ./rehearsal { titles }
import ./show { Show }
import ./signs { Sign }
import ./sound/loudspeaker { Loudspeaker }
import ./studio { Silence, cards, cover, light, on_air, perform, shed, skip_to, words }
import ./threads

with test_tabs, Loudspeaker = Silence {}

test "Back from a new show returns to the transcript of the one before" {
  tab = on_air()
  perform(tab, "gos")
  (link, transcript) = (tab.address(), tab.texts(css(".paper p")))
  tab.click("Put on a new show")
  hushes = Loudspeaker.hush.calls.size
  tab.back()
  expect tab.address() == link and tab.texts(css(".paper p")) == transcript
  expect Loudspeaker.hush.calls.size == hushes + 1
}

test "a show that's reloaded before its credits can be carried on" {
  tab = on_air()
  light(tab, "Gasp")
  skip_to(tab, "June, will you marry me?")
  light(tab, "Laugh")
  tab.reload()
  tab.click("Carry on")
  expect cover(tab).ends_with("That’s how good a joke it is.")
  expect cards(tab) == ["The joke proposal"]
  expect tab.texts(css(".paid li")) == ["The vanishing milk"]
}

test "a show that's carried on at the script's last line can still open a thread and pay it off" {
  tab = open_tab("/?so-far=2{"o".repeat(23)}")
  expect tab.is_visible("We apologize for the break. The actors are waiting in scene 3.")
  tab.click("Carry on")
  tab.click("Hold")
  expect words(tab) == "Well. I’ll put the kettle on."
  light(tab, "Gasp")
  expect cover(tab) == "Four cups, I think. Yes, I know that there are five of us."
  expect tab.texts(css(".open .title, .open .waiting")) == ["The last pot of tea", "Up next"]
  tab.click("Next")
  expect tab.texts(css(".speaker")) == ["Vera"]
  expect words(tab) == "I changed the cups round, Edith. I always do. Good night, everybody."
  tab.click("Next")
  expect tab.is_visible("The End") and tab.address() == "/?signs=2{"o".repeat(22)}go"
}

test "a sign that's standing by isn't in the address, so a reload forgets it" {
  tab = open_tab("/?so-far=2go")
  tab.click("Carry on")
  tab.press("5")
  expect tab.texts(css(".standing-by .lamp")) == ["Boo"] and tab.address() == "/?so-far=2go"
  tab.reload()
  tab.click("Carry on")
  expect words(tab) == shed
  expect tab.count(css(".actor-walter.talking")) == 1
  expect tab.count(css(".sign.lit, .sign.standing-by")) == 0
}

test "Back forgets a sign that's standing by" {
  tab = on_air()
  tab.press("5")
  expect tab.texts(css(".standing-by .lamp")) == ["Boo"]
  tab.back()
  expect tab.is_visible("Go on air") and tab.count(css(".standing-by")) == 0
}

test "a tracking parameter doesn't damage a link, and is dropped once the show goes on" {
  tab = open_tab("/?so-far=2go&utm_source=x")
  expect tab.texts(css(".invitation"))
    == ["We apologize for the break. The actors are waiting in scene 1."]
  tab.click("Carry on")
  tab.click("Next")
  expect tab.address() == "/?so-far=2goo"
}

// The shows that the tab's history should hold, oldest first, and the one that it's at.
data Visit { tab: BrowserTab, shows: List<Show>, at: Int = 0 }

fn Visit.show(self) -> edit Show { @shows[@at] }

fn Visit.play_line(edit self, sign: Sign?) {
  if sign is some(lit) and @show().light(lit) {
    light(@tab, lit.label)
  } else {
    @tab.click("Next")
    @show().advance()
    if @tab.count(css(".scene-card")) == 1 { @tab.click("Next") }
  }
}

fn Visit.finish(edit self) {
  perform(@tab, "")
  while not @show().is_over { @show().advance() }
}

fn Visit.start_another(edit self) {
  if @show().is_over {
    @tab.click("Put on a new show")
  } else {
    @tab.reload()
    @tab.click("Start afresh")
  }

  @tab.click("Next")

  // A show in which nothing has happened has the same address, so the new one takes its place.
  if @show() == Show(saturday.cues) { return }
  @at += 1
  @shows.truncate(@at)
  @shows.push(Show(saturday.cues))
}

// Goes Back, reloads or goes Forward, for -1, 0 or 1. It reloads if there's no show that way.
fn Visit.travel(edit self, steps: Int) {
  if steps == 0 or @shows.get(@at + steps) is none {
    @tab.reload()
  } else {
    if steps < 0 { @tab.back() } else { @tab.forward() }
    @at += steps
  }

  if not @show().is_over { @tab.click("Carry on") }
}

fn Visit.check(self) {
  show = @show()
  if show.is_over {
    expect @tab.count(css(".paper .speech")) == show.lines.size
    expect @tab.texts(css(".paper .covered"))
      == show.lines.filter_map(line => "{(try line.sign()).reaction} {try line.cover()}")
  } else {
    expect words(@tab) == show.last_line().speech.words
    expect cover(@tab) == (show.last_line().cover() else "")
    expect @tab.texts(css(".open .title, .paid .name"))
      == titles(threads.unresolved(show) + threads.paid_off(show))
  }
}

test "every show is kept as it was left, through any reloads, reruns, new shows and Backs" {
  set_time_limit(120s)
  var dice = random.new(each(1, 2, 3, 4))
  var visit = Visit { tab: on_air(), shows: [Show(saturday.cues)] }
  for _ in 0..60 {
    is_over = visit.show().is_over
    match dice.below(12) {
      0 => visit.start_another()
      1 | 2 | 3 => visit.travel(dice.below(3) - 1)
      4 => visit.finish()
      5 | 6 if is_over => {
        visit.tab.click("Watch the rerun")
        for _ in 0..dice.below(9) { visit.tab.click("Next") }
        visit.travel(dice.below(3) - 1)
      }
      _ if is_over => visit.start_another()
      else => visit.play_line(Sign.all.get(dice.below(10)))
    }

    visit.check()
  }

  while visit.at > 0 {
    visit.travel(-1)
    visit.check()
  }
}
