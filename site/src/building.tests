// Signs on a thread's own lines, worked from the page. Lines are counted from 1, ad-libs included.
import test_tabs { BrowserTab, css, open_tab, wait }
import ./sound/loudspeaker { Loudspeaker }
import ./studio {
  Silence, all_free, cards, cover, finish, go_to_line, legends, light, light_at, on_air,
  only_gasp_free, owed, prices, wait_for_pause, words,
}

with test_tabs, Loudspeaker = Silence {}

fn origin(tab: BrowserTab) -> Text { tab.texts(css(".origin")).join("") }

test "a laugh at a payoff is free, and gets the topper that was written for it" {
  tab = on_air()
  light(tab, "Gasp")
  go_to_line(tab, 13)
  expect words(tab).starts_with("Very well, the milk was me.") and prices(tab) == all_free
  tab.click("Laugh")
  tab.click("Next")
  expect tab.is_visible("Laughter. That plays the thread up…") and cards(tab) == []
  tab.click("Next")
  expect cover(tab).starts_with("He was a very small calf")
    and tab.texts(css(".speaker")) == ["Vera"]
  expect origin(tab) == "Playing up: The vanishing milk" and cards(tab) == [] and owed(tab) == "0"
  expect tab.count(css(".actor-vera .mark-laugh")) == 1
  expect tab.texts(css(".paid li")) == ["The vanishing milk then Laugh"]
  expect finish(tab) == 25
  expect tab.texts(css(".resolved li")) == ["The vanishing milk a clue then Laugh"]
  expect tab.count(css(".unresolved li")) == 0
}

test "the sign that opened a thread is free on its turn, and gives nothing away" {
  tab = on_air()
  light(tab, "Gasp")
  go_to_line(tab, 4)
  expect owed(tab) == "1"
  expect prices(tab) == only_gasp_free
  expect tab.attribute("Boo", "aria-description") == "costs a line"
  light(tab, "Gasp")
  expect cover(tab).contains("the milk bottles") and not cover(tab).contains("calf")
  expect owed(tab) == "1" and cards(tab) == ["The vanishing milk"]
  expect finish(tab) == 25
}

test "a sign on a callback that recalls no thread still opens one, whose payoff is its own" {
  tab = on_air()
  go_to_line(tab, 9)
  expect prices(tab) == []
  light(tab, "Laugh")
  expect words(tab) == "I’d show you the shed, but it’s in rather a state."
  expect cards(tab) == ["Walter tries the halls"]
  go_to_line(tab, 20)
  expect prices(tab) == all_free
  light(tab, "Boo")
  expect words(tab).starts_with("The Palladium rang.")
    and cover(tab).contains("the seal and the juggler")
  expect cards(tab) == [] and owed(tab) == "0"
  expect finish(tab) == 24
  expect tab.texts(css(".resolved b")) == ["Walter tries the halls"]
    and tab.count(css(".unresolved li")) == 0
}

test "a different sign on a turn complicates its thread once, and the reply keeps the thread's place" {
  tab = on_air()
  light(tab, "Gasp")
  light_at(tab, 2, "Gasp")
  go_to_line(tab, 4)
  expect owed(tab) == "3"
  tab.click("Laugh")
  tab.click("Next")
  expect tab.is_visible("Laughter. That complicates the thread…") and owed(tab) == "4"
  tab.click("Next")
  expect origin(tab) == "Complicating: The vanishing milk"
  expect cards(tab) == ["The vanishing milk", "What’s in the shed?"]

  go_to_line(tab, 5)
  expect origin(tab) == "Replying: The vanishing milk" and tab.texts(css(".speaker")) == ["Edith"]
  expect words(tab)
    == "All right, it’s funny. But I still say there’s something sinister about the nine pints."
  expect prices(tab) == all_free
  light(tab, "Boo")
  expect origin(tab) == "Playing up: The vanishing milk" and owed(tab) == "3"
  expect tab.texts(css(".open li:first-child .later")) == ["then Laugh, Boo"]
    and tab.count(css(".later")) == 1
  go_to_line(tab, 6)
  expect origin(tab) == "Picking up: What’s in the shed?"

  go_to_line(tab, 16)
  expect origin(tab) == "Paying off: The vanishing milk"
  expect words(tab)
    == "Very well, the milk was me. There’s a calf in your attic. I sent him on ahead."
  go_to_line(tab, 21)
  expect prices(tab) == all_free
  light(tab, "Sigh")
  expect words(tab).starts_with("I’ve borrowed some milk from next door. I have marked the level")
  expect origin(tab) == "Playing up: The vanishing milk" and cards(tab) == [] and owed(tab) == "0"
  expect finish(tab) == 28
  expect tab.texts(css(".resolved li"))
    == ["The vanishing milk a clue then Laugh, Boo, Sigh", "What’s in the shed? a clue"]
}

test "a different sign on a callback complicates a thread that's still open" {
  tab = on_air()
  light_at(tab, 15, "Laugh")
  light_at(tab, 20, "Sigh")
  expect words(tab).starts_with("Desmond’s told the funniest joke")
  expect origin(tab) == "Complicating: The joke proposal" and owed(tab) == "2"
  go_to_line(tab, 21)
  expect origin(tab) == "Replying: The joke proposal" and tab.texts(css(".speaker")) == ["Edith"]
  go_to_line(tab, 22)
  expect words(tab).starts_with("Let’s see how far the joke will go.")
  expect finish(tab) == 26
}

test "an old link carries on under the old rules, and a show that's started from it has the new" {
  tab = open_tab("/?so-far=gool")
  tab.click("Carry on")
  expect cover(tab).starts_with("It’s the way I tell them.")
    and tab.texts(css(".speaker")) == ["June"]
  expect cards(tab) == ["The vanishing milk", "June tries the halls"]
  tab.click("Next")
  expect tab.address() == "/?so-far=goolo"

  tab.visit("/?so-far=gool")
  tab.click("Start afresh")
  light_at(tab, 1, "Gasp")
  light_at(tab, 4, "Laugh")
  expect origin(tab) == "Complicating: The vanishing milk" and cards(tab) == ["The vanishing milk"]
  go_to_line(tab, 5)
  reply = words(tab)
  tab.reload()
  tab.click("Carry on")
  expect words(tab) == reply and tab.texts(css(".speaker")) == ["Edith"]
  expect origin(tab) == "Replying: The vanishing milk"
}

test "the signs keep their prices until the line is over, after Carry on and in a rerun too" {
  tab = open_tab("/?so-far=2gooo")
  tab.click("Carry on")
  tab.click("Hold")
  wait_for_pause(tab)
  tab.click("Laugh")

  // The crowd is laughing, then June is covering, and then the show is held.
  for delay in [1s, 2s, 1m] {
    wait(delay)
    expect tab.texts(css(".lit .lamp")) == ["Laugh"] and legends(tab) == only_gasp_free
  }

  tab.reload()
  tab.click("Carry on")
  expect legends(tab) == only_gasp_free

  _ = finish(tab)
  tab.click("Watch the rerun")
  while not words(tab).starts_with("I’ve found the milk bottles") { tab.click("Next") }
  while words(tab).starts_with("I’ve found the milk bottles") {
    expect legends(tab) == only_gasp_free
    wait(1s)
  }
}

test "a sign that gives a meaning names it, and one on a payoff stays free" {
  tab = on_air()
  light(tab, "Gasp")
  expect legends(tab)[1] == "a clue"
  light_at(tab, 13, "Laugh")
  expect cover(tab).starts_with("He was a very small calf") and legends(tab) == all_free

  tab.visit("/?so-far=gooo")
  tab.click("Carry on")
  light(tab, "Laugh")
  expect tab.texts(css(".lit .lamp")) == ["Laugh"] and legends(tab)[0] == "a joke"
}
