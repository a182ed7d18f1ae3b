import test_tabs { BrowserTab, css, open_tab }
import ../sound/loudspeaker { Loudspeaker }
import ../studio {
  Silence, budget, cards, fill_the_slot, light, old_show_on_air, on_air, skip_to, words,
}

with test_tabs, Loudspeaker = Silence {}

fn statuses(tab: BrowserTab) -> List<Text> { tab.texts(css(".open .waiting")) }

test "the board follows two threads from their signs to their payoffs" {
  tab = on_air()
  expect budget(tab) == ["0", "26"] and tab.is_visible("None yet. It’s a very dull play.")
  light(tab, "Gasp")
  tab.click("Next")
  light(tab, "Gasp")
  expect cards(tab) == ["The vanishing milk", "What’s in the shed?"]
  expect statuses(tab) == ["Waiting for June", "Waiting for June"] and budget(tab) == ["4", "26"]

  skip_to(tab, "There’s a letter.")
  expect statuses(tab) == ["Up next", "Ready, behind an older thread"]
  tab.click("Next")
  expect tab.texts(css(".origin")) == ["Picking up: The vanishing milk"]
  expect statuses(tab) == ["Waiting for scene 2", "Up next"] and budget(tab) == ["3", "25"]

  // The younger thread is paid off first, because the older one needs Vera.
  skip_to(tab, "The shed is a rocket")
  expect tab.texts(css(".origin")) == ["Paying off: What’s in the shed?"]
  expect tab.texts(css(".paid li")) == ["What’s in the shed?"]
  expect statuses(tab) == ["Waiting for Vera"] and budget(tab) == ["1", "23"]
  tab.click("Next")
  expect tab.texts(css(".origin")) == ["Remembering: What’s in the shed?"]

  skip_to(tab, "Very well, the milk was me.")
  expect budget(tab) == ["0", "22"] and tab.is_visible("All tied up, for now.")
}

test "a sign in the garden is paid off in scene three, and one in the parlour at once" {
  tab = on_air()
  skip_to(tab, "I’d show you the shed")
  light(tab, "Laugh")
  expect cards(tab) == ["Walter tries the halls"] and statuses(tab) == ["Waiting for scene 3"]
  skip_to(tab, "I borrowed a drop of milk")
  expect statuses(tab) == ["Waiting for Desmond"]
  light(tab, "Gasp")
  expect statuses(tab) == ["Waiting for Desmond", "Up next"]
  tab.click("Next")
  expect tab.texts(css(".origin")) == ["Paying off: Edith knows too much"]
}

test "a thread's title is kept back until the actor has thought of something" {
  tab = on_air()
  tab.click("Sigh")
  tab.click("Next")
  expect cards(tab) == ["Edith is thinking…"] and tab.texts(css(".open .kind")) == ["a heartache"]
  tab.click("Next")
  expect cards(tab) == ["Edith and the milkman"]
}

test "the board says when the actors in an old show can no longer catch up" {
  tab = old_show_on_air()
  for _ in 0..12 {
    light(tab, "Laugh")
    tab.click("Next")
  }

  // Seven scripted lines asked for two each, and five ad-libs asked for one each.
  expect budget(tab) == ["14", "21"] and not tab.is_visible("They can’t pay it all off now.")
  expect tab.is_visible("Each sign costs them a line or two.")
  tab.click("Next")
  for _ in 0..16 {
    light(tab, "Laugh")
    tab.click("Next")
  }

  expect tab.is_visible("They can’t pay it all off now.")
  expect statuses(tab).all(text => text == "No time left in this scene")
}

test "a full slot gets no warning, and one more thread is out of time" {
  tab = on_air()
  fill_the_slot(tab, "Gasp")
  expect budget(tab)[0] == budget(tab)[1]
    and tab.is_visible("Opening a thread costs them a line or two.")
  expect not tab.is_visible("They can’t pay it all off now.")
  skip_to(tab, "I ought to be going.")
  light(tab, "Gasp")
  expect budget(tab) == ["1", "0"] and tab.is_visible("They can’t pay it all off now.")
  expect cards(tab) == ["One hat too many"] and statuses(tab) == ["Out of time"]
}

test "the instructions give the new rules, and say when the show that's waiting has the old" {
  (address, is_old) = each(("/", false), ("/?so-far=2gool", false), ("/?so-far=gool", true))
  tab = open_tab(address)
  expect tab.has_text(css(".steps"), "plays it up, for free")
    and tab.has_text(css(".steps"), "complicates it")
  expect tab.has_text(css("aside"), "has the old rules") == is_old
}

test "the instructions mention Take back, and its key" {
  tab = open_tab("/")
  expect tab.has_text(css(".steps"), "Take back removes the latest one")
  expect tab.texts(css("aside kbd")).last() == "T"
    and tab.has_text(css("aside"), "takes a sign back")
}

test "a thread isn't up next until its scene's first line has begun" {
  tab = open_tab("/?so-far=2ogoooooo")
  tab.click("Carry on")
  tab.click("Hold")
  tab.click("Next")
  expect tab.is_visible("Scene 2") and cards(tab) == ["What’s in the shed?"]
  expect statuses(tab) == ["Ready, once the scene opens"] and tab.count(css(".open .next")) == 0
  tab.click("Next")
  expect words(tab).starts_with("That’s a very large marrow, Mr. Tebbutt")
  expect statuses(tab) == ["Up next"] and tab.count(css(".open .next")) == 1
  tab.click("Next")
  expect words(tab).starts_with("The shed is a rocket")
}

test "a thread isn't up next while a sign is standing by that will put an older thread's reply first" {
  tab = open_tab("/?so-far=2ggoo")
  tab.click("Carry on")
  expect statuses(tab) == ["Waiting for scene 2", "Up next"]
  tab.click("Gasp")
  expect statuses(tab)[1] == "Up next"
  tab.click("Laugh")
  expect statuses(tab)[1] == "Ready, behind an older thread"
  tab.click("Next")
  expect statuses(tab) == ["Up next", "Ready, behind an older thread"]
}
