import test_tabs { css, open_tab, wait }
import ../rehearsal { most_lines }
import ../sound/loudspeaker { Loudspeaker }
import ../studio {
  Silence, fill_the_slot, light, milk, old_show_on_air, on_air, perform, skip_to, words,
}

with test_tabs, Loudspeaker = Silence {}

test "a show that's left alone reaches its credits, with nothing to resolve" {
  tab = on_air()
  wait(3m)
  expect tab.texts(css(".review h2")) == ["Family has tea"]
    and tab.texts(css(".stars")) == ["★☆☆☆☆"]
  expect tab.is_visible("Nothing at all") and tab.count(css(".unresolved li, .resolved li")) == 0
  expect tab.texts(css(".cast li"))[0] == "Edith the mother"
}

test "the credits name what was paid off, and what each actor became" {
  tab = on_air()
  perform(tab, "gboog")
  expect tab.texts(css(".resolved li"))
    == ["The vanishing milk a clue then Gasp", "The confiscated footballs an outrage"]

  expect tab.texts(css(".cast li")) == [
    "Edith the suspect",
    "Walter the villain",
    "June the suspect",
    "Desmond her young man",
    "Vera the aunt",
  ]

  expect tab.texts(css(".review h2")) == ["Nation grips its antimacassars"]
  expect tab.texts(css(".verdict")) == ["2 threads paid off, and not one left hanging."]
  expect tab.texts(css(".stars")) == ["★★☆☆☆"]
}

test "each sign has its own headline" {
  (letter, headline) = each(
    ("l", "Kitchen-sink drama is comedy of the year"),
    ("g", "Nation grips its antimacassars"),
    ("a", "Family’s every move a triumph"),
    ("s", "Not a dry hanky in the land"),
    ("b", "Questions in the House over television’s vilest family"),
  )

  tab = on_air()
  perform(tab, letter)
  expect tab.texts(css(".review h2")) == [headline]
  expect tab.texts(css(".verdict")) == ["1 thread paid off, and not one left hanging."]
}

test "a tie between signs leaves the critic unsure, and an actor can be several things" {
  tab = on_air()
  perform(tab, "oloobs")
  expect tab.texts(css(".review h2")) == ["Farce, thriller or tragedy? Critic has lie-down"]
  expect tab.texts(css(".cast li"))[1] == "Walter the comic and villain"
}

test "every sign that was lit in an old show is in the credits, as paid off or as unresolved" {
  tab = old_show_on_air()
  perform(tab, "b".repeat(most_lines))
  unresolved = tab.texts(css(".unresolved b"))
  expect unresolved.size + tab.count(css(".resolved li")) == most_lines
  expect unresolved.has("Desmond the fortune hunter") and unresolved.last() == "Crimes against tea"
  expect not tab.is_visible("Nothing at all")
}

test "going on air again starts afresh" {
  tab = on_air()
  tab.click("Hold")
  perform(tab, "gb")
  tab.click("Put on a new show")
  tab.click("Next")
  expect words(tab) == milk and tab.is_visible("On air")
  expect tab.count(css(".open li, .paid li, .mark, .sign.lit")) == 0
}

test "a full slot gets five stars" {
  tab = on_air()
  fill_the_slot(tab, "Applaud")
  perform(tab, "")
  expect tab.texts(css(".review p")) == ["★★★★★", "14 threads paid off, and not one left hanging."]
  expect tab.texts(css(".review h2")) == ["Family’s every move a triumph"]
}

test "one sign too many is listed as unresolved, and costs a star" {
  tab = on_air()
  fill_the_slot(tab, "Sigh")
  skip_to(tab, "I ought to be going.")
  light(tab, "Boo")
  perform(tab, "")
  expect tab.texts(css(".unresolved li")) == ["What’s in Desmond’s hat an outrage"]
  expect tab.texts(css(".review h2")) == ["Not a dry hanky in the land"]
  expect tab.texts(css(".review p")) == [
    "★★★★☆",
    "14 threads paid off, and 1 left hanging. The switchboard is jammed.",
    "Five stars takes 12 payoffs and no loose ends.",
  ]
}

test "later signs count for the billing and the headline" {
  // The laughs are at June's turn which adds a reply, and at Vera's payoff.
  tab = open_tab("/?signs=2gooloooooooooloooooooooooo")
  expect tab.texts(css(".review h2")) == ["Kitchen-sink drama is comedy of the year"]
  expect tab.texts(css(".cast i"))
    == ["the suspect", "the father", "the comic", "her young man", "the comic"]
}

test "a link with no signs opens at a review of one star, which says what five would take" {
  tab = open_tab("/?signs=2{"o".repeat(23)}")
  expect tab.texts(css(".review h2, .review p")) == [
    "Family has tea",
    "★☆☆☆☆",
    "The audience sat in perfect silence, and so did the plot.",
    "Five stars takes 12 payoffs and no loose ends.",
  ]
}

test "seven loose ends cost two stars, and an actor can be billed for all five signs" {
  tab = open_tab("/?signs=2lgasblgasblgasblgasblgasblgasblgasblgasblgasblgas")
  expect tab.texts(css(".stars, .verdict"))
    == ["★★☆☆☆", "10 threads paid off, and 7 left hanging. The switchboard is jammed."]

  cast = tab.texts(css(".cast li"))
  expect cast[0] == "Edith the comic, suspect, hero, broken heart and villain"
  expect cast[4] == "Vera the comic, suspect, broken heart and villain"
}
