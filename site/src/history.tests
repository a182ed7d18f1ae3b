// A show is the one thing that a person makes here, so no reload or new show may lose it.
import test_tabs { css }
import ./sound/loudspeaker { Loudspeaker }
import ./studio { Silence, cover, light, on_air, perform, skip_to }

with test_tabs, Loudspeaker = Silence {}

test "Back from a new show returns to the transcript of the one before" {
  tab = on_air()
  perform(tab, "2-4")
  (link, transcript) = (tab.address(), tab.texts(css(".paper p")))
  tab.click("Put on a new show")
  tab.back()
  expect tab.address() == link and tab.texts(css(".paper p")) == transcript
}

test "a show that's reloaded before its credits can be carried on" {
  tab = on_air()
  light(tab, "Gasp")
  skip_to(tab, "June, will you marry me?")
  light(tab, "Laugh")
  tab.reload()
  tab.click("Carry on")
  expect cover(tab).ends_with("That’s how good a joke it is.")
  expect tab.texts(css(".open .title")) == ["The joke proposal"]
  expect tab.texts(css(".paid li")) == ["The vanishing milk"]
}
