import test_tabs { css, wait }
import ../studio { on_air, skip_to, words }

with test_tabs

test "each scene opens with its card, and has its own set" {
  tab = on_air()
  expect tab.count(css(".set-kitchen")) == 1 and tab.count(css(".scene-card")) == 0
  skip_to(tab, "Then I had better make a trifle.")
  tab.click("Next")
  expect tab.texts(css(".scene-card h2")) == ["The garden, afternoon"] and words(tab) == ""
  wait(3s)
  expect tab.count(css(".set-garden")) == 1 and tab.count(css(".scene-card")) == 0
  skip_to(tab, "I borrowed a drop of milk")
  expect tab.count(css(".set-parlour")) == 1
}
