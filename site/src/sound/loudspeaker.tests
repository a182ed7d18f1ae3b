import test_tabs { css, role }
import ../studio { light, on_air, perform }

test "the real Web Audio plays every kind of sound without an error" with test_tabs {
  set_time_limit(120s)
  tab = on_air()
  tab.click("Mute")
  tab.click("Mute")
  perform(tab, "lgaooosob")
  expect tab.count(css(".resolved li")) == 5 and tab.count(role(:alert)) == 0
}

test "the real Web Audio cuts the crowd off without an error, and plays the next reaction"
    with test_tabs {
  set_time_limit(120s)
  tab = on_air()
  light(tab, "Laugh")
  tab.click("Take back")
  tab.click("Gasp")
  expect tab.texts(css(".lit .lamp")) == ["Gasp"] and tab.count(role(:alert)) == 0
}
