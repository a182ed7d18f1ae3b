import test_tabs { css, role }
import ../studio { on_air, perform }

test "the real Web Audio plays every kind of sound without an error" with test_tabs {
  set_time_limit(120s)
  tab = on_air()
  tab.click("Mute")
  tab.click("Mute")
  perform(tab, "123---4-5")
  expect tab.count(css(".resolved li")) == 5 and tab.count(role(:alert)) == 0
}
