import test_tabs { BrowserTab, css, wait }
import ../cast { Role }
import ../play/saturday
import ../sound/loudspeaker { Loudspeaker }
import ../studio { Silence, light, on_air, skip_to, words }

with test_tabs, Loudspeaker = Silence {}

test "each scene opens with its card, and has its own set" {
  tab = on_air()
  expect tab.count(css(".set-kitchen")) == 1 and tab.count(css(".scene-card")) == 0
  skip_to(tab, "Then I had better make a trifle.")
  tab.click("Next")
  expect tab.texts(css(".scene-card h2")) == ["The garden, afternoon"] and words(tab) == ""
  wait(3s)
  expect tab.count(css(".set-garden")) == 1 and tab.count(css(".scene-card")) == 0
  skip_to(tab, "I borrowed a drop of milk")
  expect tab.count(css(".set-parlour")) == 1
}

test "the speaker's mouth moves, and everyone stares when the crowd reacts" {
  tab = on_air()
  expect tab.count(css(".talking")) == 1 and tab.count(css(".actor-edith.talking")) == 1
  expect tab.count(css(".actor-edith .left")) == 1 and tab.count(css(".actor-walter .left")) == 0
  tab.click("Sigh")
  tab.click("Next")
  expect tab.count(css(".mood-startled")) == 5 and tab.count(css(".talking, .mark")) == 0
  tab.click("Next")
  expect tab.count(css(".actor-edith.talking.mood-wistful")) == 1
}

test "an actor who is booed keeps the moustache in later scenes" {
  tab = on_air()
  skip_to(tab, "I shall be in the shed")
  light(tab, "Boo")
  skip_to(tab, "I borrowed a drop of milk")
  expect tab.count(css(".mark")) == 1 and tab.count(css(".actor-walter .mark-boo")) == 1
}

test "the audience does what the sign says, and then sits still" {
  tab = on_air()
  tab.click("Applaud")
  expect tab.count(css(".audience.doing-nothing")) == 1
  tab.click("Next")
  expect tab.count(css(".audience.doing-applaud")) == 1
  wait(3s)
  expect tab.count(css(".audience.doing-nothing")) == 1
}

fn is_in_wings(tab: BrowserTab, name: Str) -> Bool {
  style = tab.attribute(css(".actor-{name}"), "style") else panic("an actor has a place")
  style.contains("-340px") or style.contains("1060px")
}

test "the actors come and go as the directions say" {
  tab = on_air()
  expect is_in_wings(tab, "vera") and not is_in_wings(tab, "walter")
  skip_to(tab, "I shall only be staying")
  expect tab.texts(css(".direction")) == ["Walter goes out. Aunt Vera arrives with a suitcase."]
  expect is_in_wings(tab, "walter") and not is_in_wings(tab, "vera")
}

// Those who can be seen in the picture, or any part of them.
fn in_picture(tab: BrowserTab) -> List<Role> {
  picture = tab.bounding_box(css(".stage > svg"))
  Role.all.filter(role => tab.bounding_box(css(".actor-{role.name}")).overlaps(picture))
}

test "only Edith and Walter are seen at breakfast, in a small laptop's window" {
  tab = on_air()
  tab.resize(1366, 650)
  wait(2s)
  expect in_picture(tab) == [:edith, :walter]
}

test "the picture has just those who are on stage, at each entrance and in a window of any shape" {
  set_time_limit(120s)
  tab = on_air()

  // With this, nobody is caught while they're walking off.
  tab.set_reduced_motion(true)
  for cue in saturday.cues.filter(cue => not cue.direction.is_empty()) {
    skip_to(tab, cue.speech.words)
    for (width, height) in [(320, 568), (890, 320), (900, 1400), (1366, 650), (3440, 600)] {
      tab.resize(width, height)
      expect in_picture(tab) == Role.all.filter(role => cue.on_stage.has(role))
    }
  }
}
