import test_tabs { BrowserTab, css, open_tab, wait }
import ../studio { Silence, light, milk, on_air, start_reading, words }

with test_tabs, Loudspeaker = Silence {}

fn reactions() -> List<Sign> {
  Loudspeaker.play.calls.filter_map(call => if call.args.clip is :reaction(sign, _) {
    some(sign)
  } else {
    none
  })
}

test "the crowd is heard once for each sign that's lit, and not for one that's refused" {
  tab = on_air()
  light(tab, "Boo")
  tab.click("Laugh")
  tab.click("Next")
  light(tab, "Sigh")
  expect reactions() == [:boo, :sigh]
}

test "the crowd is cut off when the sign that's on air is taken back, and by nothing else" {
  tab = on_air()
  light(tab, "Gasp")
  tab.click("Next")
  tab.click("Sigh")
  tab.press("t")
  tab.press("t")
  light(tab, "Boo")
  expect Loudspeaker.hush_crowd.calls.is_empty()
  tab.press("t")
  expect Loudspeaker.hush_crowd.calls.size == 1
}

test "a cover is never heard if its sign is taken back while the crowd reacts" {
  tab = on_air()
  tab.press("h")
  tab.click("Laugh")
  tab.click("Next")
  clips = Loudspeaker.play.calls.size
  tab.press("t")
  wait(1m)
  expect Loudspeaker.hush_crowd.calls.size == 1 and Loudspeaker.play.calls.size == clips
}

test "the crowd can be warmed up before the show" {
  tab = open_tab("/")
  tab.click("Applaud")
  expect reactions() == [:applaud] and Loudspeaker.wake.calls.size == 1
}

test "nothing is played while the sound is muted" {
  tab = open_tab("/")
  tab.press("m")
  tab.click("Gasp")
  tab.click("Go on air")
  wait(10s)
  expect Loudspeaker.play.calls.is_empty()
  tab.click("Mute")
  expect Loudspeaker.set_muted.calls.map(call => call.args.is_muted) == [true, false]
}

test "an actor speaks their line plainly, covers in the sign's manner, and stops if skipped" {
  tab = on_air()
  light(tab, "Sigh")
  clips = Loudspeaker.play.calls.map(call => call.args.clip).filter(clip => clip is :speech(..))
  expect clips.size == 2 and clips[0] == :speech(:edith, milk, none)
  expect clips[1] is :speech(:edith, cover, :sigh) and cover.starts_with("He used to leave")
  hushes = Loudspeaker.hush.calls.size
  tab.click("Next")
  expect Loudspeaker.hush.calls.size == hushes + 1
}

test "the organ opens each scene, and marks a gasp, its payoff and the credits" {
  tab = on_air()
  light(tab, "Gasp")
  wait(4m)
  tunes = Loudspeaker.play.calls.map(call => call.args.clip).filter(clip => clip is :music(_))
  expect tunes == [
    :music(:opening(:kitchen)),
    :music(:suspense),
    :music(:opening(:garden)),
    :music(:payoff),
    :music(:opening(:parlour)),
    :music(:closing),
  ]
}

fn own_voice_count() -> Int {
  Loudspeaker.play.calls.count(call => call.args.clip is :speech(..))
}

test "a line that's read aloud is waited for, but not for ever"
    with Loudspeaker = Silence { never_stops_reading: true } {
  tab = start_reading()

  // The line takes 1.3 seconds in Edith's own voice.
  wait(2s)
  expect Loudspeaker.read_aloud.calls.map(call => call.args.role) == [:edith]
  expect tab.count(css(".talking")) == 1 and own_voice_count() == 0
  wait(2s)
  expect tab.count(css(".talking")) == 0 and words(tab) == milk
}

test "a browser that can't read aloud says so, and the actors use their own voices" {
  tab = start_reading()
  wait(1s)
  expect tab.has_text(css(".toast"), "no voice to read with") and own_voice_count() == 1
  expect tab.attribute("Read aloud", "aria-pressed") == "false"
}
