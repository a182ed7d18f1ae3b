import test_tabs { BrowserTab, css, open_tab }
import ../recording
import ../rehearsal { drawn_signs, most_lines, performed, scripted_lines }
import ../show { Rules }
import ../sound/loudspeaker { Loudspeaker }
import ../studio { Silence, milk, on_air, perform, shed }

with test_tabs, Loudspeaker = Silence {}

const opening = """
  AN ORDINARY SATURDAY
  As broadcast live

  SCENE 1. THE KITCHEN, MORNING

  (Edith and Walter are at breakfast.)

  EDITH: We’re out of milk again. [GASPS] That’s nine pints since Thursday, Walter. And nobody in this house takes milk.

  WALTER: I shall be in the shed for most of the morning.

  (June comes in with the post.)

  JUNE: There’s a letter. It’s from Canada.

  JUNE: I’ve found the milk bottles, Mother.
  """

test "the transcript has every line, with its reaction and its cover" {
  tab = on_air()
  perform(tab, "g")
  expect tab.count(css(".paper .speech")) == scripted_lines + 2
    and tab.count(css(".paper small")) == 2
  expect tab.texts(css(".paper .speech"))[0] == "Edith We’re out of milk again."
  expect tab.texts(css(".paper .covered"))
    == ["Gasps That’s nine pints since Thursday, Walter. And nobody in this house takes milk."]

  expect tab.texts(css(".paper h3")) == [
    "Scene 1. The kitchen, morning",
    "Scene 2. The garden, afternoon",
    "Scene 3. The parlour, evening",
  ]

  tab.click("Copy transcript")
  expect tab.is_visible("The transcript is copied.")
  copied = tab.copied() else panic("nothing was copied")
  expect copied.starts_with(opening)
  expect copied.ends_with(
    "EDITH: Well. I’ll put the kettle on.\n\nLEFT UNRESOLVED\nNothing at all\n"
  )
}

test "a downloaded transcript lists the same loose ends as the credits" {
  tab = on_air()
  perform(tab, "s".repeat(most_lines))
  tab.click("Download")
  [file] = tab.downloads() else panic("one file should have been downloaded")
  (_, some(loose_ends)) = file.text().cut_text("LEFT UNRESOLVED\n") else panic("no list")
  titles = tab.texts(css(".unresolved b"))
  expect titles.size > 0 and loose_ends == titles.map(title => "- {title} (a heartache)\n").join("")
}

test "Copy link says that it worked, and a download is named after the play" {
  tab = open_tab("/?signs=2{"o".repeat(23)}")
  tab.click("Copy link")
  expect tab.is_visible("The link is copied.")
  tab.click("Download")
  expect tab.downloads().map(file => copy file.name) == ["an-ordinary-saturday.txt"]
}

// A test's printout isn't split into sheets. But paper can't be scrolled, so whatever reaches past
// a box that it's in is lost.
fn is_printed_whole(tab: BrowserTab, width: Int, height: Int) -> Bool {
  tab.resize(width, height)
  [".studio", ".ending", ".credits", ".transcript"].all(selector => {
    box = tab.bounding_box(css(selector))
    tab.bounding_boxes(css("{selector} :is(h2, h3, li, p)"))
      .all(it => it.y >= box.y and it.y + it.height <= box.y + box.height)
  }) and not tab.overflows_horizontally(css("html, .credits, .transcript"))
}

test "the longest show is printed whole on A4 and Letter, either way up" {
  tab = open_tab("/?signs=2{"l".repeat(most_lines)}")
  tab.set_printing(true)

  // These are in pixels, inside the usual margins.
  for (short, long) in [(718, 1047), (740, 980)] {
    expect is_printed_whole(tab, short, long) and is_printed_whole(tab, long, short)
  }

  lines = tab.texts(css(".paper .speech"))
  expect tab.is_visible("Kitchen-sink drama is comedy of the year") and lines.size == most_lines
  expect lines[most_lines - 1] == "Edith Well. I’ll put the kettle on."
  expect tab.texts(css(".paper .covered"))[most_lines - 1].contains("All together now")
  expect tab.texts(css(".unresolved b"))
    == ["Where Desmond’s hat went", "Walter keeps a straight face", "Edith’s catchphrase"]
}

test "any show is printed whole on A5, Legal and A3, either way up" {
  set_time_limit(120s)
  (eagerness, rules) = each((u8(0), Rules.building), (130, :building), (255, :separate))
  tab = open_tab("/?signs={recording.record(performed(drawn_signs(1, eagerness), rules))}")
  tab.set_printing(true)

  for (short, long) in [(484, 718), (740, 1268), (1047, 1512)] {
    expect is_printed_whole(tab, short, long) and is_printed_whole(tab, long, short)
  }
}
