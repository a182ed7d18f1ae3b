// Works the signs through whole shows, and reads the page back after every line. The rules have
// their own checks, so this asks whether the page shows, and the actors say, just what the rules
// decided.
import test_tabs { BrowserTab, css, open_tab }
import ./play/saturday
import ./recording
import ./rehearsal { drawn_signs, performed, titles }
import ./show { Line, Rules, Show }
import ./signs { Sign }
import ./sound/clips { Clip }
import ./sound/loudspeaker { Loudspeaker }
import ./studio { Silence, cards, cover, legends, old_show_on_air, on_air, words }
import ./threads

with test_tabs, Loudspeaker = Silence {}

fn last_heard() -> Clip? {
  Loudspeaker.play.calls.map(call => call.args.clip).last_where(clip => clip is :speech(..))
}

fn check_line(tab: BrowserTab, show: Show) {
  line = show.last_line()
  speech = line.speech
  expect tab.texts(css(".speaker")) == [speech.speaker.called] and words(tab) == speech.words
  expect tab.texts(css(".direction")).join("") == line.direction
  expect tab.count(css(".actor-{speech.speaker.name}.talking, .set-{line.scene.name}")) == 2
  expect last_heard() == :speech(speech.speaker, speech.words, none)
  origin = threads.origin(show, show.lines.size - 1)
  expect tab.texts(css(".origin")).join("")
    == (origin.map(((kind, thread)) => "{kind.verb}: {thread.meaning.twist.title}") else "")
}

// What each sign does is found by lighting it on a copy of the show, whose last line has none yet.
fn true_legends(show: Show) -> List<Text> {
  var found = List<Text>()
  for sign in Sign.all {
    var tried = copy show
    expect tried.light(sign)
    found.push(
      if tried.last_line().meaning is some(given) {
        given.sign.meaning
      } else {
        ["free", "costs a line"][threads.lines_owed(tried) - threads.lines_owed(show)]
      }
    )
  }

  found
}

fn check_cover(tab: BrowserTab, line: Line) {
  (some(sign), some(said)) = (line.sign(), line.cover()) else panic("the line was lit")
  expect cover(tab) == said and tab.texts(css(".lit .lamp")) == [sign.label]
  expect last_heard() == :speech(line.speech.speaker, said, sign)
  expect tab.count(css(".actor-{line.speech.speaker.name} .mark-{sign.name}")) == 1
}

fn check_board(tab: BrowserTab, show: Show) {
  open = threads.unresolved(show)
  expect cards(tab) == titles(open)
  expect tab.texts(css(".open .next .title"))
    == titles(open.filter(thread => show.next_thread() == thread.line))
  expect tab.texts(css(".paid .name")) == titles(threads.paid_off(show))
}

// The threads that the board says are up next, which have to be the ones that it marks.
fn up_next(tab: BrowserTab) -> List<Text> {
  marked = tab.texts(css(".open .next .title"))
  expect tab.texts(css(".open .next .waiting")).all(status => status == "Up next")
  expect tab.texts(css(".open .waiting")).count(status => status == "Up next") == marked.size
  marked
}

// The thread whose ad-lib really follows the last line, if that line gets this sign.
fn heard_next(take show: Show, sign: Sign?) -> List<Text> {
  if sign is some(lit) { expect show.light(lit) }
  show.advance()
  if show.is_over { return [] }
  thread = show.last_line().ad_lib_for else return []
  [show.lines[thread].meaning?.twist.title else panic("a thread has a meaning")]
}

// These are found from the lines' topics, and not from the thread that each sign is said to be for.
fn check_later_signs(tab: BrowserTab, show: Show) {
  var listed = List<Text>()
  for thread in threads.unresolved(show) + threads.paid_off(show) {
    topic = show.lines[thread.line].topic
    signs = show.lines[thread.line + 1..]
      .filter(line => line.topic == topic)
      .filter_map(line => line.sign())
    if show.rules == :building and not signs.is_empty() {
      listed.push("then {signs.map(sign => sign.label).join(", ")}")
    }
  }

  expect tab.texts(css(".later")) == listed
}

// An actor has one mark for each sign that any of their lines has had.
fn check_costumes(tab: BrowserTab, show: Show) {
  marks = show.lines.filter_map(line => line.sign().map(sign => (line.speech.speaker, sign)))
  expect tab.count(css(".mark")) == Set.of(marks).size
}

fn check_credits(tab: BrowserTab, show: Show) {
  expect tab.texts(css(".unresolved b")) == titles(threads.unresolved(show))
  expect tab.texts(css(".resolved b")) == titles(threads.paid_off(show))
}

fn check_transcript(tab: BrowserTab, show: Show) {
  var shown = List<Text>(), typed = List<Text>()
  for at, line in show.lines {
    if show.lines[..at].all(earlier => earlier.scene != line.scene) {
      heading = "Scene {line.scene.number}. {line.scene.title}"
      shown.push(heading)
      typed.push(heading.upper_ascii())
    }

    if not line.direction.is_empty() {
      shown.push("({line.direction})")
      typed.push("({line.direction})")
    }

    (name, said) = (line.speech.speaker.called, line.speech.words)
    shown.push(if line.ad_lib_for is none { "{name} {said}" } else { "{name} {said} ad lib" })
    var paragraph = "{name.upper_ascii()}: {said}"
    if line.sign() is some(sign) and line.cover() is some(covered) {
      shown.push("{sign.reaction} {covered}")
      paragraph.add(" [{sign.reaction.upper_ascii()}] {covered}")
    }

    typed.push(paragraph)
  }

  expect tab.texts(css(".paper h3, .paper p:not(.subtitle)")) == shown
  tab.click("Copy transcript")
  copied = tab.copied() else panic("nothing was copied")
  expect copied.contains("As broadcast live\n\n{typed.join("\n\n")}\n\nLEFT UNRESOLVED\n")
}

fn rerun_on_air(show: Show) -> BrowserTab {
  tab = open_tab("/?signs={recording.record(show)}")
  tab.click("Watch the rerun")
  tab
}

test "the page follows the rules from the first line to the credits, and so does a rerun" {
  set_time_limit(120s)
  (signs, rules) = each(
    (drawn_signs(1, 60), Rules.building),
    (drawn_signs(2, 150), Rules.building),
    (drawn_signs(3, 255), Rules.building),
    (drawn_signs(2, 150), Rules.separate),
  )

  is_rerun = each(false, true)
  tab = if is_rerun {
    rerun_on_air(performed(signs, rules))
  } else if rules == :building {
    on_air()
  } else {
    old_show_on_air()
  }

  var show = Show(saturday.cues, rules)
  while not show.is_over {
    if tab.count(css(".scene-card")) == 1 {
      expect up_next(tab) == []
      tab.click("Next")
    }

    coming = heard_next(show, signs[show.lines.size - 1])
    check_line(tab, show)
    expected_legends = true_legends(show)
    expect legends(tab) == expected_legends
    if signs[show.lines.size - 1] is some(sign) {
      if not is_rerun { tab.click(sign.label) }
      expect up_next(tab).all(title => coming.has(title))

      // The crowd reacts, and then the actor covers.
      for _ in 0..2 {
        tab.click("Next")
        expect legends(tab) == expected_legends
      }

      expect show.light(sign)
      check_cover(tab, show.last_line())
    }

    expect up_next(tab) == coming
    check_board(tab, show)
    check_later_signs(tab, show)
    check_costumes(tab, show)
    tab.click("Next")
    show.advance()
  }

  check_credits(tab, show)
  check_later_signs(tab, show)
  check_transcript(tab, show)
}
