// Compares whole performances of the real play with a plain model, which keeps a queue of what's
// owed where the rules count back through the lines. It's given only the signs, and
// which rules to follow.
import random
import ./cast { Role }
import ./patterns
import ./play/saturday
import ./recording
import ./rehearsal { drawn_signs, most_lines, performed, titles }
import ./script { Cue, Speech, Twist }
import ./show { LaterSign, Line, Meaning, Rules, Show }
import ./signs { BySign, Sign }
import ./stock
import ./threads

data Owed { speech: Speech, from_scene: Int, is_reply: Bool = false }

data Debt {
  opened_at: Int,
  title: Text,
  topic: Text,
  owed: List<Owed>,
  is_complicated: Bool = false,
}

data Model {
  signs: List<Sign?>,
  rules: Rules,
  said: List<Line> = [],
  debts: List<Debt> = [],
  opened_topics: Map<Text, (Int, Sign)> = Map(),
  stock_used: Map<Sign, Int> = Map(),
  covers_used: Map<Sign, Int> = Map(),
  replies_used: Map<Sign, Int> = Map(),
}

fn Model.owe(edit self, line: Line, twist: Twist) {
  var owed = List<Owed>()
  if twist.turn is some(turn) {
    owed.push(Owed { speech: turn, from_scene: line.scene.number })
  }

  owed.push(Owed { speech: twist.payoff, from_scene: min(line.scene.number + 1, 3) })
  @debts.push(Debt { opened_at: @said.size, title: twist.title, topic: line.topic, owed })
}

fn is_playable(owed: Owed, cue: Cue) -> Bool {
  needed: List<Role> = [owed.speech.speaker, owed.speech.listener]
  owed.from_scene <= cue.scene.number and needed.all(role => cue.on_stage.has(role))
}

fn Model.build(edit self, line: Line, sign: Sign, thread: Int) {
  opening = copy @said[thread].meaning else panic("a thread has a meaning")
  is_payoff = line.ad_lib_for is not none and @debts.all(debt => debt.opened_at != thread)
  cover = if sign == :laugh and is_payoff and not opening.is_stock {
    opening.twist.topper else panic("a written payoff has a topper")
  } else {
    patterns.cover(sign, line.speech.detail, @covers_used.get(sign) else 0)
  }

  @covers_used.get_or_insert(sign, 0) += 1
  var later = LaterSign { sign, thread, cover }
  for edit debt in @debts {
    if debt.opened_at != thread or debt.is_complicated or sign == opening.sign { continue }
    detail = opening.twist.detail
    words = patterns.reply(sign, opening.sign, detail, @replies_used.get(sign) else 0)
    speech = Speech { speaker: line.speech.listener, listener: line.speech.speaker, words, detail }
    @replies_used.get_or_insert(sign, 0) += 1
    debt.is_complicated = true
    debt.owed.insert(0, Owed { speech, from_scene: line.scene.number, is_reply: true })
    later.reply = speech
  }

  @said.push(Line { ..line, later })
}

// `written` has the script's twists for the line, if it brings up a topic. `owner` is the thread
// whose own line it is.
fn Model.say(edit self, line: Line, written: BySign<Twist>? = none, owner: Int? = none) {
  sign = @signs[@said.size] else {
    @said.push(line)
    return
  }

  if @rules == :building and owner is some(thread) { return @build(line, sign, thread) }
  meaning = if written is some(twists) {
    @opened_topics[line.topic] = (@said.size, sign)
    Meaning { sign, twist: twists.get(sign), is_stock: false }
  } else {
    used = @stock_used.get(sign) else 0
    @stock_used[sign] = used + 1
    Meaning { sign, twist: stock.twist(sign, line.speech, line.topic, used), is_stock: true }
  }

  @owe(line, meaning.twist)
  @said.push(Line { ..line, meaning })
}

fn Model.say_cue(edit self, cue: Cue) {
  var line = Line {
    scene: cue.scene,
    direction: cue.direction,
    topic: cue.topic,
    speech: cue.speech,
  }

  match cue.part {
    :fresh(twists) => @say(line, written: twists)
    :callback(wordings, details) => {
      (thread, sign) = copy @opened_topics.get(cue.topic) else return @say(line)
      line.speech.words = wordings.get(sign)
      line.speech.detail = details.get(sign)
      @say(line, owner: thread)
    }
  }
}

fn modeled(signs: [Sign?], rules: Rules) -> Model {
  var model = Model { signs, rules }, ad_libs = 0
  for cue in saturday.cues {
    model.say_cue(cue)
    while ad_libs < [5, 14, 26][cue.scene.number - 1] {
      oldest = model.debts.find_where(debt => is_playable(debt.owed[0], cue)) else break
      Owed { speech, is_reply, .. } = model.debts[oldest].owed.remove(0)
      Debt { opened_at, topic, .. } = copy model.debts[oldest]
      model.debts.retain(debt => not debt.owed.is_empty())
      model.say(
        Line { scene: cue.scene, topic, speech, ad_lib_for: opened_at, is_reply },
        owner: opened_at,
      )
      ad_libs += 1
    }
  }

  model
}

test "the actors say what the model says, and leave the same loose ends" (
  seed: u32,
  eagerness: u8,
  rules: Rules,
) {
  signs = drawn_signs(seed, eagerness)
  (real, model) = (performed(signs, rules), modeled(signs, rules))
  expect real.lines == model.said
  expect titles(threads.unresolved(real)) == model.debts.map(debt => debt.title)
  expect threads.lines_owed(real) == model.debts.sum(debt => debt.owed.size)
}

test "the board's figures foretell the ending" (seed: u32, signed_lines: u8, rules: Rules) {
  var performance = Show(saturday.cues, rules), dice = random.new(seed)
  for _ in 0..Int(signed_lines) % 40 {
    _ = performance.light(Sign.all[dice.below(5)])
    performance.advance()
  }

  can_catch_up = threads.lines_owed(performance) <= threads.lines_to_spare(performance)
  while not performance.is_over { performance.advance() }
  expect threads.unresolved(performance).is_empty() == can_catch_up
}

fn speeches(lines: [Line]) -> List<Speech> { lines.map(line => line.speech) }

// Takes back all that it can. The model is given the signs that are left, and knows nothing of
// taking back: a sign can go just if the actors would have said the same lines without it.
fn check_taking_back(take show: Show) {
  var signs = List<Sign?>.filled_by(most_lines, at => show.lines.get(at)?.sign())
  while signs.find_last_where(sign => sign is not none) is some(latest) {
    signs[latest] = none
    before = copy show
    said = modeled(signs, show.rules).said
    can_go = speeches(said[..min(said.size, show.lines.size)]) == speeches(show.lines)
    expect show.take_back() == can_go
    if not can_go {
      expect show == before
      return
    }

    expect show.lines == said[..show.lines.size]
    expect recording.resume(recording.record(show)) == show
  }

  expect not show.take_back()
}

// The signs stop after `signed_lines`, so that the last of them is tried long after its line too.
test "a sign can be taken back just when the model says the same lines without it" (
  seed: u32,
  eagerness: u8,
  signed_lines: u8,
  rules: Rules,
) {
  signs = drawn_signs(seed, eagerness)[..Int(signed_lines) % (most_lines + 1)]
  var show = Show(saturday.cues, rules)
  while not show.is_over {
    if signs.get(show.lines.size - 1) is some(some(sign)) { expect show.light(sign) }
    check_taking_back(show)
    show.advance()
  }
}

test "a complication stays once its waiting reply has held up a payoff" {
  // The clock's turn is the last ad-lib of scene one, and Vera is owed a reply to it. She isn't in
  // the garden, but Walter and Desmond are, and could have paid the clock off.
  var show = recording.resume("2gollogologooo") else panic("the link was refused")
  expect show.lines[9].speech.words.starts_with("Is Walter still doing the one about the clock?")
  expect show.last_line().topic == "the marrow" and show.line_to_take_back() == 9
  check_taking_back(show)

  show.advance()
  expect show.last_line().topic == "the shed" and show.line_to_take_back() is none
  check_taking_back(show)
}
