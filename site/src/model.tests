// Compares whole performances of the real play with a plain model, which keeps a queue of what's
// owed where the rules count back through the lines.
import random
import ./cast { Role }
import ./play/saturday
import ./script { Cue, Speech, Twist }
import ./show { Show }
import ./signs { Sign }
import ./threads

data Owed { speech: Speech, from_scene: Int }
data Debt { title: Text, owed: List<Owed> }

data Model { said: List<Text> = [], debts: List<Debt> = [], meanings: Map<Text, Sign> = Map() }

fn Model.owe(edit self, twist: Twist, scene: Int) {
  var owed = List<Owed>()
  if twist.turn is some(turn) { owed.push(Owed { speech: turn, from_scene: scene }) }
  owed.push(Owed { speech: twist.payoff, from_scene: min(scene + 1, 3) })
  @debts.push(Debt { title: twist.title, owed })
}

fn is_playable(owed: Owed, cue: Cue) -> Bool {
  needed: List<Role> = [owed.speech.speaker, owed.speech.listener]
  owed.from_scene <= cue.scene.number and needed.all(role => cue.on_stage.has(role))
}

// The model takes each line's sign and twist from the real show, and works out all the rest.
fn Model.hear(edit self, words: Str, scene: Int, real: Show) -> Sign? {
  @said.push(words)
  meaning = try real.lines.get(@said.size - 1)?.meaning
  @owe(meaning.twist, scene)
  meaning.sign
}

fn modeled(real: Show) -> Model {
  var model = Model {}, ad_libs = 0
  for cue in saturday.cues {
    words = match (cue.part, model.meanings.get(cue.topic)) {
      (:callback(wordings), some(sign)) => Text(wordings.get(sign))
      else => Text(cue.speech.words)
    }

    if model.hear(words, cue.scene.number, real) is some(sign) and cue.part is :fresh(_) {
      model.meanings[cue.topic] = sign
    }

    while ad_libs < [5, 14, 26][cue.scene.number - 1] {
      oldest = model.debts.find_where(debt => is_playable(debt.owed[0], cue)) else break
      owed = model.debts[oldest].owed.remove(0)
      model.debts.retain(debt => not debt.owed.is_empty())
      _ = model.hear(owed.speech.words, cue.scene.number, real)
      ad_libs += 1
    }
  }

  model
}

// Each line gets a sign with a chance of `eagerness` in 255.
fn performed(seed: u32, eagerness: u8) -> Show {
  var performance = Show(saturday.cues), dice = random.new(seed)
  while not performance.is_over {
    if dice.below(255) < eagerness { expect performance.light(Sign.all[dice.below(5)]) }
    performance.advance()
  }

  performance
}

test "the actors say what the model says, and leave the same loose ends" (
  seed: u32,
  eagerness: u8,
) {
  real = performed(seed, eagerness)
  model = modeled(real)
  expect real.lines.map(line => line.speech.words) == model.said
  expect threads.unresolved(real).map(thread => thread.meaning.twist.title)
    == model.debts.map(debt => debt.title)
  expect threads.lines_owed(real) == model.debts.sum(debt => debt.owed.size)
}

test "the board's figures foretell the ending" (seed: u32, signed_lines: u8) {
  var performance = Show(saturday.cues), dice = random.new(seed)
  for _ in 0..Int(signed_lines) % 40 {
    _ = performance.light(Sign.all[dice.below(5)])
    performance.advance()
  }

  can_catch_up = threads.lines_owed(performance) <= threads.lines_to_spare(performance)
  while not performance.is_over { performance.advance() }
  expect threads.unresolved(performance).is_empty() == can_catch_up
}
