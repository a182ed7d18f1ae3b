import ./play/proofreading { proofread_speech }
import ./script { say }
import ./stories { stock_stories, written_stories }

test "each sign has nine covers of its own, which then come round again" (used: u8) {
  covers = Sign.all.flat_map(sign => List.filled_by(9, i => cover(sign, "the calf", i)))
  expect Set.of(covers).size == 5 * 9
  expect Sign.all.all(sign => cover(sign, "the calf", used) == cover(sign, "the calf", used % 9))
}

test "each sign draws on its own covers" {
  expect Sign.all.map(sign => Text(cover(sign, "the calf", 0).first_bytes(10)))
    == ["I’m sorr", "Keep your ", "Thank you.", "Forgive me", "Boo all yo"]
}

// No two lines have the same detail, so it follows that no show has the same cover twice.
test "every cover has its detail, fits the caption, and is unlike any other" {
  var covers = List<Text>()
  for story in written_stories() + stock_stories() {
    for (detail, _) in story.details() {
      for sign in Sign.all {
        for used in 0..9 {
          words = cover(sign, detail, used)
          expect words.contains(detail)
          proofread_speech(say(:edith, :walter, words))
          covers.push(words)
        }
      }
    }
  }

  expect covers.size > 0 and Set.of(covers).size == covers.size
}

// It takes a turn or a callback to complicate a thread.
test "each sign has a reply of its own for every thread that a show can complicate" (first: Sign) {
  stories = written_stories().filter(it => it.twist.turn is not none or it.callback is not none)
  expect stories.all(it => it.twist.turn is not none)
    and Set.of(stories.map(it => copy it.topic)).size == 12
  replies = Sign.all.flat_map(sign => List.filled_by(12, i => reply(sign, first, "the pints", i)))
  expect Set.of(replies).size == 5 * 12
}

test "each sign draws on its own replies" {
  expect Sign.all.map(sign => Text(reply(sign, :gasp, "the pints", 0).first_bytes(10)))
    == ["All right,", "So all the", "You’re r", "There I wa", "It was onl"]
}

test "every reply has its thread's detail and first sign, fits the caption, and is unlike any other" {
  var replies = List<Text>()
  for story in written_stories().filter(it => it.twist.turn is not none) {
    first = story.sign
    for sign in Sign.all.filter(other => other != first) {
      for used in 0..12 {
        words = reply(sign, first, story.twist.detail, used)
        expect words.contains(story.twist.detail)
        expect [first.meaning, first.quality, first.attitude].any(part => words.contains(part))
        proofread_speech(say(:edith, :walter, words))
        replies.push(words)
      }
    }
  }

  expect Set.of(replies).size == 60 * 4 * 12
}
