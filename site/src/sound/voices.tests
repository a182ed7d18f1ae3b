import ./listening { excerpt, expect_clean, pitch }
import ./tape { loudness }

test "every actor is clean in every delivery" {
  role = each(Role.edith, :walter, :june, :desmond, :vera)
  for after in [none, some(Sign.laugh), :gasp, :applaud, :sigh, :boo] {
    expect_clean(speak(role, "Ha! It’s 1931… “Who’s there?”", after))
  }
}

test "an actor is silent between sentences, where the caption pauses" {
  recorded = speak(:edith, "Well. Tea", none)
  expect loudness(excerpt(recorded, 0.05, 0.25)) > 0.03
  expect loudness(excerpt(recorded, 0.32, 0.63)) == 0.0
  expect loudness(excerpt(recorded, 0.7, 0.8)) > 0.03
}

test "June's voice is higher than Walter's, and a question ends higher than a statement" {
  expect ending_pitch(:june, "Ah.") > 2.0 * ending_pitch(:walter, "Ah.")
  expect ending_pitch(:desmond, "Ah?") > 1.2 * ending_pitch(:desmond, "Ah.")
}

fn ending_pitch(role: Role, word: Str) -> F64 {
  pitch(excerpt(speak(role, word, none), 0.14, 0.19))
}
