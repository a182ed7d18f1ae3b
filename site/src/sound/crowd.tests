import ./listening { brightness, excerpt, expect_clean }
import ./tape { loudness }

test "every reaction is clean, and is heard within half a second" {
  recorded = reaction(each(Sign.laugh, :gasp, :applaud, :sigh, :boo), each(0..3))
  expect_clean(recorded)
  expect loudness(excerpt(recorded, 0.2, 0.5)) > 0.03
}

test "a gasp is sudden, and a boo stays level" {
  (gasp, boo) = (reaction(:gasp, 0), reaction(:boo, 0))
  expect loudness(excerpt(gasp, 0.1, 0.4)) > 2.5 * loudness(excerpt(gasp, 1.2, 1.5))
  expect loudness(excerpt(boo, 0.1, 0.4)) < 1.25 * loudness(excerpt(boo, 1.2, 1.5))
}

test "applause is brighter than a sigh" {
  expect brightness(reaction(:applaud, 0).left) > 1.5 * brightness(reaction(:sigh, 0).left)
}
