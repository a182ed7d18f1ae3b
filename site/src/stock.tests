import ./play/proofreading { proofread_speech }

test "a stock twist is paid off by the listener, who names the topic" {
  sign = each(Sign.laugh, :gasp, :applaud, :sigh, :boo)
  found = twist(sign, say(:desmond, :vera, "Quite."), "the photograph", each(0..8))
  expect found.payoff.speaker == :vera and found.payoff.listener == :desmond
  expect found.payoff.words.contains("the photograph") and found.title.contains("Desmond")
  proofread_speech(found.payoff)
  proofread_speech(say(:desmond, :vera, found.cover))
}

fn nth(sign: Sign, used: Size) -> Twist {
  twist(sign, say(:desmond, :vera, "Quite."), "the photograph", used)
}

test "each sign draws on its own stock" {
  expect Sign.all.map(sign => nth(sign, 0).title) == [
    "Desmond tries the halls",
    "Desmond knows too much",
    "Desmond stands for Parliament",
    "Nobody listens to Desmond",
    "Desmond isn’t sorry",
  ]
}

test "each sign has eight stock twists, which then come round again" (used: u8) {
  covers = Sign.all.flat_map(sign => List.filled_by(8, i => nth(sign, i).cover))
  expect Set.of(covers).size == 5 * 8
  expect Sign.all.all(sign => nth(sign, used) == nth(sign, used % 8))
}
