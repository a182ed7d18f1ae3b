import ./play/proofreading { proofread_speech }

test "a stock twist is paid off by the listener, who names the topic" {
  sign = each(Sign.laugh, :gasp, :applaud, :sigh, :boo)
  found = twist(sign, say(:desmond, :vera, "Quite."), "the photograph", each(0..8))
  expect found.payoff.speaker == :vera and found.payoff.listener == :desmond
  expect found.payoff.words.contains("the photograph") and found.title.contains("Desmond")
  proofread_speech(found.payoff)
  proofread_speech(say(:desmond, :vera, found.cover))
}
