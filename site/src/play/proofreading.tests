// Checks that every scene has to pass.
import ../script { Cue, Speech }
import ../signs { Sign }

// The caption has room for this many characters.
const longest_line = 110

pub fn proofread(cues: [Cue]) {
  for cue in cues {
    expect cue.on_stage.has(cue.speech.speaker) and cue.on_stage.has(cue.speech.listener)
    proofread_speech(cue.speech)
    for sign in Sign.all {
      proofread_speech(cue.spoken(sign))
      :fresh(twists) = cue.part else continue
      twist = twists.get(sign)
      expect twist.cover.char_count() <= longest_line
      if twist.turn is some(turn) { proofread_speech(turn) }
      proofread_speech(twist.payoff)
      expect twist.topper is some(topper) and topper.char_count() <= longest_line
    }
  }
}

pub fn proofread_speech(speech: Speech) {
  expect speech.speaker != speech.listener
  expect 0 < speech.words.char_count() <= longest_line
}
