import ../show { Show }
import ../signs { Sign }

test "each topic is brought up once, and a callback comes in a later scene" {
  for i, cue in cues {
    earlier = cues[..i].filter(other => other.topic == cue.topic)
    match cue.part {
      :fresh(_) => expect earlier.is_empty()
      :callback(..) => expect earlier.size == 1 and earlier[0].scene.number < cue.scene.number
    }
  }
}

test "six lines go back to a topic, in different words for each sign and for none" {
  callbacks = cues.filter(cue => cue.part is :callback(..))
  expect callbacks.size == 6
  for cue in callbacks {
    wordings = Sign.all.map(sign => cue.spoken(sign).words) + [cue.spoken(none).words]
    expect Set.of(wordings).size == 6
  }
}

test "no two twists share a title or a line" {
  var written = List<Text>()
  for cue in cues {
    :fresh(twists) = cue.part else continue
    for sign in Sign.all {
      twist = twists.get(sign)
      written.extend([twist.title, twist.cover, twist.payoff.words])
      written.push(twist.topper else panic("a written payoff has a topper"))
      if twist.turn is some(turn) { written.push(turn.words) }
    }
  }

  expect written.size > 0 and Set.of(written).size == written.size
}

test "the scenes come in order, and every entrance or exit has a direction" {
  for i in 1..cues.size {
    (before, cue) = (cues[i - 1], cues[i])
    expect before.scene.number <= cue.scene.number
    if before.on_stage != cue.on_stage { expect not cue.direction.is_empty() }
  }
}

test "any one sign on any line is paid off before the credits" {
  (place, sign) = (each(0..cues.size), each(Sign.laugh, :gasp, :applaud, :sigh, :boo))
  var show = Show(cues)
  while show.place < place { show.advance() }
  expect show.light(sign)
  while not show.is_over { show.advance() }
  expect show.open_threads().is_empty()
  expect show.ad_lib_count() == show.lines[place].beat_count() > 0
}
