import codec
import sha256 { Sha256 }
import ./rehearsal { drawn_signs, performed }
import ./transcript

test "any show can be played back from its recording" (signs: List<Sign?>, rules: Rules) {
  show = performed(signs, rules)
  expect replay(record(show)) == show
}

// A generated list is seldom long enough to reach the later scenes, so these are drawn for each
// line.
test "a busy show's code plays it back, but not with a letter more or less" (
  seed: u32,
  eagerness: u8,
  rules: Rules,
) {
  show = performed(drawn_signs(seed, eagerness), rules)
  code = record(show)
  expect replay(code) == show
  expect replay(code + "g") is none and replay(code.first_bytes(code.size - 1)) is none
}

test "a show can be resumed from any line, before or after its sign" (
  seed: u32,
  eagerness: u8,
  rules: Rules,
) {
  signs = drawn_signs(seed, eagerness)
  var show = Show(saturday.cues, rules)
  while not show.is_over {
    expect resume(record(show)) == show
    if signs[show.lines.size - 1] is some(sign) {
      expect show.light(sign)
      expect resume(record(show)) == show
    }

    show.advance()
  }
}

expect resume(each("", "x", "gox", "é", "o".repeat(24))) is none
expect resume(each("2", "22g", "g2", "3g", "2" + "o".repeat(24))) is none
expect resume("go")?.rules == :separate and resume("2go")?.rules == :building

test "a code that's too short, too long or mistyped is refused" {
  expect replay("o".repeat(23))?.lines.size == 23
  expect replay(each("", "g", "o".repeat(22), "o".repeat(24), "x" + "o".repeat(22), "é")) is none
}

test "each sign has its own letter" { expect Sign.all.map(sign => letter(sign)) == "lgasb".bytes }

// If this fails after a change to the script, links that people have already sent will break.
test "a link that has been shared still opens the same show" {
  show = replay("goosoolooaoboogooolosoaoobooolooooogooo") else panic("the link was refused")
  expect show.lines.filter_map(line => line.meaning).map(meaning => meaning.twist.title) == [
    "The vanishing milk",
    "Nobody listens to June",
    "Desmond on a bicycle",
    "Desmond stands for Parliament",
    "Desmond forecloses",
    "Desmond knows too much",
    "The three-armed cardigan",
    "June’s old dog",
    "Edith finds a voice",
    "Vera and the sandcastles",
    "Desmond tries the halls",
    "One hat too many",
  ]
}

// The digest was taken from the program as it was when these links were shared. Never update it.
test "links from before a sign could build on a thread give the same transcripts, word for word" {
  var digest = Sha256(), payoffs = Set<Text>()
  for seed in 0..512 {
    code = record(performed(drawn_signs(u32(seed), u8(seed / 2)), :separate))
    show = replay(code) else panic("the link was refused")
    digest.add("{code}\n{transcript.text(show)}")
    for line in show.lines {
      if line.meaning is some(meaning)
          and not meaning.is_stock
          and show.lines.any(later => later.speech == meaning.twist.payoff) {
        payoffs.add(meaning.twist.title)
      }
    }
  }

  expect payoffs.size == 85
  expect codec.hex(digest.digest())
    == "374bd6e7e6a8246a3e3cbdf1cc36009a091ff58b9642641806481f1b245c920a"
}

// If this fails after a change to the words or the rules, new links that have been sent will
// change.
test "links with the new rules give the same transcripts, word for word" {
  var digest = Sha256()
  for seed in 0..512 {
    code = record(performed(drawn_signs(u32(seed), u8(seed / 2))))
    digest.add("{code}\n{transcript.text(replay(code) else panic("the link was refused"))}")
  }

  expect codec.hex(digest.digest())
    == "89502b6e62c0047fec54516f548e7180537452c4b952bafe4bfb46ac4cb99f85"
}
