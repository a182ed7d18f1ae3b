import ./rehearsal { most_ad_libs, performed }
import ./script { Part, say }
import ./signs { BySign }

// Each twist's lines are named after their topic and sign, as in "milk gasp turn".
fn fresh(topic: Str, needs: Role) -> Part {
  :fresh(BySign {
    laugh: named("{topic} laugh", needs),
    gasp: named("{topic} gasp", needs),
    applaud: named("{topic} applaud", needs),
    sigh: named("{topic} sigh", needs),
    boo: named("{topic} boo", needs),
  })
}

fn named(title: Str, needs: Role) -> Twist {
  turn = say(:edith, needs, "{title} turn")
  Twist { title, cover: "{title} cover", turn, payoff: say(needs, :edith, "{title} payoff") }
}

fn cue(scene: Scene, on_stage: [Role], topic: Str, part: Part) -> Cue {
  Cue { scene, on_stage, topic, speech: say(:edith, :walter, topic), part }
}

const wordings = BySign<Text> {
  laugh: "funny",
  gasp: "odd",
  applaud: "fine",
  sigh: "sad",
  boo: "bad",
}

// The milk's thread needs June, the shed's needs only Walter, and the clock's needs June too.
const sketch: Script = [
  cue(:kitchen, [:edith, :walter], "milk", fresh("milk", :june)),
  cue(:kitchen, [:edith, :walter], "shed", fresh("shed", :walter)),
  cue(:kitchen, [:edith, :walter, :june], "clock", fresh("clock", :june)),
  cue(:garden, [:edith, :walter], "milk", :callback(wordings, details: wordings)),
  cue(:parlour, Role.all, "kettle", fresh("kettle", :vera)),
]

// The milk's turn needs June, who doesn't come on in scene one, so its callback is heard first.
const two_line_sketch: Script = [
  cue(:kitchen, [:edith, :walter], "milk", fresh("milk", :june)),
  cue(:parlour, Role.all, "milk", :callback(wordings, details: wordings)),
]

fn played(signs: [Sign?], rules: Rules = :building) -> Show { performed(signs, rules, sketch) }

fn words(show: Show) -> List<Text> { show.lines.map(line => line.speech.words) }

test "with no signs, the actors keep to the script" {
  expect words(played([])) == ["milk", "shed", "clock", "milk", "kettle"]
}

test "a line keeps the first meaning that it's given" {
  var show = Show(sketch)
  expect show.light(:gasp)
  expect not show.light(:laugh) and not show.light(:gasp)
  expect show.last_line().meaning?.twist.cover == "milk gasp cover"
  expect show.open_threads() == [0]
}

test "a later scene goes back to a topic in words that suit its meaning" {
  expect words(played([:sigh]))
    == ["milk", "shed", "clock", "milk sigh turn", "sad", "kettle", "milk sigh payoff"]
}

test "the oldest thread goes first, but one that can't be played holds up no other" {
  expect words(played([:gasp, :laugh, none, :boo])) == [
    "milk",
    "shed",
    "shed laugh turn",
    "clock",
    "milk gasp turn",
    "clock boo turn",
    "odd",
    "shed laugh payoff",
    "kettle",
    "milk gasp payoff",
    "clock boo payoff",
  ]
}

test "in an old show, a sign on an ad-lib opens a thread, and leaves its topic's meaning alone" {
  show = played([:gasp, none, none, :laugh], :separate)
  expect show.sign_for("milk") == :gasp and words(show).has("odd")
  expect show.lines.filter_map(line => line.ad_lib_for) == [0, 0, 3]
}

test "in an old show, a sign on an ad-lib is paid off with a line about that ad-lib's thread" {
  // The milk's turn is the fourth line, and comes after the script's line about the clock.
  show = played([:gasp, none, none, :laugh], :separate)
  payoff = show.lines.first_where(it => it.ad_lib_for == 3) else panic("it was never paid off")
  expect payoff.topic == "milk" and payoff.speech.words.contains("your bit about milk")
  expect payoff.speech.speaker == :june and payoff.speech.listener == :edith
}

test "a sign on a callback doesn't give a meaning to a topic that was let pass" {
  show = played([none, none, none, :boo])
  expect show.lines[3].meaning?.twist.title == "Edith isn’t sorry" and show.sign_for("milk") is none
}

test "when an old show's time runs out, the credits roll with threads still open" {
  show = played(List<Sign?>.filled(99, :boo), :separate)
  expect show.lines.size == sketch.size + most_ad_libs

  // The signs asked for 35 lines, so the nine newest threads go without.
  expect show.open_threads() == [22, 23, 24, 25, 26, 27, 28, 29, 30]
}

test "nothing can be lit or said once the credits roll" {
  var show = played([])
  expect not show.light(:applaud) and show.open_threads().is_empty()
  show.advance()
  expect show == played([])
}

test "a sign's first eight stock twists are all different" {
  show = played(List<Sign?>.filled(99, :laugh), :separate)
  covers =
    show.lines.filter_map(line => line.meaning).filter(it => it.is_stock).map(it => it.twist.cover)
  expect Set.of(covers[..8]).size == 8 and covers[8] == covers[0]
}

test "the sign that opened a thread plays it up on each of its own lines, and costs nothing" {
  // The milk's turn, its callback and its payoff are the fourth, fifth and seventh lines.
  show = played([:gasp, none, none, :gasp, :gasp, none, :gasp])
  expect words(show) == words(played([:gasp]))
  expect show.lines.map(line => line.later?.thread) == [none, none, none, 0, 0, none, 0]
  expect show.lines.count(line => line.meaning is not none) == 1 and show.open_threads() == []
}

test "a line keeps the first later sign that it's given" {
  var show = Show(sketch)
  expect show.light(:gasp)
  for _ in 0..3 { show.advance() }
  expect show.light(:gasp) and not show.light(:boo) and show.last_line().sign() == :gasp
}

test "a reply goes back from the listener, ahead of a turn that's still owed" {
  var show = Show(two_line_sketch)
  expect show.light(:gasp)
  show.advance()
  expect show.effect(:gasp) == :plays_up and show.effect(:boo) == :complicates and show.light(:boo)
  while not show.is_over { show.advance() }
  reply = show.lines[2]
  expect reply.is_reply and reply.speech.speaker == :walter and reply.speech.listener == :edith
  expect words(show)[3..] == ["milk gasp turn", "milk gasp payoff"]
}

// The sketch with a line on air for each entry of `signs`.
fn played_so_far(signs: [Sign?], rules: Rules = :building) -> Show {
  var show = Show(sketch, rules)
  for at, sign in signs {
    if at > 0 { show.advance() }
    if sign is some(lit) { expect show.light(lit) }
  }

  show
}

test "signs are taken back one at a time, latest first, and the play stays where it is" {
  var show = played_so_far([:gasp, :boo])
  expect show.take_back() and show == played_so_far([:gasp, none])
  expect show.take_back() and show == played_so_far([none, none])
  expect not show.take_back() and show == played_so_far([none, none])
}

test "a line whose sign was taken back can have another" {
  var show = played_so_far([:laugh])
  expect show.take_back() and show.light(:gasp) and show == played_so_far([:gasp])
}

test "a sign stays once its thread has had a line, and so do the signs before it" {
  // The third line is the shed's turn, and the milk's is still waiting for June.
  var show = played_so_far([:gasp, :laugh, none], each(Rules.building, :separate))
  before = copy show
  expect not show.take_back() and show == before
}

test "a sign stays once a callback has recalled it" {
  var show = Show(two_line_sketch)
  expect show.light(:gasp)
  show.advance()
  expect words(show) == ["milk", "odd"] and not show.take_back()
}

test "a complication can be taken back until its reply, and a sign that plays up at any time" {
  // The fourth line is the milk's turn.
  var complicated = played_so_far([:gasp, none, none, :boo])
  expect complicated.take_back() and complicated == played_so_far([:gasp, none, none, none])
  expect played_so_far([:gasp, none, none, :boo, none]).line_to_take_back() is none

  var played_up = played_so_far([:gasp, none, none, :gasp, none, none, none])
  expect played_up.last_line().speech.words == "milk gasp payoff" and played_up.take_back()
  expect played_up == played_so_far([:gasp, none, none, none, none, none, none])
}

test "nothing can be taken back once the credits roll" {
  var show = played([:gasp, none, none, :gasp])
  expect not show.take_back() and show == played([:gasp, none, none, :gasp])
}
