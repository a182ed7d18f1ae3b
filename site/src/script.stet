// What a script is made of.
import ./cast { Role }
import ./signs { BySign, Sign }

// The slot has room for this many lines that aren't in the script.
pub const ad_lib_limit = 26

// A scene's allowance counts ad-libs from the start of the play, so unused time carries over.
pub table Scene | number: Int | title: Str              | allowance: Int {
  kitchen       | 1           | "The kitchen, morning"  | 5
  garden        | 2           | "The garden, afternoon" | 14
  parlour       | 3           | "The parlour, evening"  | ad_lib_limit
}

pub const first_scene = Scene.kitchen

// The last scene has nothing after it, so it's its own next.
pub table next_scene(scene: Scene) -> Scene {
  :kitchen => :garden
  else     => :parlour
}

// Each of a thread's own lines has a detail: something particular in its words, such as "the calf
// in the attic", for its speaker to pick up if it gets a sign.
pub data Speech { speaker: Role, listener: Role, words: Text, detail: Text = "" }

pub fn say(speaker: Role, listener: Role, words: Str, detail: Str = "") -> Speech {
  Speech { speaker, listener, words, detail }
}

// What the actors make of a line that gets a reaction. Its speaker carries straight on with the
// cover, which justifies the sign. The turn, if there is one, and the payoff are lines of their
// own, which have to wait.
pub data Twist {
  title: Text,
  cover: Text,

  // This is the cover's, and anyone may say it. A twist that goes straight to its payoff needs
  // none.
  detail: Text = "",
  turn: Speech? = none,
  payoff: Speech,

  // This is the cover for a laugh at the payoff. A stock twist has none.
  topper: Text? = none,
}

// A line either brings up a new topic, or goes back to one in words that depend on what it meant.
pub type Part =
  | fresh(twists: BySign<Twist>)
  | callback(wordings: BySign<Text>, details: BySign<Text>)

// A line of the script. `on_stage` is who is there once its direction has been followed.
pub data Cue {
  scene: Scene,
  direction: Text = "",
  on_stage: List<Role>,
  topic: Text,
  speech: Speech,
  part: Part,
}

// The line as it's spoken, given the sign that its topic got earlier in the play.
pub fn Cue.spoken(self, earlier: Sign?) -> Speech {
  claim result.speaker == @speech.speaker and result.listener == @speech.listener
  claim if @part is :callback(by_sign, detail_by_sign) and earlier is some(lit) {
    result.words == by_sign.get(lit) and result.detail == detail_by_sign.get(lit)
  } else {
    result == @speech
  }

  :callback(wordings, details) = @part else return @speech
  sign = earlier else return @speech
  Speech { ..@speech, words: wordings.get(sign), detail: details.get(sign) }
}

// With everyone there for the last line, no thread can be left waiting for somebody.
fn ends_together(cues: [Cue]) -> Bool {
  last = cues.last() else return false
  last.scene == :parlour and Role.all.all(role => last.on_stage.has(role))
}

pub type Script = List<Cue> where ends_together(it)
