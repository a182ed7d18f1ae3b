// Everything that the studio can sound.
import ../signs { Sign }
import ./crowd
import ./tape { Tape }

pub type Clip = reaction(Sign, seed: Int)

pub fn render(clip: Clip) -> Tape {
  match clip {
    :reaction(sign, seed) => crowd.reaction(sign, seed)
  }
}
