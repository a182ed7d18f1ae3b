// Everything that the studio can sound.
import ../cast { Role }
import ../signs { Sign }
import ./crowd
import ./organ { Tune }
import ./tape { Tape }
import ./voices

pub type Clip = reaction(Sign, seed: Int) | speech(Role, words: Text, after: Sign?) | music(Tune)

pub fn render(clip: Clip) -> Tape {
  match clip {
    :reaction(sign, seed) => crowd.reaction(sign, seed)
    :speech(role, words, after) => voices.speak(role, words, after)
    :music(tune) => organ.perform(tune)
  }
}
