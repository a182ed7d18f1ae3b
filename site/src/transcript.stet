// A finished show, written out to be read by someone who wasn't there.
import ./play/saturday
import ./script { Scene }
import ./show { Line, Show }
import ./signs { Sign }
import ./threads

pub type Entry = heading(Scene) | direction(Text) | speech(Line) | reaction(Sign, cover: Text)

pub fn entries(show: Show) -> List<Entry> {
  // It has every line once, in order.
  claim result.filter(entry => entry is :speech(_)) == show.lines.map(line => Entry.speech(line))

  // A line with a sign is followed by its own sign and cover, and there are no other reactions.
  claim every at, entry in result {
    if entry is :speech(line) and line.meaning is some(meaning) {
      result.get(at + 1) == Entry.reaction(meaning.sign, meaning.twist.cover)
    } else if entry is :speech(line) and line.later is some(later) {
      result.get(at + 1) == Entry.reaction(later.sign, later.cover)
    }
  }

  claim result.count(entry => entry is :reaction(..))
    == show.lines.count(line => line.sign() is not none)

  var found = List<Entry>()
  for i, line in show.lines {
    invariant found.filter(entry => entry is :speech(_))
      == show.lines[..i].map(said => Entry.speech(said))
    invariant found.count(entry => entry is :reaction(..))
      == show.lines[..i].count(said => said.sign() is not none)

    if i == 0 or show.lines[i - 1].scene != line.scene { found.push(:heading(line.scene)) }
    if not line.direction.is_empty() { found.push(:direction(line.direction)) }
    found.push(:speech(line))
    if line.sign() is some(sign) and line.cover() is some(cover) {
      found.push(:reaction(sign, cover))
    }
  }

  found
}

pub fn heading(scene: Scene) -> Text { "Scene {scene.number}. {scene.title}" }

pub fn text(show: Show) -> Text {
  var out = "{saturday.title.upper_ascii()}\nAs broadcast live"
  for entry in entries(show) {
    out.add(match entry {
      :heading(scene) => "\n\n{heading(scene).upper_ascii()}"
      :direction(words) => "\n\n({words})"
      :speech(line) => "\n\n{line.speech.speaker.called.upper_ascii()}: {line.speech.words}"
      :reaction(sign, cover) => " [{sign.reaction.upper_ascii()}] {cover}"
    })
  }

  out.add("\n\nLEFT UNRESOLVED\n")
  unresolved = threads.unresolved(show)
  if unresolved.is_empty() { out.add("Nothing at all\n") }
  for thread in unresolved {
    out.add("- {thread.meaning.twist.title} ({thread.meaning.sign.meaning})\n")
  }

  out
}
