import site
import widgets/shortcuts { Command }
import widgets/toasts
import ./broadcast
import ./signs { Sign }
import ./sound/loudspeaker { Loudspeaker, WebAudio }
import ./sound/mixer
import ./stage/audience { Audience }
import ./stage/stage { Stage }
import ./views/board { Board }
import ./views/caption { Caption }
import ./views/credits { Ending }
import ./views/desk { Desk }
import ./views/sign_bank { SignBank }

with Loudspeaker = WebAudio {}

const config = site.Config { base: "./" }

type Key = light(Sign) | hold | next | take_back | mute

fn commands() -> List<Command<Key>> {
  var found = Sign.all.map(sign => Command {
    id: Key.light(sign),
    label: sign.label,
    keys: "{Int(sign) + 1}",
  })

  found.push(Command { id: :mute, label: "Mute", keys: "m" })
  if broadcast.is_on_air {
    found.push(Command { id: :hold, label: "Hold", keys: "h" })
    found.push(Command { id: :next, label: "Next", keys: "n" })
    found.push(Command { id: :take_back, label: "Take back", keys: "t" })
  }

  found
}

fn obey(key: Key) {
  match key {
    :light(sign) => broadcast.press(sign)
    :hold => broadcast.toggle_hold()
    :next => broadcast.skip()
    :take_back => broadcast.take_back()
    :mute => mixer.toggle_mute()
  }
}

view Page() {
  var listener = shortcuts.Listener()

  // A key that's held down is one press, or it would undo itself. N repeats, to wind the show on.
  fn hear(event: KeyEvent) {
    key = @listener.press(event, commands()) else return
    if key == :next or not event.repeat { obey(key) }
  }

  <div class="studio dark" on.keydown={hear(event)}>
    <Desk/>
    if broadcast.phase == :credits { <Ending/> } else { <Floor/> }
    <toasts.ToastList/>
  </div>
}

view Floor() {
  <main class="floor">
    <Stage/>
    <Caption/>
    <SignBank/>
    <Audience/>
  </main>
  <Board/>
}
