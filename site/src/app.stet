import site
import widgets/shortcuts { Command }
import widgets/toasts
import ./broadcast
import ./signs { Sign }
import ./stage/audience { Audience }
import ./stage/stage { Stage }
import ./views/board { Board }
import ./views/caption { Caption }
import ./views/credits { Ending }
import ./views/desk { Desk }
import ./views/sign_bank { SignBank }

const config = site.Config { base: "./" }

type Key = light(Sign) | hold | next

fn commands() -> List<Command<Key>> {
  if not broadcast.is_on_air { return [] }
  Sign.all.map(sign => Command { id: Key.light(sign), label: sign.label, keys: "{Int(sign) + 1}" })
    + [
      Command { id: Key.hold, label: "Hold", keys: "h" },
      Command { id: Key.next, label: "Next", keys: "n" },
    ]
}

view Page() {
  var listener = shortcuts.Listener()

  <div
    class="studio dark"
    on.keydown={match @listener.press(event, commands()) {
      :light(sign) => broadcast.press(sign)
      :hold => broadcast.toggle_hold()
      :next => broadcast.skip()
      none => return
    }}
  >
    <Desk/>
    if broadcast.phase == :credits { <Ending/> } else { <Floor/> }
    <toasts.ToastList/>
  </div>
}

view Floor() {
  <main class="floor">
    <Stage/>
    <Caption/>
    <SignBank/>
    <Audience/>
  </main>
  <Board/>
}
