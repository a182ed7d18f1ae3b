// The signs that a thread has had since the one that opened it, for the board and the credits.
import ../broadcast
import ../threads

pub view LaterSigns(thread: Int) {
  live signs = threads.later_signs(broadcast.performance, thread)

  if not @signs.is_empty() {
    <small class="later">
      "then "
      for i, sign in @signs key i {
        if i > 0 { ", " }
        <span class="tint-{sign.name}">{sign.label}</span>
      }
    </small>
  }
}
