// The signs above the seats, which are the buttons too.
import ../broadcast
import ../show { Effect }
import ../signs { Sign }

pub view SignBank() {
  <div class="bank" role="group" aria-label="Audience signs">
    <div class="rail">
      if broadcast.is_waiting_for_sign and not broadcast.is_holding { <div class="fuse"></div> }
    </div>
    for sign in Sign.all { <SignButton sign={sign}/> }
  </div>
}

// On a thread's own line, a sign gives no meaning, so its legend has its price instead.
table price_for(effect: Effect) -> Text? {
  :opens       => none
  :plays_up    => "free"
  :complicates => "costs a line"
}

// A sign that's out of use isn't `disabled`, since that would take the keyboard's focus from it.
view SignButton(sign: Sign) {
  live is_lit = broadcast.lit == sign
  live is_standing_by = broadcast.standing_by == sign
  live effect = broadcast.performance.effect(sign)
  live price: Text? = if broadcast.is_line_on_air { price_for(@effect) } else { none }

  <button
    class="plain sign tint-{sign.name}"
    class.lit={@is_lit}
    class.standing-by={@is_standing_by}
    class.ready={broadcast.is_waiting_for_sign}
    aria-label={sign.label}
    aria-description={@price}
    aria-pressed={@is_lit or @is_standing_by}
    aria-disabled={broadcast.is_on_air and not broadcast.takes_sign}
    aria-keyshortcuts="{Int(sign) + 1}"
    on.click={broadcast.press(sign)}
  >
    <span class="lamp">{sign.label}</span>
    <span class="legend">
      <kbd>"{Int(sign) + 1}"</kbd>
      if @is_standing_by {
        "standing by"
      } else if @price is some(price) {
        <b class="price" class.free={@effect == :plays_up}>{price}</b>
      } else {
        {sign.meaning}
      }
    </span>
  </button>
}
