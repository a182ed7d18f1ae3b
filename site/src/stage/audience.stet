// The back two rows of the audience, in silhouette.
import ../broadcast

const seats_in_row = 32
const seat_width = 56

table headgear(seat: Int) -> Str {
  0    => "M-21-20h42v-4h-9l-2-13h-20l-2 13h-9Z"
  2    => "M0-24a8 8 0 1 1 1 0Z"
  3    => "M-12-20v-13h24v13ZM8-30l12-16-6 18Z"
  5    => "M-14 0a9 9 0 0 1-2-17 12 12 0 0 1 16-12 12 12 0 0 1 16 12A9 9 0 0 1 14 0Z"
  else => ""
}

pub view Audience() {
  <svg
    class="audience doing-{broadcast.reaction?.name else "nothing"} tint-{broadcast.lit?.name else "none"}"
    viewBox="0 0 {seats_in_row * seat_width} 84"
    preserveAspectRatio="xMidYMax slice"
    aria-hidden="true"
  >
    for row in 0..2 {
      for seat in 0..seats_in_row { <Spectator row={row} seat={seat}/> }
    }
  </svg>
}

// Heights, hats and timing vary with the seat, in cycles that never line up.
view Spectator(row: Int, seat: Int) {
  x = seat * seat_width + row * seat_width / 2
  y = 46 + row * 22 + (seat * 7 + row) % 5 * 2

  <g
    class="row-{row}"
    transform="translate({x} {y})"
    style.animation-delay="{(seat * 37 + row * 90) % 260}ms"
  >
    <g class="person">
      <path class="arm left" d="M-17 18l-8-20 12-26"/>
      <path class="arm right" d="M17 18l8-20-12-26"/>
      <path d="M-25 60V22q0-13 18-15V0H7v7q18 2 18 15v38Z"/>
      <ellipse cy="-10" rx="13" ry="15"/>
      <path d={headgear((seat * 3 + row * 4) % 7)}/>
    </g>
  </g>
}
