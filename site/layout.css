/* Where everything goes. Every breakpoint is in this file, so the sheet beside each view has only
   its wide layout.

   Layout    Window                     What it does
   wide      any other                  The board is beside the floor, and the page doesn't scroll.
   narrow    up to 56rem wide           The board is below, and the controls are under the title.
   upright   portrait, up to 34rem      As narrow, but the controls take two rows.
   sideways  landscape, up to 35rem     The caption is beside the stage, and the board is below.
             tall                       It can be narrow too, and then its own rules win.

   In each, the desk, the stage, the caption and the signs have to be in view together. Where the
   page scrolls, the stage gets what the other three heights leave. So these change together:

   --desk-height     has room for the desk's padding, and its rows of touch-sized buttons (desk.css).
   --caption-height  has room for the fullest caption, at that layout's size of type.
   --signs-height    has room for the bank's padding, a lamp and its legend (sign_bank.css).

   src/layout.tests tries the tightest windows beside these breakpoints, so move those with them.
   The views' sheets come after this one, so a selector here has to be more specific than theirs. */

/* Wide. */
.studio {
  --desk-height: 3rem;
  --caption-height: 8.25rem;
  --lamp-padding: 0.7rem;
  --rest-of-signs: 4.85rem;
  --signs-height: calc(var(--rest-of-signs) + 2 * var(--lamp-padding));
  --room: calc(100dvh - var(--desk-height) - var(--signs-height));
  display: grid;
  grid-template: auto minmax(0, 1fr) / minmax(0, 1fr) clamp(17rem, 24vw, 24rem);
  height: 100dvh;
  min-height: 36rem;
}

/* A very full caption takes more than its height from the stage. */
.floor {
  display: grid;
  grid-template: minmax(0, 1fr) minmax(var(--caption-height), max-content) / 100%;
  overflow: hidden;
}

/* In the corner, a notice would hide the signs just as they're needed. So during the show the
   newest one goes over the stage. */
.studio:has(.on-air) .toasts { --toasts-inset: var(--desk-height) auto auto 0.5rem }
.studio:has(.on-air) .toast ~ .toast { display: none }

/* Just past 56rem, a rerun's six touch-sized buttons only fit beside the title with less padding.
   60rem leaves some slack for a wider font. The narrower layouts keep this too. */
@media (max-width: 60rem) {
  #desk .controls button { padding-inline: 0.35rem }
}

/* Narrow. */
@media (max-width: 56rem) {
  .studio {
    --desk-height: 4.75rem;
    --caption-height: 10.5rem;
    --rest-of-signs: 4.35rem;
    display: block;
    height: auto;
  }

  .floor {
    grid-template-rows:
      clamp(7.5rem, var(--room) - var(--caption-height), min(64vw, 45dvh))
      var(--caption-height);
  }

  #desk { flex-wrap: wrap; justify-content: space-between }
  #desk .controls { width: 100%; justify-content: space-between }

  .floor .caption { padding: 0 0.75rem; font-size: 1.15rem }
  .caption :is(.slug, .earlier, .reaction, .prompt) { font-size: 0.85rem }

  .bank .lamp { border-width: 2px; font-size: 3.3cqi; letter-spacing: 0 }
  .bank .legend { font-size: 0.72rem }
  .bank kbd { display: none }

  .studio .ending { display: block }
  .ending .roll { font-size: 1rem }
  .roll :is(.unresolved, .resolved) li { grid-template-columns: 5fr 2fr }
  .ending .paper { --names: 4.5rem; font-size: 0.85rem }
}

/* Upright. The controls go three to a row, so that the pace controls stay together. */
@media (max-width: 34rem) and (orientation: portrait) {
  .studio:has(.on-air) { --desk-height: 7.25rem }

  #desk { padding-inline: 0.5rem }
  #desk .controls { display: grid; grid-template-columns: repeat(3, auto); justify-content: stretch }
  #desk .controls button { padding-inline: 0.2rem }
  #desk .controls button:last-child { grid-column: 3 }
}

/* Sideways. The lamps are shorter, so that the longest captions keep their room. */
@media (max-height: 35rem) and (orientation: landscape) {
  .studio { --lamp-padding: 0.45rem; display: block; height: auto; min-height: 0 }
  .floor { grid-template: max(10rem, var(--room)) / minmax(0, 4fr) minmax(0, 5fr) }
  .floor > :is(.bank, .audience) { grid-column: 1 / -1 }
  .studio:has(.on-air) .toasts { max-width: 40vw }

  .floor .caption { padding: 0 0.75rem; font-size: 1.1rem }
  .caption :is(.slug, .earlier, .reaction, .prompt) { font-size: 0.85rem }
}

/* Paper can't be scrolled, so a printout of any width is one column, as long as it needs. */
@media print {
  .studio { display: block; height: auto }
}
