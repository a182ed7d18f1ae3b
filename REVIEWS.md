# Reviews

## 2027-01-09, at 4bbd604

One small bug, in the layout. None was found in the rules, the links or Take back.

### The bug: on a small touch screen, the signs run off the bottom

- **Input.** In Chromium, emulate a phone with touch, at 320 × 560. Open
  `?signs=2goooooooooooooooooooooooo`, and press Watch the rerun.
- **Right answer.** README.md has the controls, stage, words and signs in view together at this
  size, “in a rerun too”, and the ticket asks that a small phone still fits.
- **What it did.** The controls take three rows. Only the top 16 of each sign’s 54 pixels show, so
  no sign can be read without scrolling. 320 × 568 is much the same. Without touch, both sizes fit.
- **In a show of your own,** with touch at 360 × 560 or 375 × 553, the signs just show, but the row
  beneath them doesn’t. Open `?so-far=2gooo` and press Carry on: “free” and “costs a line” are off
  the screen.

### For the owner to decide

1. **Take back often can’t be used once the next actor is speaking,** which is a case that the
   ticket asks for. README.md’s question is about this. Light Laugh at line 2, and press T during
   line 3, “So what have you been creosoting…”. The laugh stays, and nothing says why but a dimmed
   button. Of the 115 possible first signs, 60 are too late by the next line. The only way out is a
   new show.
2. **A show’s address is its only copy, so Back can cost you one.** Finish two shows, go Back to the
   first, and press Put on a new show. The second is gone from the tab’s Back and Forward, with no
   warning. That’s how browsers work, but the page doesn’t say to copy the link first.
3. **Nobody has listened to the sound, or tried Read aloud with a real voice.** Nor could this
   review.

### What was tried

All of it was on the built page, in Chromium, with the real clock.

- 77 random shows, under the new rules and the old, with 760 signs taken back, 365 refused, and
  reloads along the way. After each step, the speaker, written words, cards, figures, prices, Take
  back button and address matched a separate model made from README.md’s rules. Each show’s link
  gave the same credits and transcript.
- Links that were damaged, overlong or had tracking parameters, and Copy link from a subfolder. The
  copied and downloaded transcripts of a 49-line show had every line that the page had.
- Enter held down on Take back, a double click on it, Caps Lock, and five notices in quick
  succession. Hiding the tab, leaving the site and coming back, and Back straight after a sign.
- Four shows wound through with N. After about 50 changes in ten seconds the address lags by half a
  second, but no show was lost.
- README.md’s 39 window sizes, with touch and without. The caption at every step of 36 busy shows,
  in three small windows. When sounds start and stop, and Read aloud in a browser with no voices.
- Slips planted in a copy, to see what the proofs notice. All 111 claims still held with the wrong
  sign’s stock twists and patterns, speakers and listeners swapped, every link of over two lines
  refused, wrong words on a card, and the wrong threads under “Left unresolved” in the copied
  transcript. Those jobs are left to the tests.
