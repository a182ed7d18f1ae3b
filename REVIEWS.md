# Reviews

## 2027-01-09, at 4bbd604

One small bug, in the layout. None was found in the rules, the links or Take back.

### The bug: on a small touch screen, the signs run off the bottom

- **Input.** In Chromium, emulate a phone with touch, at 320 × 560. Open
  `?signs=2goooooooooooooooooooooooo`, and press Watch the rerun.
- **Right answer.** README.md has the controls, stage, words and signs in view together at this
  size, “in a rerun too”, and the ticket asks that a small phone still fits.
- **What it did.** The controls take three rows. Only the top 16 of each sign’s 54 pixels show, so
  no sign can be read without scrolling. 320 × 568 is much the same. Without touch, both sizes fit.
- **In a show of your own,** with touch at 360 × 560 or 375 × 553, the signs just show, but the row
  beneath them doesn’t. Open `?so-far=2gooo` and press Carry on: “free” and “costs a line” are off
  the screen.

### For the owner to decide

1. **Take back often can’t be used once the next actor is speaking,** which is a case that the
   ticket asks for. README.md’s question is about this. Light Laugh at line 2, and press T during
   line 3, “So what have you been creosoting…”. The laugh stays, and nothing says why but a dimmed
   button. Of the 115 possible first signs, 60 are too late by the next line. The only way out is a
   new show.
2. **A show’s address is its only copy, so Back can cost you one.** Finish two shows, go Back to the
   first, and press Put on a new show. The second is gone from the tab’s Back and Forward, with no
   warning. That’s how browsers work, but the page doesn’t say to copy the link first.
3. **Nobody has listened to the sound, or tried Read aloud with a real voice.** Nor could this
   review.

### What was tried

All of it was on the built page, in Chromium, with the real clock.

- 77 random shows, under the new rules and the old, with 760 signs taken back, 365 refused, and
  reloads along the way. After each step, the speaker, written words, cards, figures, prices, Take
  back button and address matched a separate model made from README.md’s rules. Each show’s link
  gave the same credits and transcript.
- Links that were damaged, overlong or had tracking parameters, and Copy link from a subfolder. The
  copied and downloaded transcripts of a 49-line show had every line that the page had.
- Enter held down on Take back, a double click on it, Caps Lock, and five notices in quick
  succession. Hiding the tab, leaving the site and coming back, and Back straight after a sign.
- Four shows wound through with N. After about 50 changes in ten seconds the address lags by half a
  second, but no show was lost.
- README.md’s 39 window sizes, with touch and without. The caption at every step of 36 busy shows,
  in three small windows. When sounds start and stop, and Read aloud in a browser with no voices.
- Slips planted in a copy, to see what the proofs notice. All 111 claims still held with the wrong
  sign’s stock twists and patterns, speakers and listeners swapped, every link of over two lines
  refused, wrong words on a card, and the wrong threads under “Left unresolved” in the copied
  transcript. Those jobs are left to the tests.

## 2027-01-09, a second look, at 8f4510c

No new bug. The code hasn’t changed, so the bug and the three points above are still open. That bug
reaches a little further than it says: with touch, sideways at 568 × 320, 667 × 375 or 844 × 390,
the row of prices runs 2 pixels off the bottom. On an upright phone up to 412 wide, a notice overlaps
Read aloud and Mute by 2 pixels.

### For the owner to decide

1. **Printing the credits sideways loses most of the transcript, with no warning.** Open `?signs=2`
   followed by 49 l’s, and print it. Upright on A4, it takes seven pages. In landscape there’s one
   page, with room for the first few lines. The page doesn’t offer printing, and Download works.
2. **Three callbacks seem to forget a payoff that has just been heard.** Each keeps to its sign’s
   meaning, so rule 2 holds, and README.md says that no check covers this. New wording would change
   the transcripts of links that have been shared, against rule 6.
   - `?signs=2oooosoooooooooooooooooooo`: at line 13, Walter at last asks Vera to stay. At line 14,
     Edith has taken down the calendar “so you needn’t look at Thursday”.
   - `?signs=2ooooobooooooooooooooooooo`: at line 14, June has given the nurse her bicycle back. At
     line 16, she’s going back for the bell.
   - `?signs=2ooaoooooooooooooooooooooo`: at line 14, June has given Canada its freedom. At line 22,
     Vera still wonders whether to curtsey.
3. **Once a later sign is lit, its label names a meaning that it didn’t give.** Open `?so-far=2gooo`,
   press Carry on, and light Laugh. The lit sign changes from “costs a line” to “a joke”, while the
   milk rightly stays “a clue” on the board.
4. **The keys go by the character, and not by its place.** On a French keyboard, 1 to 5 need Shift.
   With a Russian layout, T does nothing.
5. **Back can drop a show’s last lines while its address lags,** which the review above saw it do. A
   script played 49 lines in a few seconds and went Back at once from the credits, and the tab’s
   history kept only 41. Three shows wound through with N at a keyboard’s own rate lost nothing.

### What was tried

All of it was on the released page, in Chromium.

- All 85 twists, the callbacks, the stock twists and the patterns were read for lines that clash
  when they come in another order.
- 40 random shows were played on a build of c68188c, from before rule 3. Their links give the same
  transcript, review and credits today.
- About 9,000 random steps on a clock at 20 times the speed, mixing signs, Take back, Hold, Mute,
  Read aloud, reruns, a hidden tab, Back and Forward. The fake voice was sometimes slow, failed or
  never ended. Nothing panicked or stalled, and Read aloud never spoke over itself or while muted.
  At the credits, 116 times, the address gave the same transcript. None of about 1,500 sounds was
  silent or out of range, and the heap ended under 5 MB.
- Double clicks and taps on each button that changes the screen, Enter held down on five buttons,
  the number pad, Dvorak, and keys with Ctrl, Alt or Meta.
- The page at `index.html`, in folders with spaces, accents or a percent sign, and with a fragment.
  A script that’s slow to load, and a browser with no Web Audio, speech or clipboard API. Copying
  still works there.
- A processor six times slower, where the longest freeze was 0.4 seconds. Larger default fonts,
  forced colors, reduced motion, notices in 15 window sizes, and credits that come up while a phone
  is scrolled down to the board.
