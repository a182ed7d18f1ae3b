# Laugh, Gasp, Applaud

It’s 1957, and *An Ordinary Saturday* is going out live. Nothing happens in it. But you work the
signs above the seats, and the actors believe the audience: a gasp makes the milk a clue, and a
laugh makes the proposal a joke. They then have to pay it all off before the credits.

The page is written in Stet, whose pages are experimental. It has only been tried in Chromium.

    stet run --watch    # serves it at http://127.0.0.1:8080, and needs Node 22.15 or later
    stet test           # runs the tests
    stet prove          # proves the claims
    stet release        # writes the site to site/dist

## How to use it

Press **Go on air**. After a line, click a sign or press **1** to **5**. A sign that you press
during a line waits for its end, and pressing it again takes it back.

- **Hold** (H) stops the show after each line, as does hiding the tab. **Next** (N) skips ahead.
  N is the only key that repeats when it’s held down.
- **Take back** (T) cancels a sign that’s standing by, or else takes back the latest that was lit. A
  notice over the stage names the sign and whose line it was. The button is dimmed when there’s none
  that it can take back, and in a rerun. If it’s too late for the latest sign, T or the dimmed
  button says so in a notice, and changes nothing. With no sign lit, or in a rerun, there’s no
  notice.
- The board shows each open thread, and what it’s waiting for. One is only “Up next” if its line
  will be the next that’s heard, counting any sign that’s standing by. During a scene’s card it’s
  “Ready, once the scene opens”.
- A thread’s card and its entry in the credits show the later signs that it has had, in order. Lines
  owed includes replies.
- During a thread’s own line, each sign says whether it’s free or costs a line, until that line is
  over, and in a rerun too. Once one is lit, the caption says whether it played the thread up or
  complicated it.
- The credits come with a review, and a transcript to copy or download. Their address is a link to
  that show, which a friend can read or watch as a rerun. A printout has the review, the credits
  and the whole transcript, either way up.
- A show is kept in its address as it goes. After a reload you can **Carry on** from the line that
  was on air, and Back from a new show returns to the one before.
- The page synthesizes the crowd, the organ and the actors’ wordless voices itself. **Read aloud**
  has the browser speak the real words, if it can. **Mute** (M) silences everything.

### Limits

- **A callback goes by its topic’s sign, even after a payoff.** So it can seem to forget a payoff
  that has just been heard. New words would change the transcripts of links that have been shared.
- **Keys go by their character,** and not by their place. On a French keyboard 1 to 5 need Shift,
  and with a Russian layout T does nothing. The buttons always work.
- **A show’s address is its only copy.** So copy the link before going Back and starting another,
  which drops the later show from the tab’s history.

## The rules

1. **A line gets at most one sign.** Its speaker carries straight on to justify it. Unless the line
   is a thread’s own, that gives it a meaning and opens a thread, which is owed one or two more
   lines.
2. **Later scenes respect a meaning.** A thread’s lines are written for it. Six scripted lines go
   back to an earlier topic, in words that depend on what it meant, and costumes stay changed.
3. **A sign on a thread’s own line goes to that thread.** Those are its ad-libs, and the callback
   that recalls it. The sign never opens a thread, changes what one means, or reopens one that’s
   been paid off. It counts for costumes, billing and the headline.
   - It **complicates** the thread if that’s still open after the line, was opened by a different
     sign, and hasn’t been complicated before. The line’s listener then owes its speaker a reply,
     which is the thread’s next line, ahead of any turn or payoff.
   - Otherwise it **plays the thread up**, and costs nothing. So a sign on a payoff is always free.
4. **The next line goes to the open thread that has waited longest and can be played now.** If none
   can be played, the script goes on.
5. **The credits list every thread left unresolved,** once each.
6. **A link always gives the same transcript,** word for word. Links from before rule 3 keep the old
   rules for reading, reruns and Carry on: every sign opens a thread, with a stock twist on an
   ad-lib or a callback. Every new show has the new rules, and the code in its link begins with a 2.
7. **The latest sign can be taken back, until a later line depends on it.** The show and its link
   are then just as if that sign had never been lit. One press takes back one sign at most.
   - If its line is still on air, the crowd and the actor stop, and the line has a full pause for
     any sign. Otherwise the line counts as let pass, and whoever is speaking carries on.
   - A line depends on the sign that opened its thread, and a reply on the sign that called for it.
     So does a line that was only said because a waiting reply held up that thread’s turn or payoff.
   - A sign that has to stay keeps all the earlier ones too.

In more detail:

- The justification is the rest of the same speech. It takes no sign, and never waits its turn.
- A thread has waited since the sign that opened it, whatever lines or signs it has had since.
- A thread can be played when its next line’s speaker and listener are on stage, and there’s time.
  A payoff also waits for the scene after its sign, unless that was the last.
- There’s time for 5 ad-libs by the end of scene one, 14 by the end of scene two, and 26 in all.
  Replies count, and the actors can run out of time.
- A callback whose topic was let pass recalls no thread. A sign on it opens one with a stock twist
  about the remark. Each sign has eight, which only an old show can use up and repeat.
- The answer to a later sign picks up a detail of the line that was just said. A reply squares the
  two signs, and picks up a detail from the thread’s opening. Neither gives away or contradicts a
  payoff.
- A laugh at any of the 85 written payoffs has an answer of its own. The other answers and the
  replies come from patterns. An answer’s doesn’t return within eight lightings of its sign, and a
  reply’s doesn’t return at all. Nobody says the same words twice in a new show.

## What’s proved, and what’s tested

A *twist* is the story that a sign gives a line: a justification, perhaps a middle line called a
*turn*, and a *payoff*. An *ad-lib* is a turn, a payoff or a reply. A *callback* is a scripted line
that goes back to an earlier topic.

These are proved for any signs, under the new rules and the old, and for any script that ends in
scene three with everyone on stage.

**Signs**

- Until the credits, the latest line can be given a sign if it has none. No other line can.
- Unless a sign is taken back, nothing changes it, or what it made its topic mean.
- A show keeps the rules that it began with.
- In a new show, a sign on a thread’s own line goes to that thread and opens no other. Any other
  sign opens a thread, as every sign does in an old show. A thread that’s paid off never reopens.
- A sign on a line that brings up a topic gets the twist that was written for that line and sign.
  Any other sign that opens a thread gets a stock twist, which costs one line.
- A sign complicates a thread just when rule 3 says so, and then costs one reply, from the line’s
  listener to its speaker. Otherwise a sign on a thread’s own line is free. The price that’s worked
  out beforehand is right, and lighting a sign changes none of the five prices.
- A laugh at a payoff gets that payoff’s own answer, if it has one. Every other answer to a sign on
  a thread’s own line comes from a pattern, as does every reply.

**Taking back**

- Only the latest sign goes, with its justification and any reply that’s owed for it. No line that
  was said changes.
- It never leaves an ad-lib or a callback without its thread, or a reply without its sign. The lines
  that were said still keep to rule 4.
- Until the credits, the latest sign can always go if it’s on the latest line, played a thread up,
  or opened a thread that has had no line yet. That an earlier line’s complication can go whenever
  rule 7 allows is only tested.

**The order of lines**

- The next line comes from the oldest thread that can be played, and otherwise from the script. The
  credits roll just when there’s neither.
- The script’s lines come in order, once each. A callback has the wording for its topic’s sign, or
  its plain words if the topic was let pass.
- A thread’s turn comes before its payoff, and the payoff is its last ad-lib. The payoff waits for
  the scene after its sign, unless that was the last. A reply that’s owed goes ahead of both,
  needn’t wait for a scene, and is never said twice.
- An ad-lib’s speaker and listener are on stage.
- There are at most 5 ad-libs by the end of scene one, 14 by the end of scene two, and 26 in all. If
  a show ends with fewer than 26, every thread was paid off.

**The lists and figures that the page is drawn from**

- Every thread is listed once, oldest first: as paid off if it has had all its lines, and otherwise
  as open or unresolved. Its later signs are listed in order.
- Lines owed is what the threads still need, with replies. Lines to spare is what’s left of the 26.
- Whatever a thread is waiting for, whether an actor, a scene or time, really is in its way.
- An ad-lib or a callback is matched to the right thread, for its caption.
- The transcript has every line once, in order, with its sign and justification.
- A costume comes from just the signs that the actor’s own lines have had.

**Links**

- The code in a link records the show’s rules, and each line’s sign.
- If a code is accepted, it gives this play under those rules, with just those signs. If it’s from
  the credits, the show is finished.

**Where the proofs stop**

- They don’t cover what the page draws, plays, copies or downloads, or when it lights a sign and
  moves on.
- They don’t cover the writing. It isn’t proved that a stock twist or a pattern suits its sign,
  picks up its topic or detail, or avoids repeating. Nor is it proved that a written line goes to
  the actor who is named for it, or that the play’s scenes are in order.
- They don’t say that a link will be accepted. So rule 6, that a link always gives the same
  transcript, is only tested. So is the part of rule 7 that says that a sign leaves no trace once
  it’s taken back.

These are only tested:

- **Whole performances** of the real play are compared, line for line, with a plain model that’s
  given only the signs and which rules to follow. It shares the play’s words, the stock twists and
  the patterns with the real show.
- **Taking back.** At every line of drawn shows, a sign can go just when the model says the same
  lines without it, and the show and its link are then the model’s. Three shows with many signs
  taken back have the right notice at each press, and end with the same credits, review and
  transcript as their links. Page tests cover one sign for each press, a sign that’s standing by,
  the full pause, who is cut off, and that a refusal changes nothing.
- **The words.** Each topic is brought up once, each callback has different words for each sign, and
  each sign has eight stock twists of its own, whose payoffs name the topic. Each detail shares a
  word with its own line, and has none that its payoff is keeping back. Each of the 85 payoffs has
  its own answer to a laugh. Every pattern is tried with every detail, and no two come out the same.
- **Repeats.** In drawn shows, and 25 with a sign on every line, nothing is said twice and no
  pattern returns within eight lightings of its sign.
- **Links.** A show’s code is accepted, at any line or at the credits, and gives that same show. The
  transcripts of 512 old links, which have all 85 payoffs, are pinned to what the old program wrote.
  So are those of 512 new ones, to warn of a change that would alter them.
- **Keeping a show.** Each is as it was left, after drawn runs of reloads, reruns, new shows, Back
  and Forward.
- **Reruns.** A rerun ends with the transcript that was shared, whether it’s left alone or its
  viewer presses keys.
- **The page.** Three new shows and an old one, and their reruns, are read back after every line,
  for the caption, the signs’ labels, voice, costumes and board, and at the end for the credits and
  transcript. A thread that’s up next is compared with the line that follows. Other tests cover the
  controls, keys that are held down, the timing and the review.
- **The layout.** The controls, stage, words, signs and their labels are in view together in 46
  sizes of window, from 320 × 560 and 568 × 320 up, with touch and without, and in a rerun too. With
  touch, every button is at least 36 pixels each way. A notice hides none but the stage. In five
  sizes, the picture has just those who are on stage, at each entrance and exit.
- **Printing.** With the print styles, nothing in the review, the credits or the transcript is cut
  off on five sizes of paper, either way up. Splitting that into sheets was only checked by hand.
- **Read aloud.** With a fake voice, two voices never talk at once, whatever the listener presses.
- **The page’s state** has four `tested claim`s in `broadcast.stet`, which page tests check after
  each event: a rerun matches its original so far, the credits are up just when the show is over,
  the studio reacts just when the line has a sign, and the address has the show’s signs. The
  released page doesn’t check them.

No check can tell whether an answer justifies its sign, or whether the jokes agree with each other
or are any good. The sound has been measured for pitch, level and timing, and once by hand for falling
silent at Take back, but nobody has listened to it. **Read aloud** has been tried with a fake, and
in a browser that has no voices, but never with a real voice.

## The code

It’s all in `site/src`.

| | |
|-|-|
| `show`, `script`, `threads` | The rules |
| `play/`, `stock`, `patterns` | The words. A link holds only its rules and signs, so changing who says what, or when, can break links |
| `broadcast` | The page’s state, its address, and the pace of the show |
| `critic`, `billing`, `transcript`, `recording` | The review, the cast list, the transcript and the link |
| `stage/`, `views/` | The picture, and the rest of the page |
| `sound/` | The synthesizer, and the port that plays it |

The page uses Stet’s look, icons, shortcuts and toasts. It leaves out extra/data_table, since the
credits are lists with nothing to sort, extra/panes, since nothing needs resizing, and the dialog
widget, since nothing should interrupt a live show.
