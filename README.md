# Laugh, Gasp, Applaud

This web page puts you in a television studio in 1957, where *An Ordinary Saturday* is going out
live. Nothing happens in it. But you work the five signs above the seats, and the actors believe the
audience: a gasp makes the milk a clue, and a laugh makes the proposal a joke. They then have to pay
it all off before the credits, which leaves you a transcript to share.

## Put on a show

You need Stet, and Node 22.15 or later. Run this in the project’s folder:

    stet run --watch

1. Open <http://127.0.0.1:8080>, and press **Go on air**.
2. When Edith says “We’re out of milk again.”, click **Gasp**. The crowd gasps, and she goes on:
   “That’s nine pints since Thursday, Walter. And nobody in this house takes milk.”
3. Light no more signs. Wait for the credits, or press **Next** until they come.
4. Press **Copy link**, which gives you this:

       http://127.0.0.1:8080/?signs=2goooooooooooooooooooooooo

The link opens at that show’s credits, where you can read it, or watch it again as a *rerun*. After
the 2, it has a letter for each line. That’s the initial of the line’s sign, or an o if the line was
*let pass* with none. This address only works on your own machine. To send links to friends, run
`stet release`, and put the folder `site/dist` on a web host.

## The terms

- A *cover* is what a speaker says to justify a sign, such as Edith’s nine pints.
- A *topic* is what a line is about, such as the milk. A sign gives it a *meaning*, such as a clue.
- A *thread* is the story that follows from a meaning. After the cover, it may have a middle line
  called a *turn*, and it’s *open* until its last line, the *payoff*. Together, those words are a
  *twist*.
- A *reply* is an extra line that squares a thread’s first sign with a different one.
- An *ad-lib* is a turn, a payoff or a reply. Every other line is from the script.
- A *callback* is one of the six scripted lines that go back to an earlier topic.
- A thread’s *own lines* are its ad-libs, and the callback that recalls it. A sign on one of those
  is a *later sign*.

## The rules

1. **A line gets at most one sign,** and only while it’s the latest line. Its cover is the rest of
   the same speech, so that takes no sign and never waits. Unless it’s a later sign, it opens a
   thread.
2. **Later scenes respect a meaning.** A line that brings up a topic has a twist written for each
   sign, and a callback has words for each meaning. If its topic was let pass, a callback has plain
   words and recalls no thread. A sign on it then gets a *stock twist*, which is about the remark,
   and has no turn. An actor’s costume changes with each sign that their lines get, and stays so.
3. **A later sign goes to its line’s thread.** It never opens a thread, changes what one means, or
   reopens one that’s been paid off. It does count for costumes, and for the cast list and the
   review’s headline in the credits.
   - It *complicates* the thread if that’s still open after the line, was opened by a different
     sign, and hasn’t been complicated before. The line’s listener then owes its speaker a reply,
     which is the thread’s next line, ahead of any turn or payoff.
   - Otherwise it *plays the thread up*, which costs no line. So a sign on a payoff is always free.
4. **The next line goes to the open thread that has waited longest and can be played now.** If there
   is none, the script goes on, in order, and the credits roll when that has run out too.
   - A thread has waited since the sign that opened it, whatever lines or signs it has had since.
   - It can be played when its next line’s speaker and listener are on stage, and there’s time. A
     payoff also waits for the scene after its sign, unless that was the last.
   - There’s time for 5 ad-libs by the end of scene one, 14 by the end of scene two, and 26 in all.
     A thread is only left unresolved if all 26 have been used.
5. **The credits list every thread left unresolved,** once each and oldest first.
6. **A link always gives the same transcript,** word for word. Every new show has these rules, which
   is what the 2 in its link means. A link without it is from before rule 3, and keeps the old rules
   when it’s read, rerun or carried on. There, every sign opens a thread, with a stock twist on any
   ad-lib or callback.
7. **The latest sign can be taken back, until a later line depends on it or the credits roll.** The
   show and its link are then just as if that sign had never been lit.
   - If its line is still on air, the crowd and the actor stop, and the line has a full pause for
     any sign. Otherwise the line counts as let pass, and whoever is speaking carries on.
   - A line depends on the sign that opened its thread, and a reply on the sign that called for it.
     So does a line that was only said because a waiting reply held up that thread’s turn or payoff.
   - A sign that has to stay keeps all the earlier ones too.

### What the actors say

A later sign’s cover picks up a detail of the line that was just said, and a reply picks up one from
the thread’s opening. Neither gives away or contradicts a payoff. A laugh at any of the 85 written
payoffs has a cover of its own, called a *topper*. The other later signs’ covers, and the replies,
are made by putting the detail into a *pattern*.

Nobody says the same words twice in a new show. A cover’s pattern doesn’t return within eight
lightings of its sign, and a reply’s doesn’t return at all. Each sign has eight stock twists, which
only an old show can use up and repeat.

### What the page does

- **You light a sign** by clicking it, or with the keys 1 to 5. One that you press during a line is
  *standing by* until the line ends, and pressing it again cancels it.
- **A sign’s legend** is the words beneath it. During a thread’s own line, it says whether the sign
  is free or costs a line, until that line is over, and in a rerun too. Once a later sign is lit,
  the caption says whether it played the thread up or complicated it.
- **Hold** (H) stops the show after each line, as does hiding the tab. **Next** (N) skips ahead, and
  N is the only key that repeats when it’s held down.
- **Take back** (T) cancels a sign that’s standing by, or else takes back one sign by rule 7. A
  *notice*, which is a passing message over the stage, names the sign and whose line it was. If it’s
  too late for the latest sign, the notice says so, and nothing changes. The button is dimmed
  whenever no sign can go, and in a rerun. With no sign lit, or in a rerun, there’s no notice.
- **The board** lists the open threads, and what each is waiting for. One is only “Up next” if its
  line will be the next that’s heard, counting any sign that’s about to light. While a scene’s title
  card is up, it’s “Ready, once the scene opens”. The board also counts the ad-libs that are owed,
  and what’s left of the 26. Here and in the credits, each thread shows its later signs in order.
- **The credits** come with a review, and a transcript of every line, sign and cover to copy or
  download. A printout has the review, the credits and the whole transcript, either way up.
- **A rerun** ends with the transcript that was shared, whatever keys its viewer presses.
- **The address** keeps a show as it goes. After a reload you can **Carry on** from the line that
  was on air, and Back from a new show returns to the one before.
- **The sound** of the crowd, the organ and the actors’ wordless voices is synthesized by the page.
  **Read aloud** has the browser speak the real words, if it can, and never over another voice.
  **Mute** (M) silences everything.
- **The layout** keeps the controls, stage, caption, signs and legends in view together, in windows
  from 320 × 560 and 568 × 320 up. A notice hides none of them but the stage. With touch, the
  controls and signs are at least 36 pixels each way.

### Limits

- **A callback goes by its topic’s sign, even after a payoff.** So it can seem to forget a payoff
  that has just been heard. New words would change the transcripts of links that have been shared.
- **Keys go by their character,** and not by their place. On a French keyboard 1 to 5 need Shift,
  and with a Russian layout T does nothing. The buttons always work.
- **A show’s address is its only copy.** So copy the link before going Back and starting another,
  which drops the later show from the tab’s history.
- **The address can lag** when a show is wound through very fast, and going Back at once can then
  lose its last lines.
- **Stet’s pages are experimental,** and this one has only been tried in Chromium.

## What’s proved, and what’s only tested

`stet prove` proves these for any signs, under the new rules and the old, and for any script that
ends in scene three with everyone on stage:

- Which line can get a sign, what that sign does, and which line comes next are as rules 1 to 4 say,
  or as rule 6 says for an old show.
- The lists that the page is drawn from have every thread once, as open or paid off, and every line
  of the transcript in order. The board’s two counts are right, and so is whether a sign is free.
  Which thread is “Up next”, the cast list and the review are only tested.
- A link records its show’s rules and signs, and one that’s accepted gives just those. That it will
  be accepted, and give the same transcript, is only tested.
- Take back removes just the latest sign, and leaves no line without its thread or its sign. That it
  leaves no trace, and can remove an earlier line’s complication whenever rule 7 allows, is only
  tested.

Nothing is proved about the writing, such as who is given a line or whether a pattern suits its
sign. Nor is what the page draws, plays, copies or downloads, or when. `stet test` checks those. It
compares whole shows with a separate, plain model of the rules, pins the transcripts of 512 old
links and 512 new ones, and proofreads the words for repeats and details. It also reads the page
back after every line of some shows, and measures it in 46 sizes of window. The `tested claim`s in
`broadcast.stet` are checked by those tests, and not by the released page.

No check can tell whether a cover justifies its sign, or whether the jokes agree with each other or
are any good. The sound has been measured, but nobody has listened to it, and Read aloud has never
been tried with a real voice. Splitting a printout into sheets was only checked by hand.

## The code

It’s in `site/src`, apart from `site/style.css`, and `site/layout.css`, which explains the layouts.

| Files | What they hold |
|-|-|
| `show`, `show/`, `script`, `threads` | The rules. The top of `show.stet` says where each is kept |
| `play/`, `stock`, `patterns` | The words. A link holds only its rules and signs, so changing who says what, or when, can break links |
| `broadcast` | The page’s state, its address, and the pace of the show |
| `critic`, `billing`, `transcript`, `recording` | The review, the cast list, the transcript and the link |
| `stage/`, `views/` | The picture, and the rest of the page |
| `sound/` | The synthesizer, and the port that plays it |
| `studio.tests`, `rehearsal.tests` | The helpers that the tests share, with a page and without |

The page uses Stet’s look, icons, shortcuts and toasts. It leaves out extra/data_table, since the
credits are lists with nothing to sort, extra/panes, since nothing needs resizing, and the dialog
widget, since nothing should interrupt a live show.
