# Laugh, Gasp, Applaud

It’s 1957, and *An Ordinary Saturday* is going out live. Nothing happens in it. But you work the
signs above the seats, and the actors believe the audience: a gasp makes the milk a clue, and a
laugh makes the proposal a joke. They then have to pay it all off before the credits.

The page is written in Stet, whose pages are experimental. It has only been tried in Chromium.

    stet run --watch    # serves it at http://127.0.0.1:8080, and needs Node 22.15 or later
    stet test           # runs the tests
    stet prove          # proves the claims
    stet release        # writes the site to site/dist

## How to use it

Press **Go on air**. After a line, click a sign or press **1** to **5**. A sign that you press during
a line waits for its end, and pressing it again takes it back.

- **Hold** (H) stops the show after each line, as does hiding the tab. **Next** (N) skips ahead.
- The board shows each open thread, and what it’s waiting for.
- The credits come with a review, and a transcript to copy or download. Their address is a link to
  that show, which a friend can read or watch as a rerun. A reload before the credits starts over.
- The page synthesizes the crowd, the organ and the actors’ wordless voices itself. **Read aloud**
  has the browser speak the real words, if it can. **Mute** (M) silences everything.

## The rules

1. **A line gets at most one meaning.** Its speaker carries straight on to justify it, and that
   opens a thread, which is owed one or two more lines.
2. **Later scenes respect it.** A thread’s lines are written for its meaning. Six scripted lines go
   back to an earlier topic, in words that depend on what it meant, and costumes change for good.
3. **The next line goes to the open thread that has waited longest and can be played now.** If none
   can be played, the script goes on.
4. **The credits list every thread left unresolved.**

The brief left some things open, and they were decided like this:

- The justification is the rest of the same speech. It takes no sign, and never waits its turn.
- A thread has waited since its sign was lit, even if it has had a line since.
- A thread can be played when its next line’s speaker and listener are on stage, and there’s time.
  A payoff also waits for the scene after its sign, unless that was the last.
- There’s time for 5 ad-libs by the end of scene one, 14 by the end of scene two, and 26 in all.
- Ad-libs and those six callbacks take signs too. They get a stock twist about the remark, which
  leaves its topic’s meaning alone. Each sign has eight, and then they come round again.

## What’s proved, and what’s tested

These are proved for any script and any signs, in `show.stet`, `script.stet` and `threads.stet`:

- A sign is accepted just when the last line has no meaning and the show isn’t over. It opens a
  thread, and nothing afterward changes that line, or what its topic has come to mean.
- A scripted line that brings up a topic gets the twist that was written for its sign. A callback
  uses the wording for the sign on its topic’s first line.
- The next line comes from the oldest thread that can be played, and otherwise from the script. No
  thread gets more lines than it’s owed.
- The credits never cut the script short, and there are never more than 26 ad-libs. If there were
  fewer, every thread was paid off.
- The list that the credits are drawn from has every open thread, and no others.

The rest is only tested. Whole performances of the real play are compared with a plain model, which
also covers the order of a thread’s lines and a payoff’s wait for the next scene. Page tests cover
the controls and timing, and read back the stage, board, credits, transcript and links.

No check can tell whether the jokes agree with each other, or are any good. The sound has been
measured for pitch, level and timing, but nobody has listened to it. **Read aloud** has been tried
with a fake, and in a browser that has no voices, but never with a real voice.

## The code

It’s all in `site/src`.

| | |
|-|-|
| `show`, `script`, `threads` | The rules |
| `play/`, `stock` | The words. A link holds only the signs, so changing who says what, or when, can break old links |
| `broadcast` | The page’s state, and the pace of the show |
| `notices`, `transcript`, `recording` | The review, the transcript and the link |
| `stage/`, `views/` | The picture, and the rest of the page |
| `sound/` | The synthesizer, and the port that plays it |

The page uses Stet’s look, icons, shortcuts and toasts. It leaves out extra/data_table, since the
credits are lists with nothing to sort, extra/panes, since nothing needs resizing, and the dialog
widget, since nothing should interrupt a live show.
