# How Many Ribbons

Glance at an interlaced knot, say how many ribbons it has, and watch dye run along each one.

A game is six knots, from a small tablet to a carpet page. Press **Look**, and then count the ribbons or say whether two pins share one. After the dye has run, one junction changes, and you say whether that split a ribbon or joined two. Enter moves on, and 1 to 5 choose an answer. Today's knots are the same for everyone, and a game's address gives a friend the same ones. On the **Loom** there's no clock, and you can change any junction yourself.

    stet run --watch    # serves it
    stet test           # some tests need Chromium
    stet prove
    stet release        # writes the site to site/dist

It's written in Stet, whose pages are experimental. It has been tried only in Chromium.

## Where the brief was open
- A junction can change in a way that neither splits nor joins. Follow-ups never do, but the loom shows it.
- A knot of one ribbon can only be split, so its follow-up is a free point for anyone who notices. Pins are never put on such a knot.
- The look is short at Glance and at Gaze, which is the default. Study has no clock, for those who need longer.

## The rules, and how they're kept
**Proved,** for any tiles and any breaks:
- Every ribbon closes. Tracing comes to an end, and takes in every segment exactly once (knot.stet).
- A ribbon's crossings go over and under by turns all the way round, and each crossing has just one strand on top (alternation.stet, weave.stet).

**Proved** of a game's moves (game.stet): each question takes one guess, which can't be changed, the dye and the verdict come only after it, and there's no going back to the look. That the screen follows the game is only tested.

**Checked on every call.** A search proposes these and tests them, and it's proved that it returns nothing else:
- The second pin has two places, one on the first pin's ribbon and one off it, and they're exactly the same straight-line distance from the first (pins.stet). A coin picks between them, so the distance says nothing about the answer.
- A follow-up changes one junction, and leaves one ribbon more for a split or one fewer for a join (change.stet).

**Only tested:**
- The drawing. A test reads the SVG paths back through a whole game, checks that they close and alternate, and answers every question from them.
- The answers and the score. Answers are compared with a second way of finding ribbons, which doesn't trace.
- That the coin is fair, so that no cutoff on the pins' distance does much better than chance.
- That the searches finish. They have no limit, so a test weaves every count and follow-up in every shape. Symmetry rules out some counts in some shapes, so a new shape has to pass it.
- The clock, the dye, the keys, saving, links and the loom.

## Other things that it does
- Counts from 1 to 5 are equally likely. A knot with pins has 2 to 5.
- The clock stops while the tab is hidden or another screen is up, but not for the help. Reloading during a timed look uses it up.
- The browser remembers the last 100 games, each by its seed and pace. Opening one again carries on with it, or shows its score.
- Knots aren't saved, so a change to how they're dealt changes what old links and saved games show.
- With reduced motion, the dye arrives at once. Pressing a ribbon's chip shows it alone.
- The game needs sight. The loom's junctions are labeled, and the arrow keys move among them.

## The code
It's all in site/src.

| | |
|-|-|
| The weave | grid, weave, knot, alternation |
| Making questions | shapes, designer, pins, change, puzzle |
| Other rules | game, diary, draft, words |
| Geometry and dye | curves, paths, dye, showing |
| State | session, addresses, keyboard, frames |
| Screens | app, welcome, play, results, loom, help |
| Their parts | picture, markers, stage, tally, handles, sharing |

It uses Stet's look, icons, dialog, toasts, shortcuts and extra/undo. It leaves out tabs, since its screens are links with addresses; tooltips, since every control has its words on it; extra/zoomable, since a knot has to be seen whole; and extra/data_table, since the results are pictures and not rows.
