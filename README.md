# How Many Ribbons

This is a web game about interlaced knots, which can look like a dozen ribbons and turn out to be one. You glance at a knot, say how many ribbons it has, and watch dye run along each one.

## Run it and play
It's written in Stet, whose pages are experimental, and it has been tried only in Chromium.

    stet run --watch    # serves the page, and prints its address
    stet test           # some tests need Chromium
    stet test --scripts # also plays the built site, with Python
    stet prove          # proves the claims
    stet release        # writes the site to site/dist

To try a knot, serve the page and add `?game=77` to its address.
1. The page asks "How many ribbons?" Press **Look**, and the knot shows for 8 seconds.
2. Press **3**. The dye runs, and the page says "Right: there are 3 ribbons."
3. Press **Change one junction**, then **Look**, and then **Split one**. After the dye, it says "Right: it split one ribbon in two."

That last question was the knot's *follow-up*. The next knot asks whether two pins share a ribbon. Enter moves on, and the keys 1 to 5 choose an answer.

The first screen offers a **game** of six knots, from a small tablet to a carpet page, and a **climb**, which goes on for as long as your eye holds out. Each can be today's, which is the same for everyone, or a fresh one. You also choose a *pace*: the look is short at Glance and twice as long at Gaze, which is the default, and Study has no clock. An address such as `?climb=77&pace=gaze` gives a friend the same knots. On the **Loom** there's no clock, and you can change any junction yourself.

## What's proved and what's only tested
The knots, the answers, the scores and the rules of the *diary*, which is the page's record of play, are proved. The drawing, the clock, the controls, the links and the saving itself are only tested. Each rule below is under one of three headings:
- **Proved** rules hold for any tiles and breaks, for any seed whose search for knots ends, and for any diary, even when a tab is showing an earlier point in the game.
- **Checked on every call** means that a search proposes knots and tests them. It's proved that only what passed is dealt, but not that the search ends.
- **Only tested** rules have tests and no proof.

The proofs stop at the browser's storage. Saving the diary, and reading the latest one back before each move or clearing, are only tested, so anything that lasts through a reload or reaches another tab is too.

The compiler also checks that every move and every replay's mark goes through the diary, that every move but a timer's goes through the check on early presses, and that only playing, clearing and the spare copy save anything.

## The rules
What's said of a game goes for a climb too, unless the climb has its own rule.

### Knots
**Proved**
- Every ribbon closes. Tracing comes to an end, and takes in every segment exactly once.
- A ribbon's crossings go over and under by turns all the way round, and each crossing has just one strand on top.
- A ribbon's curves meet end to end, its overpasses are just the crossings where it's on top, and a pin's place is exactly on its curve.

**Only tested**
- The SVG shows all that. Tests read its paths back for random breaks in every shape, and answer eight games and two climbs from them.
- A ribbon turns the right way at each break. Answers are compared with a second way of finding ribbons, which doesn't trace.

### Questions
**Proved**
- A game has six knots and a climb has 21. Each knot has a follow-up, and counting and pins take turns.
- Each question has just one right answer, which comes from the traced ribbons and is among its choices. The choices and their order depend only on the kind of question.
- The coin that places the second pin changes the answer, and not the pins' distance.

**Checked on every call**
- A knot to count has 1 to 5 ribbons.
- The second pin has two places, one on the first pin's ribbon and one off it. They're exactly the same straight-line distance from the first, which is at least two tiles.
- A follow-up changes one junction of the knot just before it, and leaves one ribbon more for a split or one fewer for a join.
- No knot comes twice in a climb, even as a follow-up. A mirror image counts as another knot.

**Only tested**
- The counts are equally likely, and a knot with pins has 2 to 5 ribbons. A knot of one ribbon still has its follow-up, which can only be a split, so every game is out of 12 and every climb out of 42.
- The coin picks between the two places once the search is over. It's fair, so no cutoff on the pins' distance does much better than chance in any shape.
- A follow-up leaves the other ribbons alone.
- A junction can also change in a way that neither splits nor joins. The help and the loom show that, and the help's words agree with what each change does.
- A seed always deals the same knots, which matters because links and saves hold no knots. seeds.tests has 103 games and 30 climbs on record.
- A climb's answers are as even as a game's, and unrelated to the game with its number.
- The searches end. They have no limit, so a test weaves every count and follow-up in every shape, in enough ways that a climb can't run out. Symmetry rules out some counts in some shapes, so a new shape has to pass it.

### Moves and scores
**Proved**
- A move, such as a look or a guess, always works when its turn has come, and does nothing out of turn. So every game can be played to its end, and won.
- A question takes one guess and has at most one timed look, and a finished game takes no more of either, whichever tab tries.
- The dye and the verdict come only after the guess, and there's no going back to the look.
- Each guess is marked correctly as right or wrong, and the score counts the right ones. A guess that's still being dyed doesn't count yet.

**Only tested**
- The screen follows the game, with a climb's lives and best, and shows the knot and its dye only when it should.
- A timed look shows the knot for its allotted time in all, to within a frame. The tests' clock is simulated, and drawing takes no time on it.
- The clock stops while the tab is hidden, another screen is up or the help is open. During a timed look, the help also covers the knot and its close-ups. Reloading or opening another game uses a timed look up.
- A press makes no move in a game that isn't yet on show. If a button or a link on the page opened the game, nor does a press in its first half second. A press is timed from when it goes down, so holding it doesn't make it count.
- When the dye ends by itself, clicks and Enter don't move on for half a second. After a skip they work at once, as they do with reduced motion, where the dye arrives at once.
- Pressing a ribbon's chip shows that ribbon alone. Enter doesn't move on while another control, such as a chip, has the focus.

### Climbs
**Proved**
- You start with three lives, and each wrong guess costs one. Getting all six questions on one shape right gives one back, up to three. Nothing else changes them, and they change with the verdict.
- A climb is finished by just the guess that loses the last life or answers the last question, and no question comes up after that.
- Your best at a pace is the highest score of a finished climb that wasn't a replay, even if that's 0. It never falls, even once the climb is forgotten.

**Only tested**
- There are three knots each of Tablet, Band, Cross, Panel, Border, Carpet page and Frontispiece. The pips at the top are for the six questions on the shape that you're on.
- At Glance, a shape's second knot gets 4, 4, 6, 7, 8, 10 and 11 seconds, in that order. Its first gets a second more and its third a second less, and a follow-up gets the same as its knot. The times on the first screen's pace buttons are a game's.
- You've reached the top if a life is left at the end.
- All the knots are woven when a climb is opened, and the page says "Weaving the knots…" meanwhile.

### The diary
The diary holds the best climbs, what's been cleared, and the last 100 games and climbs together, each by its seed and pace.

**Proved**
- Each look and guess goes into the diary as it's made, and the last guess brings the true score.
- No saved guess is changed and no look is given back, until the game drops out of the last 100.
- A game that's opened afresh has just its saved guesses, and is a replay if they made it one.
- Whatever has been cleared, a look or a guess brings an offer to carry on, unless it's the last guess. That one puts a game's score at the head of the latest scores.
- Each of the latest scores is that of a game at that pace, and not a climb, that isn't cleared.

**Only tested**
- The first screen shows the five latest scores, with each game just once, and offers to carry on with only the latest game.
- A game's address carries on with it or shows its results, even if it's been cleared. A reload after a guess goes on to the next question.
- Tabs that have the same game open keep in step. A timed look goes to the tab that started it, either tab may then answer, and a guess in one moves the others on.

### Replays
The same knots at another pace are another game, and you may play it.

**Proved**
- A game becomes a replay just when it takes a guess about a knot that the diary shows at another pace. A knot is shown once Look has been pressed for it, and its follow-up is about the same knot. A game and a climb never make each other a replay.
- A replay stays one while it's remembered, even if the other game isn't. A finished game never becomes one.

**Only tested**
- A replay is scored like any other game, but its results say that it's one, and "(replay)" follows it in its challenge and among the latest scores.

### Clearing the history
**Proved**
- **Clear history** acts only after a yes in its dialog.
- Clearing leaves no score at any pace, and no offer to carry on.
- It changes no best and no saved game. So it gives back no look, guess or life, and a cleared game's knots still count as shown.
- A finished game that's been cleared stays cleared until it's forgotten.

**Only tested**
- The button shows whenever the first screen has scores or an offer, and Cancel or Escape changes nothing.
- The chosen pace stays, and a first screen in another tab follows.
- Playing never clears earlier scores.

### Earlier versions of the page
A tab may still be running an earlier version, whose saves drop what it doesn't know. So climbs and bests are saved under a key of their own, what's been cleared has another, and the games have a spare copy under a fourth. A game's copy counts unless the game now has fewer guesses, and so was forgotten and begun again.

**Proved,** whatever such a tab has saved over the games
- A game that's a replay in the copy is still one, and no game gets a mark that it never had.
- A game that's finished in the copy keeps its guesses and its score. If it was cleared, before that save or after it, it stays cleared, and no game is cleared that never was.

**Only tested**
- The copy is kept up to date, and such a tab can't harm a climb or a best.
- Earlier versions' saves still open. Games from before replays were marked have no mark, and their knots count as shown.

### The loom and the window
**Only tested**
- The loom shows the knot in its address, and says so if that's damaged. It saves nothing, so its knot lasts only in the open page and in that address.
- Undo goes back through the last 200 knots that the loom has shown since the page was loaded. There's no Redo.
- The loom's junctions are labeled, and the arrow keys move among them. Both go by the screen when a narrow window stands the knot on end.
- Each look shows the whole knot and its answers, at the browser's font sizes 16 to 24, in windows down to 320 by 400 and down to 568 by 320. The knot is at least half as wide as at size 16, and the words round it shrink where there's no room for them.
- The results' score and buttons come above the knots, and need no scrolling at 390 by 750 or 1280 by 800.

## Limits
- The browser may be full, wiped or killed, and if two tabs save within a few milliseconds, it may lose one of the saves.
- Knots that were seen before the last 100 games, or in another browser, make no replay. So a climb that's been forgotten can be played again and set a best.
- A tab that runs an earlier version plays by its own rules. One from before clearing lists the old scores until it's reloaded, and one from before replays were marked makes no new replay. A mark that it dropped before there was a spare copy is lost, unless that game had been cleared.
- A follow-up that turns a break into a crossing leans toward a join. Mending that would change what the seeds deal.
- Weaving a climb takes about half a second, and sometimes two.
- A notice, such as the one about full storage, stays until it's dismissed, and can cover the answers while the clock runs.
- The chosen pace isn't kept until Look is pressed. The first screen opens at the pace of the latest game, even a cleared one.
- The Frontispiece is very small on a small phone, about 70 by 140 pixels at 320 by 400.
- In a small window, scrolling up to the links at the top takes the answers out of view, though not the knot.
- The game needs sight. High contrast hides the clock's bar and the pips for right and wrong, though the seconds and the score still show.

## The code
The code and its claims are in site/src. The scripts in test/ play the built site, for what a page test can't set up.

| Part | Files |
|-|-|
| The weave | grid, weave, knot, alternation |
| Making questions | shapes, designer, pins, change, puzzle |
| Playing | game, rounds, lives, draft, words |
| The diary | diary, diary_rules, saving, mending |
| Geometry and dye | curves, paths, dye, showing |
| State | session, store, look_clock, addresses, keyboard, presses, frames |
| Screens | app, welcome, play, results, loom, help |
| Their parts | picture, markers, stage, tally, handles, sharing |
| The tests' helpers | player.tests, samples.tests, saves.tests |

A spec function or a test's slow model may look like the code that it checks. Keep such pairs apart, so that one slip can't change both.

The page uses Stet's look, icons, dialog, toasts, shortcuts and extra/undo. It leaves out tabs, since its screens are links with addresses; tooltips, since every control has its words on it; extra/zoomable, since a knot has to be seen whole; and extra/data_table, since the results are pictures and not rows.
