# How Many Ribbons

Glance at an interlaced knot, say how many ribbons it has, and watch dye run along each one.

A game is six knots, from a small tablet to a carpet page. Press **Look**, and then count the ribbons or say whether two pins share one. After the dye has run, one junction changes, and you say whether that split a ribbon or joined two. Enter moves on, and 1 to 5 choose an answer. Today's knots are the same for everyone, and a game's address gives a friend the same ones. On the **Loom** there's no clock, and you can change any junction yourself.

    stet run --watch    # serves it
    stet test           # some tests need Chromium
    stet test --scripts # also plays the built site, with Python
    stet prove
    stet release        # writes the site to site/dist

It's written in Stet, whose pages are experimental. It has been tried only in Chromium.

## The climb
A climb goes on for as long as your eye holds out. The first screen offers today's and a fresh one, and its address is like `?climb=77&pace=gaze`. A number always deals the same climb, which is unrelated to the game with that number.
- There are 21 knots, three each of Tablet, Band, Cross, Panel, Border, Carpet page and Frontispiece. Counting and pins take turns, and each knot has its follow-up, which makes 42 questions.
- No knot comes twice, not even as another knot's follow-up. A mirror image counts as another knot.
- At Glance, a shape's second knot gets 4, 4, 6, 7, 8, 10 and 11 seconds, in that order. Its first gets a second more and its third a second less, and a follow-up gets the same as its knot. Gaze doubles these, and Study has no clock. The times on the first screen's pace buttons are a game's.
- You start with three lives, and each wrong guess costs one. Getting all six questions on one shape right gives one back, up to three. Lives change with the verdict, and follow from the guesses alone.
- The climb is finished by the guess that loses the last life, or by the 42nd, and then takes no more looks or guesses. You've reached the top if a life is left.
- Your best at a pace is the highest score of a finished climb that wasn't a replay, even if that's 0. It never falls, and it lasts after the climb is forgotten.
- The pips at the top are for the six questions on the shape that you're on.
- A climb counts among the last 100 games, but isn't listed in the latest scores. Looks, dye, keys, the help, reloads, tabs and replays work as in a game.

## Replays
The same knots at another pace are another game, and you may play it. It becomes a replay when it takes a guess about a knot that this browser has already shown at another pace, in any tab.
- A knot is shown once Look has been pressed for it. Its opening question and its follow-up are both about that knot.
- A replay's results say so, and "(replay)" follows it in its challenge and among the latest scores. It's scored like any other game.
- A game and a climb never make each other a replay.
- It stays a replay even once the other game is forgotten. A finished game never becomes one.
- Games that were saved before replays were marked have no mark, and their knots count as shown.
- The page knows only the last 100 games in this browser. Knots that were seen before those, or in another browser, make no replay.

## Clearing the history
Whenever the first screen shows latest scores or an offer to carry on, **Clear history** follows them. It asks first, and Cancel or Escape changes nothing.
- Clear empties the latest scores at every pace, including those beyond the five shown. The offer goes too, and no older one takes its place. A first screen in another tab follows.
- A cleared score never returns to the list, and clearing never changes a best climb or the chosen pace.
- A game that's finished afterwards starts a new list, even if it was begun before. The next Look or guess brings an offer as usual.
- Clearing takes games off the first screen, but the browser still remembers them. So it gives back no look, guess or life, their knots still count as shown for replays, and a cleared game's address still carries on with it or shows its results.

## Where the brief was open
- A junction can change in a way that neither splits nor joins. Follow-ups never do, but the help and the loom show it.
- Pins are never put on a knot of one ribbon. It has its follow-up, which can only be a split and is scored, so every game is out of 12, and every climb out of 42.
- The look is short at Glance and at Gaze, which is the default. Study has no clock, for those who need longer.

## The rules, and how they're kept
**Proved,** for any tiles and any breaks:
- Every ribbon closes. Tracing comes to an end, and takes in every segment exactly once (knot.stet).
- A ribbon's crossings go over and under by turns all the way round, and each crossing has just one strand on top (alternation.stet, weave.stet).
- A ribbon's curves meet end to end, its overpasses are just the crossings where it's on top, and a pin's place is exactly on its curve (curves.stet, paths.stet). Turning those into SVG is only tested.

**Checked on every call.** A search proposes these and tests them. It's proved that every game and climb that's dealt has only what passed (puzzle.stet), but not that the search ends.
- A knot to count has 1 to 5 ribbons.
- The second pin has two places on the knot, one on the first pin's ribbon and one off it. They're exactly the same straight-line distance from the first, which is at least two tiles. A coin picks between them once the search is over, and it's proved that this changes the answer and not the distance. Tossing that coin is only tested.
- A follow-up changes one junction of the knot just before it, and leaves one ribbon more for a split or one fewer for a join. That it leaves the other ribbons alone is only tested.
- No knot comes twice in a climb.

**Proved,** for any seed whose search ends (puzzle.stet, game.stet, lives.stet). Here and in the next list, what's said of a game goes for a climb too, unless the climb has its own rule:
- A game is six knots and a climb is 21, each with its follow-up, and counting and pins take turns.
- Each question has just one right answer, which comes from the traced ribbons and is among its choices. The choices and their order depend only on the kind of question.
- A move, such as a look or a guess, always works when its turn has come, and does nothing out of turn. So every game can be played to its end, and won.
- Each question takes one guess, and there's no going back to the look. The dye and the verdict come only after the guess.
- Each guess is marked correctly as right or wrong, and the score counts the right ones. A guess that's still being dyed doesn't count yet.
- A climb's lives are what the rule above gives for those same guesses. They're from 0 to 3, and nothing but a wrong guess costs one.
- A climb is finished by just the guess that loses its last life or answers its last question, and no question comes up after that.

**Proved** of the diary, which is the page's record of the last 100 games, the best climbs and what's been cleared. These rules hold for any diary, even when a tab is showing an earlier point in the game (diary.stet):
- Each look and guess goes into the diary as it's made, and the last guess brings the true score.
- No saved guess is changed and no look is given back, until the game drops out of the last 100.
- A question that the diary shows as guessed takes no other guess, and one that it shows as looked at gets no other timed look.
- A game that's opened afresh has just its saved guesses, and is a replay if they made it one.
- A guess makes a replay just when the diary shows a look at that knot at another pace, and nothing else makes one. A replay stays one while it's remembered, and a finished game never becomes one.
- A game that the diary shows as finished takes no more looks or guesses.
- The best climb at a pace never falls. It changes only to the score of a finished climb at that pace that's no replay, and each such climb leaves it at least that high.
- Clearing leaves no score at any pace and no offer to carry on, and changes no best and no saved game.
- A finished game that's been cleared stays cleared until it's forgotten, and each number in the latest scores is the score of a game that isn't cleared. That the list has each such game just once, and nothing more, is only tested.
- Whatever has been cleared, a look or a guess that's taken brings an offer to carry on, unless it's the last guess. That one puts the score at the head of the list, if this isn't a climb.

**Proved** of reading the games back, whatever an earlier page in another tab has saved over them (saving.stet). Today's page keeps a spare copy, which counts for a game unless that now has fewer guesses, and so was forgotten and begun again:
- A game that's a replay in the copy is still one, and no game gets a mark that it never had.
- A game that's finished in the copy keeps its guesses and its score. If it was cleared, before that save or after it, it stays cleared, and no game is cleared that never was.
- Keeping the copy up to date is only tested.

The compiler checks that every move and every replay's mark goes through the diary, that every move but a timer's goes through the check on early presses, and that only playing, clearing and the spare copy save anything. It's proved that Clear history acts only after a yes in its dialog (app.stet). That playing never clears earlier scores is only tested.

Those proofs stop at the browser's storage. Saving the diary, and reading the latest one back before each move or clearing, are only tested, so anything that lasts through a reload or reaches another tab is too. The rules can also be broken from outside:
- The browser may be full, wiped or killed, and if two tabs save within a few milliseconds, it may lose one of the saves.
- A tab that still runs an older page plays by its own rules, so one from before replays were marked makes no new replay. A mark that it dropped before today's page was ever open to copy it is lost, unless that game had been cleared.

**Only tested:**
- The drawing. Tests read the SVG paths back through eight whole games and two climbs, and for random breaks in every shape. They check that the paths close, alternate and have every segment once, and they answer every question from them.
- That the screen follows the game, with a climb's lives and best, and shows the knot and its dye only when it should.
- That a ribbon turns the right way at each break. Answers are compared with a second way of finding ribbons, which doesn't trace.
- That the coin is fair, so that no cutoff on the pins' distance does much better than chance in any of the seven shapes.
- That a seed always deals the same knots. Three games are on record in seeds.txt and are played on the page, and 100 more are kept as a hash, as are 30 climbs.
- That a climb's answers are as even as a game's, and unrelated to the game with its number.
- That the searches finish. They have no limit, so a test weaves every count and follow-up in every shape, in enough ways that a climb can't run out. Symmetry rules out some counts in some shapes, so a new shape has to pass it.
- That a replay's mark appears in its results, its challenge and the list of scores.
- That a timed look shows the knot for its allotted time in all, to within a frame, however often the help, another screen or hiding the tab interrupts it. The tests' clock is simulated, and drawing takes no time on it.
- That a press makes no move before a game is on show or in either half second below, and that a later one does.
- That the help's words agree with what changing a junction does.
- How long each look is, the clock, the dye, the keys, links, the list of scores and the loom.
- That each look shows the whole knot and its answers, at the browser's font sizes 16 to 24, in windows down to 320 by 400 and down to 568 by 320. The knot is at least half as wide as at size 16, and the words round it shrink where there's no room for them.
- When Clear history shows, what it asks, and that the chosen pace stays.
- That the results' score and buttons come above the knots, and need no scrolling at 390 by 750 or 1280 by 800.

## Other things that it does
- Counts from 1 to 5 are equally likely. A knot with pins has 2 to 5. A follow-up that turns a break into a crossing leans toward a join, and that stays so that every seed keeps its knots.
- The clock stops while the tab is hidden, another screen is up or the help is open. During a timed look the help also covers the knot and its close-ups, and closing it brings them back with the time that was left. Reloading or opening another game during a timed look uses it up.
- The browser remembers the last 100 games and climbs, each by its seed and pace. Opening one again carries on with it, or shows its score. The first screen offers to carry on with only the latest, and a reload after a guess goes on to the next question.
- Climbs and bests are saved under a key of their own, so a tab that still runs the page from before them can't harm them.
- What's been cleared has its own key too. A tab that still runs the page from before Clear history lists the old scores until it's reloaded, but can't bring them back anywhere else.
- The games have a spare copy under a fourth key, so on today's page a cleared score never returns and a replay stays one, whichever earlier page another tab runs.
- All 21 knots of a climb are woven when it's opened, which takes about half a second, and sometimes two. The page says "Weaving the knots…" meanwhile.
- A press that's made before a game or a climb is on show makes no move in it. If a button or a link on the page opened it, nor does one in its first half second. A press is timed from when it goes down, so holding it doesn't make it count.
- Tabs that have the same game open keep in step. A timed look goes to the tab that started it, either tab may then answer, and a guess in one moves the others on.
- Knots aren't saved, so a change to how they're dealt would change what old links and saved games show. seeds.tests fails if that happens to one of its games.
- When the dye ends by itself, clicks and Enter don't move on for half a second. After a skip, or with reduced motion, they work at once.
- With reduced motion, the dye arrives at once. Pressing a ribbon's chip shows it alone.
- Enter moves on unless another control has the focus, such as a ribbon's chip.
- The loom shows the knot in its address, and says so if that's damaged. Undo goes back through the last 200 knots that it has shown since the page was loaded. It saves nothing and has no Redo, so its knot lasts only in the open page and in that address.
- The game needs sight. The loom's junctions are labeled, and the arrow keys move among them. Both go by the screen when a narrow window stands the knot on end.

## Limits
- A notice, such as the one about full storage, stays until it's dismissed, and can cover the answers while the clock runs.
- The chosen pace isn't kept until Look is pressed. The first screen opens at the pace of the latest game, even a cleared one.
- A climb that's been forgotten can be played again and set a best, though its knots have been seen.
- The Frontispiece is very small on a small phone, about 70 by 140 pixels at 320 by 400.
- In a small window, scrolling up to the links at the top takes the answers out of view, though not the knot.
- High contrast hides the clock's bar and the pips for right and wrong. The seconds and the score still show.

## The code
It's all in site/src. The scripts in test/ play the built site, for what a page test can't set up.

| | |
|-|-|
| The weave | grid, weave, knot, alternation |
| Making questions | shapes, designer, pins, change, puzzle |
| Other rules | game, lives, diary, draft, words |
| Geometry and dye | curves, paths, dye, showing |
| State | session, saving, addresses, keyboard, presses, frames |
| Screens | app, welcome, play, results, loom, help |
| Their parts | picture, markers, stage, tally, handles, sharing |

It uses Stet's look, icons, dialog, toasts, shortcuts and extra/undo. It leaves out tabs, since its screens are links with addresses; tooltips, since every control has its words on it; extra/zoomable, since a knot has to be seen whole; and extra/data_table, since the results are pictures and not rows.
