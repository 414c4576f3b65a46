# Reviews
The four bugs below have since been fixed, as has the late press on "Skip the dye". README.md gives the other points as limits.

## 2027-01-08, of e54ab6b
Two small bugs. No wrong answer, score or life was found, and no panic.

### Bugs, worst first
**1. A tab that still runs an old page brings a cleared score back, without its replay mark.** It takes a tab that has been open since before replays were marked, so few will meet it.
- Input: open `?game=5` in one tab with the page as built at cd9fe06, and leave it. In another tab of the same site, with today's page, press Look in `?game=77&pace=study`, and then finish `?game=77&pace=glance` with every answer right. The first screen lists "12 (replay)". Clear the history, and then press Look in the old tab.
- Right answer: no score is listed. README.md says that a cleared score never returns, that a tab from before Clear history "can't bring them back anywhere else", and that a replay stays one.
- What it did: today's page listed "Your latest scores at Glance: 12", at once and after a reload, and the game's results no longer called it a replay. A cleared score that wasn't a replay stayed away. So did both kinds when the old tab ran the page from just before Clear history (33255d0).

**2. Hiding the tab uses up part of a timed look.**
- Input: press Look in `?game=77&pace=glance`, which promises 4 seconds. Minimize the window for a second and a half, and bring it back.
- Right answer: the knot is on show for 4 seconds in all, since README.md says that the clock stops while the tab is hidden.
- What it did: it was on show for 3.77 s. Hiding it four times left 3.07 s, and eight times 2.12 s. It got 4.02 s when never hidden, and 4.06 s when the help was opened four times.

### For the owner to decide
README.md names the first four as gaps. Each was tried.
- **Full storage loses a clearing or a best.** The page says "Your changes couldn't be saved on this device." After a reload, a cleared score was listed again. A climb whose results had said "Your best climb at Gaze: 2" was back at knot 1, with three lives.
- **A browser that's killed loses a clearing, with no warning.** Killed a second after Clear, it listed the score again when it was restarted.
- **Knots that have been seen can set a best, once their climb is forgotten.** After climb 77 at Study and a Look in each of 100 other games, climb 77 at Glance was no replay and set the best. It takes 100 presses, and cheats only the player.
- **Two tabs that save at the same instant lose one of the saves.** That happened every time that two Looks were sent together, and never when they were 20 ms or more apart. A person could hardly do it.
- **A notice can cover all the answers while the clock runs.** Press Look in `?game=5`, then Play, then Clear history, and then the browser's Back. The look carries on, with "This page changed before you could answer…" over its five buttons, at 1280 by 800 and at 390 by 750. It stays, on other screens too, until Dismiss is pressed. The notice about full storage does the same to the first look.

### What else was tried, and held
All of it was on the built site in Chromium, with a real clock and real storage, served from a subfolder.
- Four climbs, 133 questions in all, answered from the drawing in windows from 320 by 400 to 1280 by 800. Each verdict agreed with a separate tracer, and the lives and scores with a separate count. They included a life won back, and a wrong 42nd guess with and without a life to spare.
- Today's game and climb for each of the next 365 days. Every search ended. A climb usually took 0.6 s to open and 3.1 s at worst, and a game 0.4 s at worst.
- Clearing in one tab while another was away at a different site and then came Back, and guessing in one while the other was away in the middle of its look.
- Today's knots in Thai, Persian, Arabic and Japanese locales, and on both sides of the date line. Fifteen odd or damaged addresses, and the copied links.
- Double clicks, the number pad, a French keyboard, and Ctrl with a digit.
- The loom with every junction broken (80 ribbons), and with Enter held for 287 changes, followed by its link and a reload.
- The follow-ups' lean that README.md mentions. Of 3,000 follow-ups, 382 turned a break into a crossing, and 53% of those were joins, which is too little to hurt.

## 2027-01-08, a second review, of c47ff96
Two more bugs. No wrong verdict or score was found, and no panic. The code hasn't changed since the review above, so its two bugs are still open, and weren't tried again.

### Bugs, worst first
**1. Clicking a climb's button again while it opens starts the first look, and can lose a life.** The first screen stays up meanwhile, with no sign that the click was taken.
- Input: with nothing saved, in a window of 1280 by 800, click the middle of "Today’s climb" three times, 0.6 s apart, without moving the mouse. That was climb 20270108, which took 1.0 s to open.
- Right answer: the climb opens at its Look button, with three lives and its look unused. A click that's made while the first screen is showing isn't a move in the climb, and a look or a guess is never given back.
- What it did: the second click pressed Look, which hadn't been drawn yet, and the third answered "2". The knot was on show for 0.3 s or less. The page said "Not quite: it’s all one ribbon." and "2 lives", which a reload kept. That happened three times out of three.
- With the processor slowed four times, the climb took 4 s to open. Three clicks a second apart then lost the life before the knot had been drawn at all, and so did three on "Fresh climb".
- Two clicks 0.6 s apart start the clock, and so does Enter pressed twice, half a second apart. A true double click is harmless. So were clicks that missed the place where Look comes, as they did on three phones' screens, and in the middle of the button once there was an offer to carry on.

**2. With the browser's text set larger, a small window has part of the knot out of sight during its timed look.** It takes both, so few will meet it.
- Input: set Chromium's font size to 24 ("Very large"), and press Look in `?game=77&pace=gaze`, in a window of 640 by 450.
- Right answer: the whole knot and its answers are in view, as README.md says they are in windows down to 320 by 400. They are in this window at the usual size of 16.
- What it did: 86 of the knot's 158 pixels were above the top of the window, with the clock running. At 700 by 480 it was 56, and at size 20 ("Large") in 600 by 420 it was 27 of 132.
- In a short, wide window the knot shrinks instead. At size 24, the Frontispiece was 83 by 41 pixels at 683 by 384, and wasn't in sight at all at 568 by 320. Windows of 1024 by 600, 1366 by 650 and 1280 by 800 were fine at all three sizes.

### For the owner to decide
- **A late press on "Skip the dye" skips the verdict.** When the dye ends by itself, the next button takes that one's place. A click 0.1 s afterwards went on to the follow-up, and there's no way back to the verdict, or to the colors that the help says to remember.
- **The chosen pace isn't kept until Look is pressed.** Choose Study, and go to the Loom and then Play, or open a game and go Back: Gaze is chosen. After a Look at Glance, choose Gaze, clear the history and reload: Glance is chosen, from the game that was cleared. The clearing itself leaves Gaze chosen, as the ticket asks.
- **The Frontispiece is very small on a small phone.** It's whole, as promised, but it's 115 by 231 pixels at 375 by 553, and 69 by 138 at 320 by 400, where a ribbon is under 3 pixels wide and the follow-up's ring can hardly be seen.
- **Windows' high contrast, as Chromium emulates it, hides the clock's bar and the pips for right and wrong.** The seconds, the score, the knot and its dyes still show.

### What else was tried, and held
All but the pins' figures came from the built site in Chromium, with a real clock.
- The picture's own pixels, for 42 random knots on the loom in all seven shapes. Each of 2,195 crossings had the color of the ribbon that a separate tracer put on top, and the counts agreed.
- Ten ways of guessing from where the pins are, on 8,100 pairs, such as rows or columns apart, the same half, a shared diagonal and nearness to the edge. None did better than 54% in any of a game's shapes.
- Timed looks on the Tablet and the Frontispiece with the processor slowed six times. Each lasted what it promised, to within 0.1 s.
- Double taps on Look on a touch screen, dark mode, and the Frontispiece in 18 sizes of window at the usual size of text.
- A whole game with storage blocked, which gave one notice and the right score, and one over plain HTTP, with its challenge.
- The digits with the help open, after a click or a Tab in it, and the help left open while the dye finished.
- On the loom, changing the shape by keyboard and undoing it, and getting work back by Undo after a knot from the results had replaced it.
- 1,200 random clicks, keys, reloads, Backs and Forwards in two tabs. No saved guess was lost or changed.
- The saved climbs, cut short by hand. The page opened and played, though without the best and with no notice.
