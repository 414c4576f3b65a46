# Reviews

## 2027-01-08, of e54ab6b
Two small bugs. No wrong answer, score or life was found, and no panic.

### Bugs, worst first
**1. A tab that still runs an old page brings a cleared score back, without its replay mark.** It takes a tab that has been open since before replays were marked, so few will meet it.
- Input: open `?game=5` in one tab with the page as built at cd9fe06, and leave it. In another tab of the same site, with today's page, press Look in `?game=77&pace=study`, and then finish `?game=77&pace=glance` with every answer right. The first screen lists "12 (replay)". Clear the history, and then press Look in the old tab.
- Right answer: no score is listed. README.md says that a cleared score never returns, that a tab from before Clear history "can't bring them back anywhere else", and that a replay stays one.
- What it did: today's page listed "Your latest scores at Glance: 12", at once and after a reload, and the game's results no longer called it a replay. A cleared score that wasn't a replay stayed away. So did both kinds when the old tab ran the page from just before Clear history (33255d0).

**2. Hiding the tab uses up part of a timed look.**
- Input: press Look in `?game=77&pace=glance`, which promises 4 seconds. Minimize the window for a second and a half, and bring it back.
- Right answer: the knot is on show for 4 seconds in all, since README.md says that the clock stops while the tab is hidden.
- What it did: it was on show for 3.77 s. Hiding it four times left 3.07 s, and eight times 2.12 s. It got 4.02 s when never hidden, and 4.06 s when the help was opened four times.

### For the owner to decide
README.md names the first four as gaps. Each was tried.
- **Full storage loses a clearing or a best.** The page says "Your changes couldn't be saved on this device." After a reload, a cleared score was listed again. A climb whose results had said "Your best climb at Gaze: 2" was back at knot 1, with three lives.
- **A browser that's killed loses a clearing, with no warning.** Killed a second after Clear, it listed the score again when it was restarted.
- **Knots that have been seen can set a best, once their climb is forgotten.** After climb 77 at Study and a Look in each of 100 other games, climb 77 at Glance was no replay and set the best. It takes 100 presses, and cheats only the player.
- **Two tabs that save at the same instant lose one of the saves.** That happened every time that two Looks were sent together, and never when they were 20 ms or more apart. A person could hardly do it.
- **A notice can cover all the answers while the clock runs.** Press Look in `?game=5`, then Play, then Clear history, and then the browser's Back. The look carries on, with "This page changed before you could answer…" over its five buttons, at 1280 by 800 and at 390 by 750. It stays, on other screens too, until Dismiss is pressed. The notice about full storage does the same to the first look.

### What else was tried, and held
All of it was on the built site in Chromium, with a real clock and real storage, served from a subfolder.
- Four climbs, 133 questions in all, answered from the drawing in windows from 320 by 400 to 1280 by 800. Each verdict agreed with a separate tracer, and the lives and scores with a separate count. They included a life won back, and a wrong 42nd guess with and without a life to spare.
- Today's game and climb for each of the next 365 days. Every search ended. A climb usually took 0.6 s to open and 3.1 s at worst, and a game 0.4 s at worst.
- Clearing in one tab while another was away at a different site and then came Back, and guessing in one while the other was away in the middle of its look.
- Today's knots in Thai, Persian, Arabic and Japanese locales, and on both sides of the date line. Fifteen odd or damaged addresses, and the copied links.
- Double clicks, the number pad, a French keyboard, and Ctrl with a digit.
- The loom with every junction broken (80 ribbons), and with Enter held for 287 changes, followed by its link and a reload.
- The follow-ups' lean that README.md mentions. Of 3,000 follow-ups, 382 turned a break into a crossing, and 53% of those were joins, which is too little to hurt.
