# Reviews

## 2027-01-09, at ec1ae56

One small bug was found. No hint, verdict or link was wrong.

### Bug: Undo stops after 1,000 moves

- **Input.** Open `?workshop`, place A1, B1, A2 and C3, and press Clear. Make 1,000 more moves, such as pressing E4 that often. Then press Undo until it's disabled.
- **Right answer.** Undo gets back past the Clear, and the four ants return. README.md says that the draft's Undo "goes back as far as when the page was loaded", and gives no limit.
- **What it did.** Undo was disabled after 1,000 steps, with the draft empty, so the four ants were gone for good. A game does the same (Ravine 1: C2, E2, Clear, and then A1 1,000 times), though README.md says "as far as when the bridge was opened". Only a very long sitting would meet this.

### For the owner to decide

- **A hint hides a warning.** On Brook 2, place A3, C3 and E3, and press Hint, which rules out A4 and E4. Press the ringed E4. The tool is still Ant, so that holds the dewdrop at C4. The dewdrop is ringed in red, but there's no "Something's wrong", and the hint goes on explaining A4. "Cross them off" mends it.
- **On a phone, a long hint's button is off the screen,** as README.md says. That includes Ravine 1's first hint, whose button starts 41 pixels below a 375 by 667 screen. Held sideways, the phone shows the first sentence, but cuts off part of row 1.

### What was tried

All of it was on the built page, in Chromium, beside a model of the rules that was written for this review.

- **Hints:** about 9,200, over 384 games on numbered bridges and 528 on random homemade ones up to 8 by 8, with right and wrong pieces thrown in. Each was checked against the answer. A mark's hint was also checked for its exact squares and their order, and an acorn's for a chain that can be built. They were followed by hand, and by the button with Undo and Redo. The slowest took 0.13 s.
- **A phone:** 2,232 of those hints were at 375 by 667, from random scroll positions. Every square and the first sentence were always in sight. So they were for a hint with 42 squares, and for Ravine 1 at 375 by 553 and 320 by 568. A double tap on Hint made no move on any of nine bridges.
- **The Workshop:** over 450 random drafts, for their verdicts, rings, Finish the clues (0.16 s at most) and links.
- **Saving:** two tabs on one hint and on one draft, Clear and Undo across tabs, leaving the page and coming Back, full storage (the page says so), and a save that was cut short (it's set aside).
- **Addresses:** a stray `%`, a non-ASCII letter, a huge number, a leading zero, and counts that no bridge could have.

## 2027-01-09, at c958557

A second look at the same code, where the review above didn't go. One more small bug was found, which loses no pieces. The Undo bug above is still open.

### Bug: after a link and Back, the page forgets which bridge you're on

- **Input.** Open `?bridge=brook-5`. In the same tab, go to `?bridge=brook-300` by the address bar, as you would with a friend's link. Press the browser's Back, which shows Brook 5 again, and place an ant at C1. Close the tab, and open the page with no `?bridge`.
- **Right answer.** Brook 5. README.md says that an address that names no bridge "opens the one you were last on".
- **What it did.** It opened Brook 300. A level's tab goes wrong in the same way: after Back, pressing Gully and then Brook opened Brook 300. The page has no list of bridges, so the player has to remember the number, and then step to it or type its address.
- **Also seen** when the link is to a homemade bridge, and when it's opened in a second tab, which is closed before you play on in the first. It's right if you reload after Back, or if you had left by the page's own arrows.

### For the owner to decide

- **On a phone, a shake's report is below the screen.** On Ravine 1 at 375 by 667, only its heading and the top of its first line show. Hint scrolls to its words, but Shake doesn't.
- **The tabs don't fit a screen that's under 347 pixels wide.** At 320, "Workshop" is cut off, and the whole page is wider than the screen.
- **The built page needs a web server.** README.md says that site/dist "works in any folder". It does on a server, but opened as a file it only says to put it on one.

### What was tried

All of it was on the released page, in Chromium. No real phone or other browser was tried.

- **Every numbered bridge:** the clues of all 2,997 were read off the page, and searched in full without the solver's steps. Each has exactly one answer, and no two have the same clues. The slowest opened in 0.43 s.
- **All that's shown besides hints:** about 17,000 states of random play, in games and in the Workshop, with Back and Forward thrown in. A model checked the tints, red rings, warnings, shake reports, the key's totals, the diagram, pointed-at chains and a finished bridge's numbers. In over 9,000 of them a shake or its still picture was showing, and no stiff square folded. Nothing panicked.
- **The time limits:** searches that climbed toward the slowest 8 by 8 bridges. The worst hint that they found took 0.06 s, and the worst of 3,000 runs of Finish the clues took 0.23 s.
- **Saving:** storage that's blocked (the page says so, and still plays), storage that's emptied from another tab, and Back to a page whose game or draft had since been changed. With a save of nearly every numbered bridge, 1.8 MB, a move took 0.13 s at most.
- **Keys and presses:** the Tab order, shortcuts after a button is disabled, behind the help, in a size's menu and on a Russian layout. Double clicks and taps on a hint's button, Finish the clues and Play it did no harm.
- **Addresses and looks:** folders with spaces, accents, `%` and `//`, Copy link from a folder, extra parameters, a slow script, dark mode, forced colors, and windows from 320 to 1,280 wide.
