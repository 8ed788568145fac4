# Reviews

## 2027-01-09, at ec1ae56

One small bug was found. No hint, verdict or link was wrong.

### Bug: Undo stops after 1,000 moves

- **Input.** Open `?workshop`, place A1, B1, A2 and C3, and press Clear. Make 1,000 more moves, such as pressing E4 that often. Then press Undo until it's disabled.
- **Right answer.** Undo gets back past the Clear, and the four ants return. README.md says that the draft's Undo "goes back as far as when the page was loaded", and gives no limit.
- **What it did.** Undo was disabled after 1,000 steps, with the draft empty, so the four ants were gone for good. A game does the same (Ravine 1: C2, E2, Clear, and then A1 1,000 times), though README.md says "as far as when the bridge was opened". Only a very long sitting would meet this.

### For the owner to decide

- **A hint hides a warning.** On Brook 2, place A3, C3 and E3, and press Hint, which rules out A4 and E4. Press the ringed E4. The tool is still Ant, so that holds the dewdrop at C4. The dewdrop is ringed in red, but there's no "Something's wrong", and the hint goes on explaining A4. "Cross them off" mends it.
- **On a phone, a long hint's button is off the screen,** as README.md says. That includes Ravine 1's first hint, whose button starts 41 pixels below a 375 by 667 screen. Held sideways, the phone shows the first sentence, but cuts off part of row 1.

### What was tried

All of it was on the built page, in Chromium, beside a model of the rules that was written for this review.

- **Hints:** about 9,200, over 384 games on numbered bridges and 528 on random homemade ones up to 8 by 8, with right and wrong pieces thrown in. Each was checked against the answer. A mark's hint was also checked for its exact squares and their order, and an acorn's for a chain that can be built. They were followed by hand, and by the button with Undo and Redo. The slowest took 0.13 s.
- **A phone:** 2,232 of those hints were at 375 by 667, from random scroll positions. Every square and the first sentence were always in sight. So they were for a hint with 42 squares, and for Ravine 1 at 375 by 553 and 320 by 568. A double tap on Hint made no move on any of nine bridges.
- **The Workshop:** over 450 random drafts, for their verdicts, rings, Finish the clues (0.16 s at most) and links.
- **Saving:** two tabs on one hint and on one draft, Clear and Undo across tabs, leaving the page and coming Back, full storage (the page says so), and a save that was cut short (it's set aside).
- **Addresses:** a stray `%`, a non-ASCII letter, a huge number, a leading zero, and counts that no bridge could have.
