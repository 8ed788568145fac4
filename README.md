# Bracing the Ant Bridge

A logic puzzle in a web page. Ants have linked legs into a lattice that folds like a trellis, and you work out which squares need a diagonal ant to brace them. There are six lessons, and then 999 bridges in each of three levels.

Press a square to place an ant. To cross one off, right-click it or choose Cross. Point at a square to see the chain that holds it, both on the bridge and in the diagram of locked groups. **Shake** sways the bridge so that just its floppy squares fold, and **Hint** explains the next step. The `?` key lists the shortcuts. Your pieces are saved in the browser, and an address such as `?bridge=gully-12` always opens the same puzzle.

It's written in Stet, whose pages are experimental. This one has been tried only in Chromium. You need Node 22.15 or later.

    stet run --watch    # serves it at http://127.0.0.1:8080
    stet test
    stet prove
    stet release        # writes site/dist, which works in any folder

## The rules

- A brace locks its row to its column. A square is stiff exactly when a chain of braces connects its row and its column.
- A number counts the braces in its row or column. An acorn marks a stiff square, and a dewdrop a floppy one.
- No brace in the answer is redundant, which means that its square wouldn't be stiff without it.
- The clues force every brace, and a hint shows the chain that it relies on. One that rests on a count alone lights that line instead.
- A chain that a hint calls possible is a shortest one that can be built. It uses no marked square and none that's rightly crossed off, and with its ants added to your right ones, no line is over its count, no dewdrop is stiff and no ant is redundant. For this, a wrong ant or a wrong cross counts as an empty square.

The brief leaves these open, so they were decided here.

- A marked square never holds a brace. So every acorn is held from afar, by a chain of three or more.
- Some lines have no count.
- The page faintly crosses off the rest of a line that has its count. Crosses are only notes, and aren't needed to finish.
- A finished bridge takes no more pieces until it's cleared or a move is undone. It stays ticked either way.
- A hint deals with the player's mistakes first. If no single step shows a mistake up, the hint just names the square, and has no chain. Such a hint shows only while that piece is on that square.
- A hint stays while you follow it by hand, and is then for just the ants or crosses that are still to be placed. It goes at a move on any other square.

## What's proved

For every bridge of up to 8 by 8 squares, and any braces at all:

- Two lines are put in the same group exactly when a chain connects them, so a square is found stiff exactly when it is. A chain that's found is a real one, and one is found whenever there is one.
- The test for a finished bridge passes exactly when all the rules are met.
- Each of the solver's steps is true of every answer that fits the clues and what's known so far. So no puzzle has a second answer.
- Every puzzle's answer meets its clues and has no redundant brace. That holds because it's checked each time that a puzzle is made.
- A hint never tells you to brace or cross off a square against the answer, whatever mistakes are on your bridge.
- A chain that a hint calls possible holds its acorn, and can be built, as the rules above put it.
- A hint that's still showing is for just the squares that don't yet have its piece, and no other square has changed since it was given. If it calls a piece a mistake, that piece is on the bridge.

The definitions that these rest on are in site/src/rules/links.stet and possible.stet, and in `solves` in clues.stet. The proofs and the code share one function that counts a line's braces, which is only tested.

## What's only tested

- That the setter succeeds. A test sets all 2,997 numbered bridges. For 40 small ones, another tries every set of braces against rules that are written separately.
- That there's always a hint until the bridge is finished, that it stays while you follow it by hand, and that its words and its chain fit its reasoning, whatever you put on its squares.
- That a possible chain is always found, and that none is shorter. A test tries every shorter chain, on the lessons and 100 bridges of each level, with and without mistakes.
- That each lesson takes its own idea to solve, and none from a later lesson. Lesson 4 would have more answers if ants could be redundant.
- That a shake stretches no ant, keeps stiff squares square, and visibly folds every floppy one.
- All that the page draws and does: the bridge, the diagram, the messages, the keys, Undo, saving and two tabs at once.

## The code

All of it is in site/src.

| Where | What it has |
|-|-|
| rules/ | Chains, groups, clues, the solver, the setter, hints and their possible chains, with no page in them |
| shapes/ | The lattice's geometry, its sway, and the diagram's layout |
| words/ | The sentences for hints, warnings and reports |
| journey, game, guide, shaking and commands | The page's state: which bridge is open, what's on it, what's being said, the shake, and the shortcuts |
| views/ | The markup, with a style sheet beside each file that needs one |

A bridge's name is its seed, so a change to the setter or the solver can change what a shared link or a saved game means. A test pins three answers to catch that.

The page uses Stet's look, icons, tabs, dialog, toasts, tooltips, shortcuts and extra/undo. It leaves out extra/zoomable, since the largest bridge fits a phone, and a double click there would zoom instead of taking an ant off. It leaves out extra/tree_view for the diagram, since a player's braces can form loops, and that part draws an outline of rows.
