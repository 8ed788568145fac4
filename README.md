# Bracing the Ant Bridge

This is a logic puzzle in a web page, for people who like nonograms or sudoku and want a new kind of reasoning. Ants have linked legs into a bridge that folds like a trellis, and you work out which squares need a diagonal ant to brace them. You never need to guess. Six lessons teach the ideas, and then Brook, Gully and Ravine have 999 bridges each. In the Workshop, you can make a bridge of your own and send it to a friend.

## Start it

You need Stet, whose pages are experimental, and Node 22.15 or later.

    stet run --watch    # serves the page at http://127.0.0.1:8080
    stet test
    stet prove
    stet release        # writes site/dist, for any folder of a web server

## Play a bridge

A bracing ant locks its row to its column, and a chain of such locks can hold an empty square stiff. A number counts the ants in its line. An acorn's square must end up stiff, a dewdrop's must stay floppy, and no ant may be redundant.

Open http://127.0.0.1:8080/?bridge=lesson-2. Row 2 has a count of 2, column C has a count of 1, and B2 has an acorn.

                        1
       +------+------+------+
       |  A1  |  B1  |  C1  |
       +------+------+------+
     2 |  A2  |acorn |  C2  |
       +------+------+------+

1. Row 2 needs two ants, and the acorn leaves just two squares. Press A2 and C2. That fills column C, so the page faintly crosses off C1.
2. Press Shake. The page says "4 of the 6 squares fold." and "The acorn at B2 should stay stiff, but can fold."
3. The acorn needs a chain from row 2 to column B. The ant at A2 leads to column A, so press A1 to reach row 1, and B1 to reach column B.
4. The page says "The bridge holds!"

Press an ant again to take it off. To note that a square is empty, right-click it or choose Cross. Point at a square to see the chain that holds it, on the bridge and in the diagram of locked groups. Hint explains the next step, and the `?` key lists the shortcuts. Your pieces are saved in the browser.

## Make a bridge and send it

1. Press the Workshop tab, and set Rows and Columns to 3.
2. Place your answer's ants at A1, B1, A2 and C3. The counts follow them, but the page says "9 squares can't be worked out yet."
3. Choose Mark and press B2, which gets an acorn. The page says "Ready to share." Finish the clues could have chosen a clue for you.
4. Press Play it to try it, or Copy link to send it. The link ends in `?bridge=own-211-211-ooooaoooo`, and doesn't give away your ants. For a friend to open it, the page has to be on a server that they can reach.

## Limits

- The built page needs a web server, and doesn't work when it's opened as a file.
- The tabs don't fit a screen that's under 347 pixels wide.
- A long hint's words and button can run below a phone's screen.
- A phone that's held sideways cuts off part of row 1.
- The page has been tried only in Chromium.

## Rules that must always hold

- A square is stiff exactly when a chain of braces connects its row and its column. A shake folds just the other squares, which are floppy.
- An answer meets every count, holds every acorn stiff and leaves every dewdrop floppy. None of its braces is on a marked square, so an acorn takes a chain of three or more. No brace in it is redundant, so no brace's square would be stiff without that brace.
- Every bridge's clues force every brace, so it has one answer, and hints always lead to it. A homemade bridge's answer is its maker's.
- A hint never asks for a piece that's against the answer, or that's there already.
- A hint with a reason shows the chain that it relies on, or lights the line if it rests on a count alone.
- A chain that a hint calls possible is a shortest one that can be built. It uses no marked square and none that's rightly crossed off. With its ants added to your right ones, no line is over its count, no dewdrop is stiff and no ant is redundant. For this, a wrong ant or cross counts as an empty square.
- A bridge's name always opens the same clues, since shared links and saved games rely on that.
- Each bridge keeps its own pieces and tick, and so do homemade bridges whose clues differ. Making a bridge never changes them, and opening a bridge never changes the draft.
- A draft's clues are always true of its ants. A count is its line's number of ants, and a mark is an acorn while its square is stiff, and otherwise a dewdrop.

## The other rules

### Playing

- Some lines have no count. The page faintly crosses off the rest of a line that has met its count. Crosses are only notes, and aren't needed to finish.
- A finished bridge takes no more pieces until it's cleared or a move is undone. It stays ticked either way.
- A held dewdrop, a redundant ant or an overfull line gets a warning at once. In a game, a hint or a shake's report takes the warning's place.
- A shake gives a report, unless the bridge is finished or has no ants. The report goes for good when an ant is moved.

### What a hint says

- A hint deals with your mistakes first. It gives a reason if a single step shows one of them up, and otherwise just names the square.
- It goes by your right ants and right crosses alone, so a line that it calls full or short may not look so until your other mistakes are off.
- A hint about a redundant ant, or about a mistake that a mark shows up, has one square.
- On a bridge with no mistake, a new hint about a mark has every open square that the mark settles in the same way as the next step, and no other. An open square has no piece, no mark and no faint cross. Each is settled by one step from the bridge as it stands, so a square that follows only from the others waits for a later hint. There are three ways:
  - An ant there would hold that dewdrop stiff. Acorns count as links only if the next step needs them to.
  - That acorn can't be held without an ant there.
  - An ant there would fill a line, and so leave no way to hold that acorn.
- Such a hint rings all its squares, and its button does them as one move. If it has several, its first sentence names the mark and all the squares, in reading order.
- If it rules out several, you can choose which one it explains, by mouse, keys or touch, from the names under that sentence. Its example, the acorns that it names, its chain and its lit lines are then that square's. Choosing isn't a move. It explains the first square that's left until you choose, and again once the chosen one is crossed off, even if that cross is undone.

### How long a hint stays

A hint stays while you follow it by hand, and is then for just the pieces that are still to be placed. Once it has gone, it stays gone, even if the move is undone. It goes early in these cases:

- You make a move on any other square, finish the bridge, shake it, or press Hint again.
- It only names a mistake, and that piece leaves its square.
- The bridge has a warning while a square that the hint rules out has an ant that it didn't have when the hint was given. The warning then shows.

### Scrolling

A hint scrolls the page when it appears, and so does each shake that gives a report, in the Workshop too. The page moves no further than it has to, and shows as much of the words as fits with the whole bridge. On a 375 by 667 phone, every square and the first sentence are in sight together. Where they can't both fit, the sentence wins.

### Undo

Undo and Redo have no limit on their number of moves, and Undo stops at another tab's latest change to that bridge or draft. In a game, it goes back as far as when the bridge was opened, so Clear can't be undone after a reload or a visit elsewhere. In the Workshop, it goes back as far as when the page was loaded, so that you can go to Play it and back as you work.

### Addresses and saving

- An address such as `?bridge=gully-12` names a bridge. One that names none opens the bridge that you were last on, and is changed to name it. The Workshop is at `?workshop`, and doesn't count as a bridge.
- The bridge that you were last on, both overall and in its level, is the one that you last opened or made a move on, in any tab. Going Back to a bridge opens it, and Undo, Redo and Clear are moves. A level's tab goes to that level's last bridge. Other open tabs stay where they are.
- Games and the draft are saved. If either can't be read, it starts afresh without saying so, and the old text is kept under `ant-bridge-progress.unread` or `ant-bridge-draft.unread`.

### The Workshop

- A draft has 2 to 8 rows and 2 to 8 columns, and starts as an empty 4 by 5 with every count shown. The maker places ants, marks empty squares, and hides or shows each count.
- An ant replaces a mark, and marking a square that has an ant does nothing. Resizing keeps what fits, from A1, and new lines show their counts. Clear keeps the size and shows every count.
- The verdict is the first of these that applies: there are no ants, an ant is redundant, the hints' kinds of step leave some squares undecided, or the draft is ready. Undecided squares are ringed, even if the clues have only one answer.
- Finish the clues is offered while squares are undecided. In one move, it adds marks or shows counts until the draft is ready, and would rather add marks. It keeps the ants and the maker's clues, and no single clue that it adds could be removed and leave the draft ready.
- Only a ready draft can be played or shared. Its link holds just the clues, as in `?bridge=own-x2-xx1-ooooao`: the rows' counts, the columns' counts (`x` if hidden), and the squares row by row (`a` acorn, `d` dewdrop, `o` neither). A link that's malformed, or that no ready draft could give, names no bridge.
- A homemade bridge plays like any other, but has no previous or next bridge, and counts in no level's total.
- At 8 by 8, a verdict, a hint and opening a link each take under a second, and Finish the clues under three.

## What's proved

These hold for every bridge of up to 8 by 8 squares, and any pieces at all. They're about the functions that the page calls. That it passes them the right bridge, and draws what they return, is only tested. A proof doesn't rule out a panic or an endless search, unless it says so.

- **The bridge.** Squares are found stiff, lines are grouped and braces are counted exactly as the rules say, and a chain that's found is a shortest one. A bridge is finished exactly when it meets the rules. Its "longest chain" is the most ants that it takes to hold any one stiff square.
- **Warnings.** A held dewdrop, a redundant ant or an overfull line always has a warning, and right ants never do. The chain that it draws, or the line that it lights, shows a real fault.
- **Puzzles.** No puzzle has a second answer. However much you've rightly worked out, and in whatever order, a single step takes you further.
- **A hint's advice.** An unfinished bridge always has a hint, and finding it and wording it always end without a panic. It never asks for a wrong piece, or for one that's there. Its reason is true of each of its squares, and relies only on the clues and your right pieces.
- **A hint's squares.** If you've made mistakes, it's about one of them, and has no reason only when no single step shows any up. Otherwise it takes the solver's next step, and a new hint about a mark has exactly the squares that the rules give it.
- **What a hint draws.** A hint with a reason lights its count's line or draws a real chain, whichever square is chosen. An acorn's chain is a shortest one that can be built. Every chain that can be built has all the ants that the hint asks for, and none that it rules out. In that last case, it lights just the lines that the explained square would fill.
- **A hint that stays.** It's for just the squares that still lack its piece, and no other square has changed. It goes with a mistake that it only names, and never hides the warning for an ant that it ruled out. No other move on its own squares dismisses it early, short of finishing the bridge.
- **Drafts.** A draft's clues are exactly its shown counts and its marks, and are true of its ants. Placing, marking, hiding a count, resizing and Clear each change what the rules say, and nothing else.
- **Verdicts.** The verdict is the first that applies, and its undecided squares are those that are left when right steps run out. Finish the clues always makes such a draft ready, keeps the maker's work, and needs each clue that it adds.
- **Links.** A draft has a link exactly when it's ready. That link opens its clues, whose one answer is the maker's ants. Every bridge's name reads back as that bridge, so no two share one.
- **Saving.** A bridge opens with just those of its saved pieces that fit it. Saving a move changes just its own squares, whatever another tab has saved, and no other bridge. A bridge gets its tick exactly when its saved ants meet the rules, counts once in its level, and never loses it.

The saving proofs stop at the value that's handed to the browser's storage. So pieces and ticks can still be lost if it's full, or if a save can't be read.

## What's only tested

- The setter, which makes the numbered bridges, isn't proved. Instead the page checks each puzzle as it's made or opened: its answer has to meet the rules, and the solver has to decide every square. A test sets all 2,997 bridges and the six lessons, and compares their clues with saved fingerprints. It runs as native code, and three bridges are pinned in the page's JavaScript too.
- Tests show that each lesson takes its own idea to solve, and none from a later lesson.
- Tests cover all the wording, and the order of a hint's squares. They also cover which step, fault or message comes first, which hints offer a choice, and that a dewdrop's chain uses acorns only when it has to.
- Tests cover which letters a link uses, and that every link that opens is one that a ready draft could give. One tries every 2 by 2 link against every 2 by 2 draft.
- Tests show that a shake stretches no ant, keeps stiff squares square, and visibly folds every floppy one. So does the still picture that stands in for it if you've asked for less motion.
- All that the page itself draws and does is only tested. That includes the keys, Undo, the address, storage, scrolling on a phone, that a hint stays gone, and that games and the draft never touch each other. Some tests play in two tabs at once, beside a plain model.
- Two things were only tried by hand. One is going Back to a page that the browser had kept. The other is the time limits: on the slowest 8 by 8 bridges that were found, Finish the clues takes about 0.3 s in Chromium, and the rest take less.

## The code

All of it is in site/src.

| Where | What it has |
|-|-|
| rules/ | Chains, clues, the solver, the setter, hints, drafts and links, with no page in them. Files named *_proof have only lemmas, as does headway |
| shapes/ | The lattice's geometry, its sway, and the diagram's layout |
| words/ | The sentences for hints, warnings, reports and praise |
| journey | Which bridge is open |
| game, workshop | The pieces and the draft. They share scene, and moves for Undo, and say why wherever they differ |
| board | Whichever of those two is on show, for the views and the controls |
| guide | Which message the coach gives, and what's lit up |
| shaking, commands | The shake and the shortcuts |
| views/ | The markup, with a style sheet beside each file that needs one |
| *.tests | The page's tests, by subject, with their shared steps in playing.tests |

The proofs rest on definitions in rules/: links.stet for chains, `solves` in clues.stet for the rules, grounds.stet for a hint's reasons, possible.stet for chains that can be built, and `is_fit_to_share` in readiness.stet for a ready draft. Those, and the slow models in the tests, may look like copies of the code. Keep them separate, or one slip would change both.

A bridge's name is its seed, so a change to the setter or the solver can change what a shared link or a saved game means. The fingerprints in rules/crossings.tests catch that. After such a change, also run `stet test --js site/src/rules/crossings.tests`, which checks them all as JavaScript. A homemade link opens only if the solver can finish it, so taking a kind of step away would break links that people have shared.

The page uses Stet's look, icons, tabs, dialog, toasts, tooltips, shortcuts and extra/undo. It leaves out extra/zoomable, since the largest bridge fits a phone, and a double click there would zoom instead of taking an ant off. It leaves out extra/tree_view for the diagram, since a player's braces can form loops, and widgets/list_keys, since the arrow keys here cross a grid. The draft's size uses the browser's own select, and a hint's choices its radio buttons.
