# Bracing the Ant Bridge

A logic puzzle in a web page. Ants have linked legs into a lattice that folds like a trellis, and you work out which squares need a diagonal ant to brace them. There are six lessons, and then 999 bridges in each of three levels. In the Workshop, you can set a bridge of your own, up to 8 by 8, and send it to a friend.

Press a square to place an ant. To cross one off, right-click it or choose Cross. Point at a square to see the chain that holds it, both on the bridge and in the diagram of locked groups. **Shake** sways the bridge so that just its floppy squares fold, and **Hint** explains the next step. If a mark rules out several squares, choose the one whose reason you want to see. The `?` key lists the shortcuts. Your pieces are saved in the browser, and an address such as `?bridge=gully-12` always opens the same puzzle. One that names no bridge opens the one you were last on, and is changed to name it.

It's written in Stet, whose pages are experimental. This one has been tried only in Chromium. You need Node 22.15 or later.

    stet run --watch    # serves it at http://127.0.0.1:8080
    stet test
    stet prove
    stet release        # writes site/dist, which works in any folder of a web server

## The rules

- A brace locks its row to its column. A square is stiff exactly when a chain of braces connects its row and its column.
- A number counts the braces in its row or column. An acorn marks a stiff square, and a dewdrop a floppy one.
- No brace in the answer is redundant, which means that its square wouldn't be stiff without it.
- The clues force every brace, and a hint shows the chain that it relies on. One that rests on a count alone lights that line instead.
- A hint never asks for a piece that's against the answer, or that's there already.
- On a bridge with no mistake, a new hint about a mark has every open square that the mark settles in the same way as the next step, and no other. An open square has no piece, no mark and no faint cross. Each is settled by one step from the bridge as it stands, so one that follows only from the others waits for a later hint. There are three ways:
  - An ant there would hold that dewdrop stiff. Acorns count as links only if the next step needs them to.
  - That acorn can't be held without an ant there.
  - An ant there would fill a line, and so leave no way to hold that acorn.
- Such a hint rings all its squares, and names the mark, and the squares in reading order. Its button does them all as one move. A hint about a redundant ant, or about a mistake that a mark shows up, has just one square.
- On a 375 by 667 phone, pressing Hint brings every square and the hint's first sentence into sight together. Shake does the same for its report.
- A hint reasons as if the other wrong pieces weren't there. It goes by your right ants and right crosses alone, so a line that it calls full or short may not look so until the other mistakes are off.
- A chain that a hint calls possible is a shortest one that can be built. It uses no marked square and none that's rightly crossed off, and with its ants added to your right ones, no line is over its count, no dewdrop is stiff and no ant is redundant. For this, a wrong ant or a wrong cross counts as an empty square.

The brief leaves these open, so they were decided here.

- A marked square never holds a brace. So every acorn is held from afar, by a chain of three or more.
- Some lines have no count.
- The page faintly crosses off the rest of a line that has its count. Crosses are only notes, and aren't needed to finish.
- A finished bridge takes no more pieces until it's cleared or a move is undone. It stays ticked either way.
- A hint deals with the player's mistakes first, and gives a reason if a single step shows one of them up. If none does, the hint just names the square, and has no chain. Such a hint shows only while that piece is on that square.
- A mark's hint that has several squares names them all in its first sentence. If it rules them out, you can choose which one it explains, by mouse, keys or touch, from the names under that sentence. The example in its words, the acorns that it names, its chain and its lit lines are those of that square. Its first sentence, its rings and its button cover them all.
- Choosing isn't a move. A hint explains the first square that's left until you choose, and again once the chosen one is crossed off, even if that cross is then undone.
- Hint scrolls the page no further than it has to, and only when the hint appears. It shows as much of the hint as fits with the whole bridge, so a long one's button may be below the screen. Where the bridge and the first sentence can't both fit, the sentence wins.
- Each shake that gives a report scrolls by the same rules, in the Workshop too. A shake of a finished bridge, or of one with no ants, has no report and scrolls nothing.
- A hint stays while you follow it by hand, and is then for just the ants or crosses that are still to be placed. It goes at a move on any other square. It also goes, and the warning shows, if the bridge has a warning while a square that the hint rules out has an ant that it didn't have when the hint was given. Once it has gone, it stays gone, even if that move is undone. So does a shake's report, which goes when an ant is moved.
- A bridge's name always opens the same clues, since shared links and saved games rely on that. Each bridge keeps its own pieces.
- The bridge that you were last on, both overall and in its level, is the one that you last opened or made a move on, in any tab. Going Back to a bridge opens it, and Undo, Redo and Clear are moves. A level's tab goes to that level's last bridge. Other open tabs stay on their own.
- Undo goes back as far as when the bridge was opened, or when another tab last changed it, however many moves that is, and Redo as far forward. So Clear can't be undone after a reload, or a visit to another bridge.
- If what's saved can't be read, the game starts afresh without saying so, and the old text is kept under `ant-bridge-progress.unread`.

### The Workshop

- A draft has 2 to 8 rows and 2 to 8 columns, and starts as an empty 4 by 5 with every count shown. The maker places the answer's ants, marks squares that have no ant, and hides or shows each count.
- A draft's clues are always true of its ants. A count is its line's number of ants, and a mark is an acorn while its square is stiff, and otherwise a dewdrop.
- An ant replaces a mark. Resizing keeps what fits, from A1, and new lines show their counts. Clear keeps the size and shows every count.
- The verdict is the first of these that applies: there are no ants, an ant is redundant, the hints' kinds of step leave some squares undecided, or the draft is ready. Undecided squares are ringed, even if the clues have only one answer.
- **Finish the clues** is offered while squares are undecided. In one move, it adds marks or shows counts until the draft is ready. It keeps the ants and the maker's clues, and no single clue that it adds could be removed and leave the draft ready.
- Only a ready draft can be played or shared. Its link holds just the clues, as in `?bridge=own-x2-xx1-ooooao`: the rows' counts, the columns' counts (`x` if hidden), and the squares row by row (`a` acorn, `d` dewdrop, `o` neither). One that's malformed, or that no ready draft could give, names no bridge.
- Every homemade bridge that opens has exactly one answer, its maker's, and hints always lead to it. It plays like any other, but has no previous or next bridge, and counts in no level's total.
- The draft is saved, and opening a bridge never changes it. Making a bridge never changes any bridge's saved pieces or tick, and homemade bridges with different clues never share them.
- At 8 by 8, a verdict, a hint and opening a link each take under a second, and Finish the clues under three.

The ticket leaves these open, so they were decided here.

- The Workshop's address is `?workshop`. It isn't a bridge, so an address that names none still opens the bridge that you were last on.
- Marking a square that has an ant does nothing.
- Finish the clues would rather add marks than show a count that the maker hid.
- The draft's Undo goes back as far as when the page was loaded, or when another tab last changed the draft, however many moves that is. So it outlasts Play it.
- A saved draft that can't be read starts afresh, and the old text is kept under `ant-bridge-draft.unread`.

## What's proved

These hold for every bridge of up to 8 by 8 squares, and any pieces at all. They're about the functions that the page calls. That it passes them the right bridge, and draws what they return, is only tested. A proof doesn't rule out a panic or an endless search, unless it says so.

**Chains and counts**

- Two lines are put in the same group exactly when a chain connects them, so a square is found stiff exactly when it is.
- A chain that's found is a real one and a shortest one, and one is found whenever there is one. A finished bridge's "longest chain" is the most ants that it takes to hold any one of its stiff squares.
- The braces that are counted in a line are the different squares of that row or column that have one.
- The test for a finished bridge passes exactly when all the rules are met, and lists exactly the faults that there are.
- A held dewdrop, a redundant ant or an overfull line always has a warning, and a bridge whose ants are all right never does. The page doesn't show it while a hint or a shake's report is up.
- If there's a held dewdrop or a redundant ant, the warning draws a chain of your ants that holds one. A line that it lights is overfull. Which fault comes first is only tested.

**Puzzles**

- Each of the solver's steps is true of every answer that fits the clues and what's known so far. So no puzzle has a second answer.
- However much of a puzzle you've rightly worked out, and in whatever order, a single step takes you further, until no square is left.

**Hints**

- An unfinished bridge always has a hint. Finding it and putting it into words always end, without a panic. How long that takes isn't proved.
- A hint never tells you to brace or cross off a square against the answer, whatever mistakes are on your bridge, and never asks for a piece that's there already.
- If you've made mistakes, it's about one of them. It has no reason only when no single step shows up any of them.
- With no mistake on the bridge, a hint takes the solver's next step. Which step that is, when there are several, is only tested.
- If that step rests on a mark, a new hint has exactly the open squares that the mark settles in the same way, each from the bridge as it stands. For a dewdrop, a square that needs acorns as links is taken in only if the step needs them too.
- A hint about a mistake, a count or a redundant ant is a single step: one square, or all that's undecided in one line.
- A hint's reason is true of each of its squares. It relies only on the clues, your right ants and your right crosses. When a new hint says that a line needs more ants, it has one square for each.
- A hint explains the chosen square while that's one of its own, and otherwise its first. What's said below holds whichever that is. Which hints offer a choice is only tested.
- A hint about a count lights that line, and any other with a reason draws a chain. A redundant ant's chain is made of your right ants. A dewdrop's goes through the square that's being explained, and is otherwise made of your right ants and acorns. That it uses acorns only when it has to is only tested.
- An acorn's chain is a shortest one that can be built, as the rules above put it. If the hint asks for ants, every chain that can be built has them all.
- If an acorn rules squares out, an ant on any of them would fill a line, and no chain that can be built uses one. The hint lights the lines that an ant on the square that's being explained would fill, and every such chain needs a new ant somewhere else in them.
- A hint that's still showing is for just the squares that don't yet have its piece, and no other square has changed since it was given. If it calls a piece a mistake, that piece is on the bridge.
- A hint never shows while the bridge has a warning and a square that it rules out has gained an ant since it was given. That the warning then shows is only tested.
- Other moves on a hint's own squares don't dismiss it until it has been carried out, or the piece that it calls a mistake has been taken off. That it then stays gone is only tested.

**The Workshop**

- A draft's clues are exactly the counts that are shown and the squares that are marked, and they're true of its ants. No mark is under an ant, and nothing is off the bridge.
- Placing an ant, marking, hiding a count, resizing and Clear each change what the rules say, and nothing else.
- The verdict is the first that applies. A draft is ready exactly when it has an ant, none is redundant, and right steps can't run out while a square is open. Its clues then have no answer but its ants.
- The undecided squares are those that are left when right steps run out, and no other order of steps would leave a square that isn't among them.
- Finish the clues makes any draft with undecided squares ready. It keeps the size, the ants and the maker's clues, and without any one clue that it adds, the draft wouldn't be ready.
- A draft has a link exactly when it's ready. That link opens the draft's clues, and their one answer is the maker's ants.
- Any link that opens a homemade bridge spells that bridge's clues, letter for letter, and its answer has an ant. All that's said above of puzzles and hints holds for it too.

**Saving**

- A bridge opens with the saved ant or cross of every square that has room for one, and with nothing else. Pieces that all fit the bridge, one to a square, come back in the same order.
- Saving a move changes just the squares that it was made on, even if another tab has saved others in the meantime.
- Saving one bridge changes no other's pieces or tick. A bridge gets its tick exactly when the ants that are saved meet all the rules, counts once, and never loses it. A homemade bridge counts in no level's total.
- A bridge's name reads back as that bridge, so no two share a name. That includes homemade bridges.

The saving proofs stop at the value that's handed to the browser's storage. So pieces and ticks can still be lost if it's full, or if a save can't be read.

The definitions that all of these rest on are in site/src/rules: links.stet for chains, `solves` in clues.stet for the rules, grounds.stet for a hint's reasons and for what a mark settles in the same way, possible.stet for chains that can be built, and `is_fit_to_share` in readiness.stet for a ready draft. Separate claims say what the helpers mean that they share with the code, such as `count_in`. Slow models in the tests check the rules and the possible chains a second way.

## What's checked as it runs

- That a puzzle's answer meets its clues and has no redundant brace, and that the solver decides every square. The setter isn't proved, so that's checked each time that a puzzle is made, and there's no other way to make one. A homemade bridge's link gets the same check when it's opened.

## What's only tested

- That the setter succeeds, and that every bridge keeps its clues. A test sets all 2,997 numbered bridges and the six lessons, and compares their clues with saved fingerprints. It runs as native code, and three bridges are pinned in the page's JavaScript too. For 40 small ones, another test tries every set of braces against rules that are written separately.
- Which letters a link uses, and that every link that opens is one that a ready draft could give. One test tries every 2 by 2 link against every 2 by 2 draft.
- That the Workshop never touches a saved game, and that playing never touches the draft. They're kept under different keys.
- That the verdict names a redundant ant and draws its chain. It uses the warning that's proved above.
- The time limits, which were measured by hand. On the slowest 8 by 8 bridges that were found, Finish the clues takes about 0.3 s in Chromium, and a verdict, a hint or opening a link takes less. One test would run out of time if a hint's search went back to following every route.
- The wording of hints, warnings, verdicts and reports, including the example and the acorns that a hint names, the number in one that you've partly followed, and that a hint's squares come in reading order. A plain model also checks which squares a mark's hint has, in games on the lessons, 300 numbered bridges and 40 homemade ones.
- That the squares and the first sentence of a hint or a report are in sight together on a phone. That's measured in Chromium at 375 by 667.
- That each lesson takes its own idea to solve, and none from a later lesson. Lesson 4 would have more answers if ants could be redundant.
- That a shake stretches no ant, keeps stiff squares square, and visibly folds every floppy one. That goes for the still picture too, which stands in for it if you've asked for less motion.
- All that the page draws and does: the bridge, the diagram, the messages, the keys, Undo, the address, and writing to storage and reading it back. One test plays long games in two tabs at once, beside a plain model, and another makes drafts in the same way. Others take random steps to check when a hint or a report shows, where Back leads, and which bridge you were last on. That Back alone counts as opening a bridge, when the browser had kept its page, was only tried by hand.

## The code

All of it is in site/src.

| Where | What it has |
|-|-|
| rules/ | Chains, groups, clues, the solver, the setter, hints and their possible chains, and drafts with their verdicts and links, with no page in them. A file named *_proof has only lemmas, as does headway |
| shapes/ | The lattice's geometry, its sway, and the diagram's layout |
| words/ | The sentences for hints, warnings and reports |
| journey, game, workshop, board, guide, shaking and commands | The page's state: which bridge is open, what's on it, the draft, which of those two is on show, what's being said, the shake, and the shortcuts |
| views/ | The markup, with a style sheet beside each file that needs one |

A bridge's name is its seed, so a change to the setter or the solver can change what a shared link or a saved game means. The fingerprints in rules/crossings.tests catch that. After such a change, also run `stet test --js site/src/rules/crossings.tests`, which checks them all as JavaScript. A homemade link opens only if the solver can finish it, so taking a kind of step away would break links that people have shared.

The page uses Stet's look, icons, tabs, dialog, toasts, tooltips, shortcuts and extra/undo. It leaves out extra/zoomable, since the largest bridge fits a phone, and a double click there would zoom instead of taking an ant off. It leaves out extra/tree_view for the diagram, since a player's braces can form loops, and that part draws an outline of rows. It leaves out widgets/list_keys, since the arrow keys here cross a grid and not a list. The draft's size uses the browser's own select, and a hint's choices its radio buttons.
