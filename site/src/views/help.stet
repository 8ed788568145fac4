// The dialog that explains the rules and the controls.
import icons { Icon }
import widgets/dialog { Dialog }
import widgets/shortcuts
import ../commands { commands }
import ../rules/groups { Groups }
import ../rules/lattice { Lattice, Square }
import ../shapes/sway { still_pose }
import ./figures { Acorn, Brace, Dewdrop, Struts }

const top_left = Square { row: 0, column: 0 }
const top_right = Square { row: 0, column: 1 }
const bottom_left = Square { row: 1, column: 0 }

pub view Help(on.close) {
  <Dialog class="help" aria-label="How to play" on.close={on.close()}>
    <header>
      <h2>"How to play"</h2>
      <button class="ghost icon" aria-label="Close" on.click={on.close()}>
        <Icon name={icons.x}/>
      </button>
    </header>
    <p>
      "The ants have linked legs into a bridge, but it folds like a garden trellis. Work out which squares need a diagonal ant to brace them."
    </p>
    <div class="examples">
      <Example braces={[top_left]}>
        "A brace locks its row to its column. Here the other squares still fold."
      </Example>
      <Example braces={[top_left, top_right, bottom_left]}>
        "A chain of braces links the acorn's row to its column, so it's stiff too."
      </Example>
    </div>
    <ul>
      <li>
        <strong>"A number"</strong>
        " counts the braces in its row or column. Some lines don't have one."
      </li>
      <li>
        <strong>"An acorn"</strong>
        " marks a square that must be stiff, and "
        <strong>"a dewdrop"</strong>
        " one that must be floppy. Neither has room for an ant."
      </li>
      <li><strong>"No brace is redundant."</strong>" Its square must not be stiff without it."</li>
      <li>"Each bridge has one answer, and you can reach it without guessing."</li>
    </ul>
    <h3>"Controls"</h3>
    <p>
      "Press a square to place an ant, and again to take it off. To note that a square is empty, right-click it or choose Cross. On a keyboard, the arrows move, Enter places, and X crosses."
    </p>
    <p>
      "When a hint says that a mark rules out several squares, choose one of their names in the hint to see its reason. On a keyboard, Tab goes to the names, and the arrows choose."
    </p>
    <shortcuts.Sheet commands={commands}/>
    <h3>"The Workshop"</h3>
    <p>
      "Set a bridge of your own, from 2 by 2 up to 8 by 8, and send it to a friend. Your draft is saved."
    </p>
    <ul>
      <li><strong>"Place the answer's ants,"</strong>" and the counts follow."</li>
      <li>
        <strong>"Mark an empty square"</strong>
        " with Mark, a right-click or X. It gets an acorn while it's stiff, and otherwise a dewdrop."
      </li>
      <li>
        <strong>"Press a count"</strong>
        " to hide or show it. On a keyboard, the arrows go on from the squares to the counts."
      </li>
      <li>
        <strong>"Ringed squares"</strong>
        " can't be worked out yet. Add clues yourself, or let Finish the clues add just enough."
      </li>
      <li>
        <strong>"When it's ready,"</strong>
        " play it or copy its link. The link has your clues, and not your ants."
      </li>
    </ul>
  </Dialog>
}

// A bridge of four squares, caught in the middle of a shake. Its last square has the mark that
// fits.
view Example(braces: [Square], children: view()) {
  lattice = Lattice { rows: 2, columns: 2 }
  groups = Groups(braces)
  pose = still_pose(lattice, groups)

  <figure>
    <svg viewBox="-135 -130 270 260" aria-hidden="true">
      for square in lattice.squares() key square.name() {
        <g transform={pose.onto_square(square)}>
          <rect
            class="group-0"
            class.stiff={groups.holds(square)}
            x="-50"
            y="-50"
            width="100"
            height="100"
          />
          if braces.has(square) {
            <Brace/>
          } else if square.row == 1 and square.column == 1 {
            if groups.holds(square) { <Acorn/> } else { <Dewdrop/> }
          }
        </g>
      }
      <Struts pose={pose}/>
    </svg>
    <figcaption>children()</figcaption>
  </figure>
}
