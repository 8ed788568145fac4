import ../board
import ../rules/lattice { Line, count_in, is_row, line_name, max_side }
import ../shapes/pose { Point }
import ../workshop
import ./square { answer_key }

// A draft's count, which a press hides or shows. The Tab key stops at the first, and the arrow keys
// go on to the others and to the squares.
pub view CountSwitch(line: Line, at: Point) {
  live is_shown = workshop.draft.gives(:count(line))
  live ants = count_in(board.sketch.braces, line)
  (row, column) = if is_row(line) { (Int(line), -1) } else { (-1, line - max_side) }

  <g
    id="square-{row}-{column}"
    class="count"
    class.is-hidden={not @is_shown}
    transform="translate({at.pair()})"
    role="switch"
    aria-label="Count of {line_name(line)}, {@ants.with_noun("brace", "braces")}"
    aria-checked={@is_shown}
    tabindex={if line == 0 { 0 } else { -1 }}
    on.keydown={answer_key(row, column, event, () => workshop.toggle_clue(:count(line)))}
    on.click={workshop.toggle_clue(:count(line))}
  >
    <rect x="-46" y="-46" width="92" height="92" rx="20"/>
    <circle r="26"/>
    if @is_shown { <text>"{@ants}"</text> }
  </g>
}
