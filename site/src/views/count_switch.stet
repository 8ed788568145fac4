import ../board
import ../rules/lattice { Line, count_in, line_name, row_line }
import ../shapes/pose { Point }
import ../workshop
import ./focus { Stop }

// A draft's count, which a press hides or shows. The Tab key stops at the first, and the arrow keys
// go on to the others and to the squares.
pub view CountSwitch(line: Line, at: Point) {
  live is_shown = workshop.draft.gives(:count(line))
  live ants = count_in(board.sketch.braces, line)
  stop = Stop.count(line)

  <g
    id={stop.id()}
    class="count"
    class.is-hidden={not @is_shown}
    transform="translate({at.pair()})"
    role="switch"
    aria-label="Count of {line_name(line)}, {@ants.with_noun("brace", "braces")}"
    aria-checked={@is_shown}
    tabindex={if line == row_line(0) { 0 } else { -1 }}
    on.keydown={stop.answer_key(event, () => workshop.toggle_clue(:count(line)))}
    on.click={workshop.toggle_clue(:count(line))}
  >
    <rect x="-46" y="-46" width="92" height="92" rx="20"/>
    <circle r="26"/>
    if @is_shown { <text>"{@ants}"</text> }
  </g>
}
