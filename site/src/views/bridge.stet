// The bridge: its squares, the ants that it's made of, and the counts and names round its edge.
import ../board
import ../guide
import ../rules/clues { Count }
import ../rules/lattice { Square, count_in, line_name }
import ../shaking
import ../shapes/pose { Point, span }
import ./chip { Chip }
import ./count_switch { CountSwitch }
import ./figures { Struts }
import ./parade { Parade }
import ./scenery { Backdrop, Trees, reach }
import ./square { SquareButton }
import ./trail { TrailLine }

pub view Bridge() {
  var tab_stop = Square { row: 0, column: 0 }
  live lattice = board.clues.lattice
  live pose = shaking.pose
  live width = span * (F64(max(@lattice.columns, 4)) + 1.6)
  live height = span * (F64(max(@lattice.rows, 3)) + 2.1)

  // A draft can shrink, and the Tab key has to have somewhere to stop.
  task keep_the_tab_stop_on_the_bridge {
    run while not @lattice.has(@tab_stop)

    @tab_stop = Square { row: 0, column: 0 }
  }

  <svg
    class="bridge"
    class.solved={board.is_solved}
    viewBox="{-@width / 2.0 - 8.0} {-@height / 2.0} {@width} {@height}"
    role="group"
    aria-label="The bridge"
  >
    <Backdrop width={span * F64(@lattice.columns)} height={span * F64(@lattice.rows)}/>
    if board.is_draft {
      for line in @lattice.lines() { <CountSwitch line={line} at={@pose.before(line, 0.52)}/> }
    } else {
      for count in board.clues.counts {
        <CountBadge count={count} at={@pose.before(count.line, 0.52)}/>
      }
    }
    <Parade
      reach={span * F64(@lattice.columns) / 2.0 + reach + 40.0}
      y={-span * F64(@lattice.rows) / 2.0 - 5.0}
      is_marching={board.is_solved and shaking.is_still}
    />
    <Trees pose={@pose}/>
    for square in @lattice.squares() key square.name() {
      <SquareButton
        square={square}
        transform={@pose.onto_square(square)}
        tab_stop={edit @tab_stop}
      />
    }
    <Struts pose={@pose}/>
    if guide.spotlight?.trail is some(trail) { <TrailLine trail={trail} pose={@pose}/> }
    <g aria-hidden="true">
      for line in @lattice.lines() {
        <g transform="translate({@pose.beyond(line, 0.44).pair()})">
          <g class="name"><Chip line={line}/></g>
        </g>
      }
    </g>
  </svg>
}

view CountBadge(count: Count, at: Point) {
  live placed = count_in(board.sketch.braces, count.line)

  <g
    class="count"
    class.met={@placed == count.braces}
    class.over={@placed > count.braces}
    transform="translate({at.pair()})"
    role="img"
    aria-label="{line_name(count.line)} has {@placed} of {count.braces.with_noun("brace", "braces")}"
  >
    <circle r="26"/>
    <text>"{count.braces}"</text>
  </g>
}
