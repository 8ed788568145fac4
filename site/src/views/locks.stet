// The diagram of locked groups, in which each brace is a strand from its row to its column.
import ../board
import ../guide
import ../rules/lattice { Square, is_row, line_name }
import ../shapes/diagram { Diagram, lay_out }
import ../words/remark { listed }
import ./chip { Chip }

// The distance between the rows and the columns.
const depth = 92

pub view LockedGroups() {
  live diagram = lay_out(board.clues.lattice, board.sketch.braces)
  live width = max(@diagram.width, 330.0) + 12.0

  <section class="locks">
    <h2>"Locked groups"</h2>
    <svg
      viewBox="{-@width / 2.0} -30 {@width} {depth + 60}"
      role="img"
      aria-label={in_words(@diagram)}
    >
      <g class="slides" style.translate="{-@diagram.width / 2.0}px">
        for band in @diagram.bands {
          <rect
            class="band group-{band.group}"
            x={band.left - 3.0}
            y="-26"
            width={band.width + 6.0}
            height={depth + 52}
            rx="18"
          />
        }
        for brace in board.sketch.braces key brace.name() {
          <Strand brace={brace} diagram={@diagram}/>
        }
        for link in guide.lit_chain if not board.sketch.braces.has(link) key link.name() {
          <Strand brace={link} diagram={@diagram}/>
        }
        for line in board.clues.lattice.lines() {
          <g
            class="slides"
            style.translate="{@diagram.places[line]}px {if is_row(line) { 0 } else { depth }}px"
          >
            <Chip line={line}/>
          </g>
        }
      </g>
    </svg>
    <p class="caption">
      {
        guide.inspection?.text
          else "Each brace ties a row, above, to a column, below. A square is stiff if its two are in one group. Point at a square to see its chain."
      }
    </p>
  </section>
}

// A strand is drawn one unit wide and then stretched, so that CSS can slide it along with its ends.
view Strand(brace: Square, diagram: Diagram) {
  top = diagram.places[brace.row_line()]
  slant = diagram.places[brace.column_line()] - top

  <path
    class="strand slides"
    class.lit={guide.lit_chain.has(brace)}
    class.unbuilt={not board.sketch.braces.has(brace)}
    class.redundant={board.faults.redundant.has(brace)}
    data-brace={brace.name()}
    d="M0,0C0,{depth / 2} 1,{depth / 2} 1,{depth}"
    style.translate="{top}px"
    style.scale="{if slant.abs() < 0.1 { 0.1 } else { slant }} 1"
  />
}

fn in_words(diagram: Diagram) -> Text {
  if diagram.bands.is_empty() { return "Nothing is locked yet." }
  diagram.bands.map(band => "Locked together: {listed(band.lines.map(line_name))}.").join(" ")
}
