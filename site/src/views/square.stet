// One square of the bridge, with whatever is in it.
import ../board
import ../guide
import ../rules/lattice { Square }
import ../rules/sketch { Piece, is_spent }
import ./figures { Acorn, Brace, Cross, Dewdrop }
import ./focus { Stop }

fn press_key(square: Square, event: KeyEvent) {
  if event.key is "x" | "X" and not (event.ctrl or event.meta or event.alt) {
    if not event.repeat { board.note_as_empty(square) }
    event.prevent_default()
  } else {
    Stop.square(square).answer_key(event, () => board.press(square))
  }
}

// The Tab key stops at just one square, and the arrow keys go on from there.
pub view SquareButton(square: Square, transform: Str, edit tab_stop: Square) {
  live piece = board.sketch.piece_at(square)
  live is_stiff = board.groups.holds(square)
  live has_acorn = board.clues.stiff.has(square)
  live has_dewdrop = board.clues.floppy.has(square)
  live is_at_fault = board.faults.redundant.has(square)
    or board.faults.seized.has(square)
    or (guide.has_report and board.faults.folding.has(square))
  live hinted_piece: Piece? = if guide.explanation is some(it) and it.hint.squares.has(square) {
    it.hint.piece
  } else {
    none
  }

  live is_undecided = board.undecided.has(square)
  live has_ghost = guide.lit_chain.has(square) or @hinted_piece == :brace
  live content = match @piece {
    some(:brace) => "bracing ant"
    some(:cross) => "crossed off"
    none if @has_acorn => "acorn"
    none if @has_dewdrop => "dewdrop"
    none => "empty"
  }

  live doubt = if @is_undecided { ", can't be worked out yet" } else { "" }

  <g
    id={Stop.square(square).id()}
    class="square group-{board.groups.labels[square.row_line()]}"
    class.stiff={@is_stiff}
    class.lit={guide.explanation?.remark.lines.any(line => square.is_in(line)) else false}
    class.hinted={@hinted_piece is not none}
    class.marked={@has_acorn or @has_dewdrop}
    class.at-fault={@is_at_fault}
    class.undecided={@is_undecided}
    data-square={square.name()}
    transform={transform}
    role="button"
    aria-label="{square.name()}, {@content}, {if @is_stiff { "stiff" } else { "floppy" }}{@doubt}"
    tabindex={if @tab_stop == square { 0 } else { -1 }}
    on.focus={
      @tab_stop = square
      guide.inspect(square)
    }
    on.blur={guide.inspect(none)}
    on.pointerenter={guide.inspect(square)}
    on.pointerleave={if not event.touch { guide.inspect(none) }}
    on.keydown={press_key(square, event)}
    on.click={board.press(square)}
    on.contextmenu.prevent={board.note_as_empty(square)}
  >
    <rect class="pane" x="-50" y="-50" width="100" height="100"/>
    <rect class="ring" x="-37" y="-37" width="74" height="74" rx="16"/>
    match @piece {
      some(:brace) => <Brace/>
      some(:cross) => <Cross/>
      none if @has_acorn => <Acorn/>
      none if @has_dewdrop => <Dewdrop/>
      none if @has_ghost => <Brace is_ghost={true}/>
      none => if not board.is_draft and is_spent(board.clues, board.sketch.braces, square) {
        <Cross is_faint={true}/>
      }
    }
    if @hinted_piece == :cross {
      <path class="ruled-out" d="M-26,-26 26,26M26,-26 -26,26"/>
    }
  </g>
}
