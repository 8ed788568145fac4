// Why a hint's chain is as its words say.
part of reasons

// If the mark can't be held within some room, then each of its chains has a link outside that.
proof fn chains_leave(mark: Square, room: [Square], known: Knowledge) {
  require not is_stiff(room, mark)
  claim every walk: Walk {
    if is_chain(known.braces + known.open, walk.chain, mark.row_line(), mark.column_line()) {
      any link in walk.chain { (known.braces + known.open).has(link) and not room.has(link) }
    }
  } by {
    chain_carries_over(
      known.braces + known.open,
      room,
      walk.chain,
      mark.row_line(),
      mark.column_line(),
    )
  }
}

// Without an ant on the square, the chain would hold the dewdrop in the answer too.
proof fn chain_needs_the_ant(
  chain: [Square],
  links: [Square],
  hint: Hint,
  square: Square,
  mark: Square,
) {
  require hint.clues.floppy.has(mark)
    and is_chain(links, chain, mark.row_line(), mark.column_line())
  require every link in links {
    hint.known.braces.has(link) or hint.clues.stiff.has(link) or link == square
  }

  claim is_chain(
    hint.known.braces + hint.clues.stiff + [square],
    chain,
    mark.row_line(),
    mark.column_line(),
  )
  claim chain.has(square)

  (row, column) = (mark.row_line(), mark.column_line())
  chain_carries_over(links, hint.known.braces + hint.clues.stiff + [square], chain, row, column)
  chain_carries_over(links, chain, chain, row, column)
  prove every answer: List<Square> {
    if is_possible(answer, hint.clues, hint.known) { chain.has(square) }
  } by {
    if not chain.has(square) { links_carry_over(chain, answer, mark) }
  }
}

// An ant that fills no line leaves room for the answer's own chain.
proof fn dead_end_fills_a_line(square: Square, mark: Square, hint: Hint) {
  require hint.clues.stiff.has(mark)
    and not is_stiff(room_left(square, hint.clues, hint.known), mark)

  spec braces = hint.known.braces + [square]
  spec fills_one = meets_count(braces, square.row_line(), hint.clues)
    or meets_count(braces, square.column_line(), hint.clues)
  claim fills_one

  prove every answer: List<Square> {
    if is_possible(answer, hint.clues, hint.known) { fills_one }
  } by {
    if not fills_one {
      more_braces_hold_more(answer, room_left(square, hint.clues, hint.known), mark)
    }
  }
}

// A chain through the square would overfill a line, since it can't stay within the room that's
// left.
proof fn chains_avoid_a_dead_end(square: Square, mark: Square, clues: Clues, known: Knowledge) {
  require not is_stiff(room_left(square, clues, known), mark)
  claim every walk: Walk {
    if is_possible_chain(walk.chain, mark, clues, known) { not walk.chain.has(square) }
  } by {
    chains_leave(mark, room_left(square, clues, known), known)
    if walk.chain.has(square) {
      part_counts_no_more(known.braces + [square], known.braces + walk.chain, square.row_line())
      part_counts_no_more(known.braces + [square], known.braces + walk.chain, square.column_line())
    }
  }
}
