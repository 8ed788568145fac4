// Why a hint's chain is as its words say.
part of reasons

// If the mark can't be held within some room, then each of its chains has a link outside that.
proof fn chains_leave(mark: Square, room: [Square], known: Knowledge) {
  require not is_stiff(room, mark)
  claim every walk: Walk {
    if is_chain(known.braces + known.open, walk.chain, mark.row_line(), mark.column_line()) {
      any link in walk.chain { (known.braces + known.open).has(link) and not room.has(link) }
    }
  } by {
    chain_carries_over(
      known.braces + known.open,
      room,
      walk.chain,
      mark.row_line(),
      mark.column_line(),
    )
  }
}

// Without the hinted ant, the chain would hold the dewdrop in the answer too.
proof fn chain_needs_the_ant(chain: [Square], links: [Square], hint: Hint, mark: Square) {
  require hint.clues.floppy.has(mark)
    and is_chain(links, chain, mark.row_line(), mark.column_line())
  require every link in links {
    hint.known.braces.has(link) or hint.clues.stiff.has(link) or link == hint.squares[0]
  }

  claim is_chain(
    hint.known.braces + hint.clues.stiff + [hint.squares[0]],
    chain,
    mark.row_line(),
    mark.column_line(),
  )
  claim chain.has(hint.squares[0])

  (row, column) = (mark.row_line(), mark.column_line())
  chain_carries_over(
    links,
    hint.known.braces + hint.clues.stiff + [hint.squares[0]],
    chain,
    row,
    column,
  )
  chain_carries_over(links, chain, chain, row, column)
  prove every answer: List<Square> {
    if is_possible(answer, hint.clues, hint.known) { chain.has(hint.squares[0]) }
  } by {
    if not chain.has(hint.squares[0]) { links_carry_over(chain, answer, mark) }
  }
}
