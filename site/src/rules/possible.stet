// The chains that could still be built to hold a stiff mark.
import ./clues { Clues, is_redundant }
import ./knowledge { Knowledge }
import ./lattice { Square, count_in }
import ./links { is_chain, is_stiff }

// These braces may be too few, but they break none of the rules that more braces couldn't mend.
spec fn does_no_harm(braces: [Square], clues: Clues) -> Bool {
  (every brace in braces { clues.has_room_at(brace) and not is_redundant(braces, brace) })
    and (every count in clues.counts { count_in(braces, count.line) <= count.braces })
    and (every square in clues.floppy { not is_stiff(braces, square) })
}

// The chain holds the mark, uses no square that's known to be empty, and does no harm when it's
// added to the braces that are certain.
pub spec fn is_possible_chain(
  chain: [Square],
  mark: Square,
  clues: Clues,
  known: Knowledge,
) -> Bool {
  is_chain(known.braces + known.open, chain, mark.row_line(), mark.column_line())
    and does_no_harm(known.braces + chain, clues)
}
