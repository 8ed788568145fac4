// Tells the player how their bridge stands: a warning, a shake's report, or praise.
import ../rules/chains { longest_chain }
import ../rules/clues { Clues, Faults, solves }
import ../rules/groups { Groups }
import ../rules/lattice { Square, all_but, count_in, line_name }
import ../rules/links { is_chain, is_stiff, more_braces_hold_more }
import ../rules/possible { does_no_harm, fewer_braces_do_no_harm }
import ../rules/sketch { is_spent }
import ./remark { Remark, Trail, capitalized, listed, named }

// The first fault that's worth mentioning at once, without waiting for a shake.
pub fn warning(clues: Clues, braces: [Square], faults: Faults) -> Remark? {
  spec is_current = faults == clues.faults(braces)

  // A dewdrop that's held, a redundant ant or an overfull line always gets a warning.
  claim if is_current and faults.misplaced.is_empty() and not does_no_harm(braces, clues) {
    result is not none
  }

  // A player whose ants are all right is never told that something's wrong.
  claim every answer: List<Square> {
    if is_current and solves(answer, clues) and (every brace in braces { answer.has(brace) }) {
      result is none
    }
  } by {
    fewer_braces_do_no_harm(braces, answer, clues)
    prove every mark in clues.stiff {
      if (every brace in answer { braces.has(brace) }) { is_stiff(braces, mark) }
    } by {
      more_braces_hold_more(answer, braces, mark)
    }
  }

  // A chain that it draws is made of the player's ants, and holds a dewdrop or an ant to spare.
  claim if is_current and result?.trail is some(trail) {
    (row, column) = (trail.square.row_line(), trail.square.column_line())
    (clues.floppy.has(trail.square) and is_chain(braces, trail.chain, row, column))
      or (braces.has(trail.square)
        and is_chain(all_but(braces, trail.square), trail.chain, row, column))
  }

  claim if is_current and not (faults.seized.is_empty() and faults.redundant.is_empty()) {
    result?.trail is not none
  }

  // A line that it lights has too many ants.
  claim if is_current and result is some(remark) {
    every line in remark.lines {
      any count in clues.counts { count.line == line and count_in(braces, line) > count.braces }
    }
  }

  if faults.seized.first() is some(mark) {
    return Remark {
      text: "This chain holds the dewdrop at {mark.name()} stiff, but it has to fold.",
      trail: Trail.through(braces, mark),
    }
  }

  if faults.redundant.last() is some(brace) {
    return Remark {
      text: "The ant at {brace.name()} is redundant. This chain would hold its square stiff without it.",
      trail: Trail.through(all_but(braces, brace), brace),
    }
  }

  // Where a line has no count, meeting the others needn't mean that every ant has been placed.
  is_counted_out = clues.lattice.squares().all(
    square => not clues.has_room_at(square) or braces.has(square) or is_spent(clues, braces, square)
  )
  if faults.missed_counts.is_empty() and is_counted_out and faults.folding.first() is some(mark) {
    return Remark { text: "Every count is met, but no chain holds the acorn at {mark.name()}." }
  }

  count = try faults.missed_counts.first_where(count => count_in(braces, count.line) > count.braces)
  ants = count_in(braces, count.line).with_noun("bracing ant", "bracing ants")
  Remark {
    text: "{capitalized(line_name(count.line))} has {ants}, but its count is {count.braces}.",
    lines: [count.line],
  }
}

// What a shake shows, with a sentence for each finding.
pub fn shake_report(clues: Clues, braces: [Square], faults: Faults) -> List<Text> {
  loose = clues.lattice.squares().size - stiff_squares(clues, braces)
  var report: List<Text> = [
    match loose {
      0 => "No square folds."
      else => "{loose} of the {clues.lattice.squares().size} squares fold."
    },
  ]
  if not faults.folding.is_empty() {
    report.push("{the("acorn", faults.folding)} should stay stiff, but can fold.")
  }

  if not faults.seized.is_empty() {
    report.push("{the("dewdrop", faults.seized)} should fold, but can't.")
  }

  if not faults.redundant.is_empty() {
    report.push("There's an ant to spare among {named(faults.redundant)}.")
  }

  match faults.missed_counts.map(count => line_name(count.line)) {
    [] => {}
    [line] => report.push("The count of {line} isn't met.")
    lines if lines.size <= 3 => report.push("The counts of {listed(lines)} aren't met.")
    lines => report.push("{lines.size} counts aren't met.")
  }

  report
}

// Sums up a finished bridge.
pub fn praise(clues: Clues, braces: [Square]) -> Text {
  squares = clues.lattice.squares()
  stiff = stiff_squares(clues, braces)
  held = if stiff == squares.size {
    "all {stiff} squares stiff"
  } else {
    "{stiff} of the {squares.size} squares stiff, and the rest sway"
  }

  longest = longest_chain(braces, squares)
  "{braces.size.with_noun("ant holds", "ants hold")} {held}. The longest chain is {longest.with_noun("ant", "ants")} long."
}

fn stiff_squares(clues: Clues, braces: [Square]) -> Int {
  claim result == clues.lattice.squares().count(square => is_stiff(braces, square))

  groups = Groups(braces)
  clues.lattice.squares().count(square => groups.holds(square))
}

fn the(mark: Str, squares: [Square]) -> Text {
  "The {mark}{if squares.size > 1 { "s" } else { "" }} at {named(squares)}"
}
