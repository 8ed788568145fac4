import random
import ../rules/crossings { Crossing, Level }
import ../rules/helpers { count_by_hand, is_stiff_by_flooding, names, wastes_no_ant }
import ../rules/hints { find_hint }
import ../rules/sketch { Sketch }
import ../rules/solver { Puzzle }

// Walks the trail from its square's row, and checks that it ends in that square's column.
fn is_unbroken(trail: Trail) -> Bool {
  var line = trail.square.row_line()
  for link in trail.chain {
    if not link.is_in(line) { return false }
    line = link.across(line)
  }

  line == trail.square.column_line()
}

fn check(hint: Hint, clues: Clues, sketch: Sketch) {
  remark = explain(hint, clues)
  if hint.reason is some(:line_full(line) | :line_short(line)) {
    expect remark.lines == [line]
    return
  }

  trail = remark.trail else panic("a hint about chains shows none")
  square = hint.squares[0]
  unbuilt = trail.chain.filter(link => not sketch.braces.has(link))
  expect is_unbroken(trail)
  match hint.reason {
    some(:would_seize(mark)) => {
      expect trail.square == mark
      expect unbuilt.filter(link => not clues.stiff.has(link)) == [square]
    }
    some(:only_way(mark)) => {
      expect trail.square == mark and unbuilt.has(square)
      expect unbuilt.all(link => clues.has_room_at(link) and not sketch.crosses.has(link))
    }
    some(:dead_end(mark)) => {
      expect trail.square == mark
      expect unbuilt.any(link => link != square and remark.lines.any(line => link.is_in(line)))
    }
    else => expect trail.square == square and unbuilt.is_empty()
  }
}

test "every hint shows the line or the chain that it relies on" {
  level = each(Level.all)
  for number in 1..=min(level.crossings, 25) {
    puzzle = Crossing { level, number }.puzzle()
    var sketch = Sketch {}
    while find_hint(puzzle, sketch) is some(hint) {
      check(hint, puzzle.clues, sketch)
      for square in hint.squares { sketch.put(square, hint.piece) }
    }
  }
}

// The bridges of a player who places a few pieces and then follows the hints. After each comes a
// copy in which they've done the opposite of its hint, and perhaps made other mistakes.
fn bridges_on_the_way(puzzle: Puzzle, seed: Int) -> List<Sketch> {
  room = puzzle.clues.lattice.squares().filter(square => puzzle.clues.has_room_at(square))
  var rng = random.new(seed), sketch = Sketch {}, bridges = List<Sketch>()
  head_start = rng.below(4)
  for square in rng.sample(room, head_start) {
    sketch.put(square, if puzzle.answer.has(square) { :brace } else { :cross })
  }

  while find_hint(puzzle, sketch) is some(hint) {
    var mistaken = copy sketch
    slips = rng.below(4)
    for square in hint.squares + rng.sample(room, slips) {
      mistaken.put(square, if puzzle.answer.has(square) { :cross } else { :brace })
    }

    bridges.extend([sketch, mistaken])
    for square in hint.squares { sketch.put(square, hint.piece) }
  }

  bridges
}

// Whether a player could build the chain. A wrong ant or a wrong cross counts as an empty square.
fn can_be_built(chain: [Square], puzzle: Puzzle, sketch: Sketch) -> Bool {
  clues = puzzle.clues
  ants = clues.lattice.squares().filter(
    square => chain.has(square) or (sketch.braces.has(square) and puzzle.answer.has(square))
  )
  chain.all(link => ants.has(link) and not clues.stiff.has(link) and not clues.floppy.has(link))
    and chain.all(link => not sketch.crosses.has(link) or puzzle.answer.has(link))
    and clues.counts.all(count => count_by_hand(ants, count.line) <= count.braces)
    and clues.floppy.all(mark => not is_stiff_by_flooding(ants, mark))
    and wastes_no_ant(ants)
}

// Every way to go on from a line to the mark's column, with fewer than `limit` links in all.
fn chains_from(
  line: Line,
  start: [Square],
  mark: Square,
  clues: Clues,
  limit: Int,
) -> List<List<Square>> {
  if start.size >= limit { return [] }
  if line == mark.column_line() { return [start] }
  clues.lattice.squares()
    .filter(link => link.is_in(line) and not start.any(earlier => earlier.is_in(link.across(line))))
    .flat_map(link => chains_from(link.across(line), start + [link], mark, clues, limit))
}

test "a chain that's called possible can be built, and no shorter one can" {
  set_time_limit(2m)
  level = each(Level.all)
  for number in 1..=min(level.crossings, 100) {
    puzzle = Crossing { level, number }.puzzle()
    for sketch in bridges_on_the_way(puzzle, number) {
      hint = find_hint(puzzle, sketch) else panic("there's no hint")
      some(:only_way(mark) | :dead_end(mark)) = hint.reason else continue
      trail = explain(hint, puzzle.clues).trail else panic("a hint about chains shows none")
      expect trail.square == mark and is_unbroken(trail)
      expect can_be_built(trail.chain, puzzle, sketch)
      shorter = chains_from(mark.row_line(), [], mark, puzzle.clues, trail.chain.size)
      expect shorter.filter(chain => can_be_built(chain, puzzle, sketch)).map(chain => names(chain))
        == []
    }
  }
}
