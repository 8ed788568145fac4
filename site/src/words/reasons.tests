import random
import ../rules/crossings { Level, Numbered }
import ../rules/helpers { count_by_hand, is_stiff_by_flooding, names, random_draft, wastes_no_ant }
import ../rules/hints { find_hint }
import ../rules/homemade { Homemade }
import ../rules/readiness { finish_clues }
import ../rules/sketch { Piece, Sketch }
import ../rules/solver { Puzzle }
import ../rules/clues { Clues }
import ./feedback { warning }

// Walks the trail from its square's row, and checks that it ends in that square's column.
fn is_unbroken(trail: Trail) -> Bool {
  var line = trail.square.row_line()
  for link in trail.chain {
    if not link.is_in(line) { return false }
    line = link.across(line)
  }

  line == trail.square.column_line()
}

// The hint lights the line or draws the chain that it relies on, and its words name that example.
// The sketch has only right pieces.
fn check_what_it_draws(hint: Hint, square: Square, clues: Clues, sketch: Sketch) {
  remark = explain(hint, square)
  expect remark.first_sentence() == explain(hint, hint.squares[0]).first_sentence()
  if hint.reason is some(:line_full(line) | :line_short(line)) {
    expect remark.lines == [line]
    return
  }

  trail = remark.trail else panic("a hint about chains shows none")
  unbuilt = trail.chain.filter(link => not sketch.braces.has(link))
  expect is_unbroken(trail)
  match hint.reason {
    some(:would_seize(mark)) => {
      expect trail.square == mark
      expect unbuilt.filter(link => not clues.stiff.has(link)) == [square]
      expect remark.text.contains(" at {square.name()} would complete this chain")
      acorns = unbuilt.filter(link => link != square)
      expect remark.text.contains(" at {named(acorns)} count") == not acorns.is_empty()
    }
    some(:only_way(mark)) => {
      expect trail.square == mark and hint.squares.all(hinted => unbuilt.has(hinted))
      expect unbuilt.all(link => clues.has_room_at(link) and not sketch.crosses.has(link))
    }
    some(:dead_end(mark)) => {
      expect trail.square == mark
      expect unbuilt.any(link => link != square and remark.lines.any(line => link.is_in(line)))
      filled = [square.row_line(), square.column_line()].filter(
        line => clues.count_for(line) == count_by_hand(sketch.braces, line) + 1
      )
      expect remark.lines == filled
      expect remark.text.contains(" at {square.name()} would fill {listed(filled.map(line_name))}.")
    }
    else => expect trail.square == square and unbuilt.is_empty()
  }
}

test "every hint shows the line or the chain that it relies on, for each of its squares" {
  level = each(Level.all)
  for number in 1..=min(level.crossings, 25) {
    puzzle = Numbered { level, number }.puzzle()
    var sketch = Sketch {}
    while find_hint(puzzle, sketch) is some(hint) {
      for square in hint.squares { check_what_it_draws(hint, square, puzzle.clues, sketch) }
      for square in hint.squares { sketch.put(square, hint.piece) }
    }
  }
}

// The bridges of a player who places a few pieces and then follows the hints. After each comes a
// copy in which they've done the opposite of its hint, and perhaps made other mistakes.
fn bridges_on_the_way(puzzle: Puzzle, seed: Int) -> List<Sketch> {
  room = puzzle.clues.lattice.squares().filter(square => puzzle.clues.has_room_at(square))
  var rng = random.new(seed), sketch = Sketch {}, bridges = List<Sketch>()
  head_start = rng.below(4)
  for square in rng.sample(room, head_start) {
    sketch.put(square, if puzzle.answer.has(square) { :brace } else { :cross })
  }

  while find_hint(puzzle, sketch) is some(hint) {
    var mistaken = copy sketch
    slips = rng.below(4)
    for square in hint.squares + rng.sample(room, slips) {
      mistaken.put(square, if puzzle.answer.has(square) { :cross } else { :brace })
    }

    bridges.extend([sketch, mistaken])
    for square in hint.squares { sketch.put(square, hint.piece) }
  }

  bridges
}

// Whether a player could build the chain. A wrong ant or a wrong cross counts as an empty square.
fn can_be_built(chain: [Square], puzzle: Puzzle, sketch: Sketch) -> Bool {
  clues = puzzle.clues
  ants = clues.lattice.squares().filter(
    square => chain.has(square) or (sketch.braces.has(square) and puzzle.answer.has(square))
  )
  chain.all(link => ants.has(link) and not clues.stiff.has(link) and not clues.floppy.has(link))
    and chain.all(link => not sketch.crosses.has(link) or puzzle.answer.has(link))
    and clues.counts.all(count => count_by_hand(ants, count.line) <= count.braces)
    and clues.floppy.all(mark => not is_stiff_by_flooding(ants, mark))
    and wastes_no_ant(ants)
}

// Every way to go on from a line to the mark's column, with fewer than `limit` links in all.
fn chains_from(
  line: Line,
  start: [Square],
  mark: Square,
  clues: Clues,
  limit: Int,
) -> List<List<Square>> {
  if start.size >= limit { return [] }
  if line == mark.column_line() { return [start] }
  clues.lattice.squares()
    .filter(link => link.is_in(line) and not start.any(earlier => earlier.is_in(link.across(line))))
    .flat_map(link => chains_from(link.across(line), start + [link], mark, clues, limit))
}

test "a chain that's called possible can be built, and no shorter one can" {
  set_time_limit(2m)
  level = each(Level.all)
  for number in 1..=min(level.crossings, 100) {
    puzzle = Numbered { level, number }.puzzle()
    for sketch in bridges_on_the_way(puzzle, number) {
      hint = find_hint(puzzle, sketch) else panic("there's no hint")
      some(:only_way(mark) | :dead_end(mark)) = hint.reason else continue
      trail = explain(hint, hint.squares[0]).trail else panic("a hint about chains shows none")
      expect trail.square == mark and is_unbroken(trail)
      expect can_be_built(trail.chain, puzzle, sketch)
      shorter = chains_from(mark.row_line(), [], mark, puzzle.clues, trail.chain.size)
      expect shorter.filter(chain => can_be_built(chain, puzzle, sketch)).map(chain => names(chain))
        == []
    }
  }
}

// Every bridge that differs from this one on no squares but these.
fn variations(sketch: Sketch, squares: [Square]) -> List<Sketch> {
  [square, ..] = squares else return [sketch]
  pieces: List<Piece?> = [none, some(:brace), some(:cross)]
  pieces.flat_map(piece => {
    var varied = copy sketch
    varied.put(square, piece)
    variations(varied, squares[1..])
  })
}

fn right_pieces(puzzle: Puzzle, sketch: Sketch) -> Sketch {
  Sketch {
    braces: sketch.braces.filter(brace => puzzle.answer.has(brace)),
    crosses: sketch.crosses.filter(cross => not puzzle.answer.has(cross)),
  }
}

// Whether the square is empty, and neither of its lines has all its ants.
fn has_room(square: Square, clues: Clues, sketch: Sketch) -> Bool {
  clues.has_room_at(square)
    and sketch.piece_at(square) is none
    and not clues.counts.any(
      count => square.is_in(count.line) and count_by_hand(sketch.braces, count.line) == count.braces
    )
}

// The hint's advice and its words are true of the bridge that's in front of the player, which may
// have mistakes. For a hint about chains, that includes what it draws.
fn check_what_it_says(hint: Hint, square: Square, puzzle: Puzzle, sketch: Sketch) {
  (remark, right) = (explain(hint, square), right_pieces(puzzle, sketch))
  (clues, text) = (puzzle.clues, remark.text)
  expect text.contains(named(hint.squares))
  for asked in hint.squares {
    expect sketch.piece_at(asked) != hint.piece
    expect puzzle.answer.has(asked) == (hint.piece == :brace)
  }

  match hint.reason {
    none => {
      piece = if sketch.braces.has(square) {
        "ant"
      } else if sketch.crosses.has(square) {
        "cross"
      } else {
        "empty square"
      }

      expect text.starts_with("The {piece} at {square.name()} is a mistake.")
    }
    some(:line_short(line)) => {
      count = clues.count_for(line) else panic("the line has no count")
      expect text.contains(" needs {count - count_by_hand(sketch.braces, line)} more ant")
      room =
        clues.lattice.squares().filter(other => other.is_in(line) and has_room(other, clues, right))
      expect named(room) == named(hint.squares)
    }
    some(:line_full(line)) =>
      expect clues.count_for(line) == count_by_hand(sketch.without(hint.squares).braces, line)
    some(:only_way(_) | :dead_end(_)) => {
      check_what_it_draws(hint, square, clues, right)
      expect can_be_built(remark.trail?.chain else panic("there's no chain"), puzzle, sketch)
    }
    some(_) => check_what_it_draws(hint, square, clues, right)
  }
}

fn has_warning(clues: Clues, sketch: Sketch) -> Bool {
  warning(clues, sketch.braces, clues.faults(sketch.braces)) is not none
}

test "whatever is done on a hint's squares, what it says is true, and hides no new ant's warning" {
  set_time_limit(2m)
  level = each(Level.all)
  for number in 1..=min(level.crossings, 25) {
    puzzle = Numbered { level, number }.puzzle()
    for before in bridges_on_the_way(puzzle, number) {
      given = find_hint(puzzle, before) else panic("there's no hint")
      expect given.remainder(before, before, has_warning(puzzle.clues, before)) == given
      for now in variations(before, given.squares) {
        is_warned = has_warning(puzzle.clues, now)
        has_new_ant = now.braces.any(brace => not before.braces.has(brace))
        standing = given.remainder(before, now, is_warned)
        if given.piece == :cross and has_new_ant and is_warned {
          expect standing is none
          continue
        }

        match standing {
          some(hint) => for square in hint.squares { check_what_it_says(hint, square, puzzle, now) }

          // A hint that gives a reason otherwise stays until it has been carried out.
          none => expect given.reason is none
            or given.squares.all(square => now.piece_at(square) == given.piece)
        }
      }
    }
  }
}

test "a homemade bridge's hints are true, at any size" {
  (rows, columns) = each((2, 2), (2, 8), (7, 3), (8, 8))
  seed = each(0..10)
  homemade = Homemade.from_draft(finish_clues(random_draft(rows, columns, seed)))
  puzzle = homemade?.puzzle() else panic("the draft isn't ready")
  for sketch in bridges_on_the_way(puzzle, seed) {
    hint = find_hint(puzzle, sketch) else panic("there's no hint")

    // A hint reasons as if the wrong pieces weren't there.
    seen = if hint.reason is none { sketch } else { right_pieces(puzzle, sketch) }
    for square in hint.squares { check_what_it_says(hint, square, puzzle, seen) }
  }
}
