// A bridge that's being made in the Workshop. It has the answer's ants, and says where the clues go
// but not what they are. So no clue can fall out of step with the ants.
import json { Json }
import ./clues { Clue, Clues, Count, is_redundant, solves }
import ./groups { Groups }
import ./lattice { Lattice, Line, Square, count_in, different_in, max_side }
import ./links { is_stiff }

pub const min_side = 2

pub type Length = Int where min_side <= it <= max_side

// The ants are in the order that they were placed in, since the verdict blames the latest.
pub type Draft {
  pub readonly rows: Length = 4,
  pub readonly columns: Length = 5,
  pub readonly ants: List<Square> = [],
  pub readonly marks: List<Square> = [],
  pub readonly hidden: List<Line> = [],
}
  // allow(slow-guard): a bridge has at most 64 squares, so this soon passes or fails.
  claim every later in 0..@ants.size {
    every earlier in 0..later { @ants[earlier] != @ants[later] }
  }
  claim every ant in @ants { Lattice { rows: @rows, columns: @columns }.has(ant) }
  // allow(slow-guard): the claims above leave at most 64 ants.
  claim every mark in @marks {
    Lattice { rows: @rows, columns: @columns }.has(mark) and not @ants.has(mark)
  }
  claim every line in @hidden { Lattice { rows: @rows, columns: @columns }.has_line(line) }

pub Draft is Json

pub fn Draft.new() -> Draft {
  claim result.rows == 4 and result.columns == 5 and result.is_blank()

  Draft {}
}

pub fn Draft.lattice(self) -> Lattice { Lattice { rows: @rows, columns: @columns } }

pub fn Draft.is_blank(self) -> Bool {
  @ants.is_empty() and @marks.is_empty() and @hidden.is_empty()
}

pub fn Draft.gives(self, clue: Clue) -> Bool {
  match clue {
    :count(line) => @lattice().has_line(line) and not @hidden.has(line)
    :mark(square) => @marks.has(square)
  }
}

pub fn Draft.has_room_for(self, clue: Clue) -> Bool {
  match clue {
    :count(line) => @lattice().has_line(line)
    :mark(square) => @lattice().has(square) and not @ants.has(square)
  }
}

pub fn Draft.clues(self) -> Clues {
  claim result.lattice == @lattice()
  claim every count: Count {
    result.counts.has(count)
      == (@gives(:count(count.line)) and count.braces == different_in(@ants, count.line))
  }

  claim every square: Square {
    result.stiff.has(square) == (@marks.has(square) and is_stiff(@ants, square))
      and result.floppy.has(square) == (@marks.has(square) and not is_stiff(@ants, square))
  }

  // The marks are in reading order, as they are when they're read from a link.
  claim result.stiff == @lattice().squares().filter(square => result.stiff.has(square))
  claim result.floppy == @lattice().squares().filter(square => result.floppy.has(square))

  // The maker's ants are an answer, unless one of them is redundant.
  claim solves(@ants, result) == every ant in @ants { not is_redundant(@ants, ant) }

  (lattice, groups) = (@lattice(), Groups(@ants))
  shown = lattice.lines().filter(line => not @hidden.has(line))
  Clues {
    lattice,
    counts: shown.map(line => Count { line, braces: count_in(@ants, line) }),
    stiff: lattice.squares().filter(square => @marks.has(square) and groups.holds(square)),
    floppy: lattice.squares().filter(square => @marks.has(square) and not groups.holds(square)),
  }
}

// Places an ant, in place of any mark, or takes it off if it's there already.
pub fn Draft.toggle_ant(edit self, square: Square) {
  claim @lattice() == (old self).lattice() and @hidden == old @hidden
  claim every other: Square {
    is_toggled = other == square and @lattice().has(square)
    @ants.has(other) == ((old @ants).has(other) != is_toggled)
      and @marks.has(other) == ((old @marks).has(other) and other != square)
  }

  if @ants.has(square) {
    @ants.retain(ant => ant != square)
  } else if @lattice().has(square) {
    @marks.retain(mark => mark != square)
    @ants.push(square)
  }
}

// Takes the clue away if it's given, and otherwise gives it if there's room.
pub fn Draft.toggle_clue(edit self, clue: Clue) {
  claim @lattice() == (old self).lattice() and @ants == old @ants
  claim every other: Clue {
    @gives(other) == ((old self).gives(other) != (other == clue and @has_room_for(clue)))
  }

  if not @has_room_for(clue) { return }
  match clue {
    :count(line) if @hidden.has(line) => @hidden.retain(other => other != line)
    :count(line) => @hidden.push(line)
    :mark(square) if @marks.has(square) => @marks.retain(mark => mark != square)
    :mark(square) => @marks.push(square)
  }
}

pub fn Draft.resize(edit self, rows: Length, columns: Length) {
  claim @rows == rows and @columns == columns
  claim every square: Square {
    fits = square.row < rows and square.column < columns
    @ants.has(square) == (fits and (old @ants).has(square))
      and @marks.has(square) == (fits and (old @marks).has(square))
  }

  // A line that stays keeps its count shown or hidden, and a new one shows it.
  claim every line in @lattice().lines() {
    @gives(:count(line))
      == ((old self).gives(:count(line)) or not (old self).lattice().has_line(line))
  }

  lattice = Lattice { rows, columns }
  self = Draft {
    rows,
    columns,
    ants: @ants.filter(ant => lattice.has(ant)),
    marks: @marks.filter(mark => lattice.has(mark)),
    hidden: @hidden.filter(line => lattice.has_line(line)),
  }
}

pub fn Draft.clear(edit self) {
  claim @lattice() == (old self).lattice() and @ants.is_empty() and @marks.is_empty()
  claim every line in @lattice().lines() { @gives(:count(line)) }

  self = Draft { rows: @rows, columns: @columns }
}
