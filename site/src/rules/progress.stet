// What the browser keeps between visits. Bridges go by their names, such as "gully-12".
import json { Json }
import ./clues { Clues, solves }
import ./crossings { Crossing, Level, Numbered, first_crossing, names_read_back }
import ./lattice { Square }
import ./sketch { Sketch, is_tidy }

pub type Progress { sketches: Map<Text, Sketch> = Map(), solved: List<Text> = [] }
  // Nothing that's done to it takes a tick away.
  claim every method {
    every name in old @solved { @solved.has(name) }
  }

pub Progress is Json

pub fn Progress.new() -> Progress {
  claim every crossing: Crossing {
    not result.has_solved(crossing) and saved_for(result, crossing) == Sketch {}
  }

  claim every level: Level { result.solved_in(level) == 0 }

  Progress {}
}

spec fn saved_for(progress: Progress, crossing: Crossing) -> Sketch {
  progress.sketches.get(crossing.name()) else Sketch {}
}

spec fn fits(sketch: Sketch, clues: Clues) -> Bool {
  is_tidy(sketch)
    and (every brace in sketch.braces { clues.has_room_at(brace) })
    and (every cross in sketch.crosses { clues.has_room_at(cross) })
}

// Saved text can be edited by hand, so this leaves out whatever doesn't fit the bridge.
pub fn Progress.sketch_of(self, crossing: Crossing, clues: Clues) -> Sketch {
  claim fits(result, clues)
  claim every square: Square {
    if clues.has_room_at(square) {
      result.piece_at(square) == saved_for(self, crossing).piece_at(square)
    }
  }

  // The order is kept too, since a warning blames the ant that was placed last.
  claim if fits(saved_for(self, crossing), clues) { result == saved_for(self, crossing) }

  var sketch = Sketch {}
  saved = @sketches.get(crossing.name()) else return sketch
  squares = saved.crosses + saved.braces
  for at, square in squares {
    invariant fits(sketch, clues)
    invariant every done in squares[..at] {
      if clues.has_room_at(done) { sketch.piece_at(done) == saved.piece_at(done) }
    }

    invariant every other: Square { squares[..at].has(other) or sketch.piece_at(other) is none }
    invariant if fits(saved, clues) {
      sketch.crosses == saved.crosses[..min(at, saved.crosses.size)]
        and sketch.braces == saved.braces[..max(at - saved.crosses.size, 0)]
    }

    if clues.has_room_at(square) { sketch.put(square, saved.piece_at(square)) }
  }

  sketch
}

// Saves a move that took a tab's pieces from `before` to `after`, and returns whether the bridge is
// now finished. One that has once been solved stays so, even if it's cleared to be played again.
pub fn Progress.record(
  edit self,
  crossing: Crossing,
  clues: Clues,
  before: Sketch,
  after: Sketch,
) -> Bool {
  spec was_saved = saved_for(old self, crossing)

  // A move changes just its own squares, whatever another tab has saved in the meantime.
  claim every square: Square {
    is_moved = before.piece_at(square) != after.piece_at(square)
    if clues.has_room_at(square) {
      saved_for(self, crossing).piece_at(square)
        == if is_moved { after.piece_at(square) } else { was_saved.piece_at(square) }
    }
  }

  claim if was_saved == before and fits(before, clues) { saved_for(self, crossing) == after }
  claim result == solves(saved_for(self, crossing).braces, clues)
  claim @has_solved(crossing) == (result or (old self).has_solved(crossing))
  claim every other: Crossing {
    if other != crossing {
      saved_for(self, other) == saved_for(old self, other)
        and @has_solved(other) == (old self).has_solved(other)
    }
  }

  // A bridge counts once, however often it's solved.
  claim every level: Level {
    is_new = result and not (old self).has_solved(crossing) and crossing.level() == level
    @solved_in(level) == (old self).solved_in(level) + if is_new { 1 } else { 0 }
  } by {
    names_read_back(crossing, crossing)
  }

  var sketch = @sketch_of(crossing, clues)
  sketch.repeat_move(before, after)
  (name, is_solved) = (crossing.name(), clues.faults(sketch.braces).is_empty())
  @sketches[name] = sketch
  if is_solved and not @solved.has(name) { @solved.push(name) }
  is_solved
}

pub fn Progress.has_solved(self, crossing: Crossing) -> Bool { @solved.has(crossing.name()) }

pub fn Progress.solved_in(self, level: Level) -> Int {
  @solved.count(name => Numbered.parse(name)?.level == level)
}

// The bridge that was last opened or played on in each level, and the last homemade one, with the
// latest at the end.
pub data Bookmarks { names: List<Text> = [] }
Bookmarks is Json

pub fn Bookmarks.visit(edit self, crossing: Crossing) {
  claim @latest() == crossing by { names_read_back(crossing, crossing) }
  claim if crossing.level() is some(level) { @place_in(level) == crossing } by {
    names_read_back(crossing, crossing)
  }

  claim every name in old @names {
    @names.has(name) or Numbered.parse(name)?.level == crossing.level()
  }

  @names.retain(name => Numbered.parse(name)?.level != crossing.level())
  @names.push(crossing.name())
}

pub fn Bookmarks.latest(self) -> Crossing {
  for name in reverse @names {
    if Crossing.parse(name) is some(crossing) { return crossing }
  }

  first_crossing
}

pub fn Bookmarks.place_in(self, level: Level) -> Crossing {
  visited = @names.filter_map(name => Numbered.parse(name))
  :numbered(visited.first_where(bridge => bridge.level == level) else Numbered { level, number: 1 })
}
