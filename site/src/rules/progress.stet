// What the browser keeps between visits. Bridges go by their names, such as "gully-12".
import json { Json }
import ./clues { Clues }
import ./crossings { Crossing, Level, first_crossing }
import ./sketch { Sketch }

pub data Progress { sketches: Map<Text, Sketch> = Map(), solved: List<Text> = [] }
Progress is Json

// Saved text can be edited by hand, so this leaves out whatever doesn't fit the bridge.
pub fn Progress.sketch_of(self, crossing: Crossing, clues: Clues) -> Sketch {
  claim every brace in result.braces { clues.has_room_at(brace) }

  var sketch = Sketch {}
  saved = @sketches.get(crossing.name()) else return sketch
  for square in saved.crosses + saved.braces {
    if clues.has_room_at(square) { sketch.put(square, saved.piece_at(square)) }
  }

  sketch
}

// A bridge that has once been solved stays so, even if it's cleared to be played again.
pub fn Progress.record(edit self, crossing: Crossing, sketch: Sketch, is_solved: Bool) {
  name = crossing.name()
  @sketches[name] = sketch
  if is_solved and not @solved.has(name) { @solved.push(name) }
}

pub fn Progress.has_solved(self, crossing: Crossing) -> Bool { @solved.has(crossing.name()) }

pub fn Progress.solved_in(self, level: Level) -> Int {
  @solved.count(name => Crossing.parse(name)?.level == level)
}

// The bridge that was last opened in each level, with the latest at the end.
pub data Bookmarks { names: List<Text> = [] }
Bookmarks is Json

pub fn Bookmarks.visit(edit self, crossing: Crossing) {
  @names.retain(name => Crossing.parse(name)?.level != crossing.level)
  @names.push(crossing.name())
}

pub fn Bookmarks.latest(self) -> Crossing {
  @names.filter_map(name => Crossing.parse(name)).last() else first_crossing
}

pub fn Bookmarks.place_in(self, level: Level) -> Crossing {
  visited = @names.filter_map(name => Crossing.parse(name))
  visited.first_where(crossing => crossing.level == level) else Crossing { level, number: 1 }
}
