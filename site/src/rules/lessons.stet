// Small bridges that are set by hand, each to teach one idea. `Clues.from_picture` reads them.

pub data Lesson { title: Text, advice: List<Text>, picture: Text }

pub const lessons: List<Lesson> = [
  Lesson {
    title: "Count the braces",
    advice: [
      "The leafcutters are waiting to cross, but their living bridge folds like a trellis. Shake it and see.",
      "Press a square to brace it with a diagonal ant. Each number says how many braces its row or column needs.",
    ],
    picture: """
        1 3 0 1
      1 . . . .
      3 . . . .
      1 . . . .
      """,
  },
  Lesson {
    title: "Stiff from afar",
    advice: [
      "A brace locks its row to its column, and a chain of locks can hold an empty square stiff.",
      "The acorn's square must be stiff, but has no room for an ant. Link row 2 to column B some other way.",
    ],
    picture: """
        . . 1
      . . . .
      2 . # .
      """,
  },
  Lesson {
    title: "Leave it floppy",
    advice: [
      "A dewdrop's square must stay floppy, so no chain may link its row to its column.",
      "When you know that a square is empty, note it with a cross.",
    ],
    picture: """
        2 1 1
      2 . ~ .
      1 . . ~
      1 . . .
      """,
  },
  Lesson {
    title: "No idle ants",
    advice: [
      "The colony never wastes a worker, so no brace may be redundant.",
      "A square is tinted once it's stiff. If it has no ant by then, it must not get one.",
    ],
    picture: """
        3 . 1 1
      3 . . . #
      . . . . .
      2 . . . .
      """,
  },
  Lesson {
    title: "An acorn is a promise",
    advice: [
      "An acorn's row and column are sure to end up locked together.",
      "So count it as a link, even before you know which braces will hold it. Which ant would then stiffen the dewdrop?",
    ],
    picture: """
        1 1 2 1
      2 . . . .
      1 . # . .
      2 . . ~ .
      """,
  },
  Lesson {
    title: "Dead ends",
    advice: [
      "A chain needs one brace to enter a row or a column, and another to leave it.",
      "So it can start or end in a line whose count is 1, but it can never pass through one.",
    ],
    picture: """
        2 1 1
      1 . # .
      2 . . .
      1 . . .
      """,
  },
]
