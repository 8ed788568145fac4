// Small bridges that are set by hand, each to teach one idea. `Clues.from_picture` reads them.

pub data Lesson { title: Text, advice: Text, picture: Text }

pub const lessons: List<Lesson> = [
  Lesson {
    title: "Count the braces",
    advice: "Each number says how many squares of its row or column hold a bracing ant. Press a square to place one, and shake the bridge whenever you like to see what it does.",
    picture: """
        1 3 0 1
      1 . . . .
      3 . . . .
      1 . . . .
      """,
  },
  Lesson {
    title: "Stiff from afar",
    advice: "A brace locks its row to its column. The square with the acorn has no room for an ant, but it has to stay stiff, so link its row to its column by a chain of braces elsewhere.",
    picture: """
        . . 1
      . . . .
      2 . # .
      """,
  },
  Lesson {
    title: "Leave it floppy",
    advice: "A square with a dewdrop has to fold, so no chain of braces may link its row to its column.",
    picture: """
        2 1 1
      2 . ~ .
      1 . . ~
      1 . . .
      """,
  },
  Lesson {
    title: "No idle ants",
    advice: "The colony never wastes a worker. Once a chain holds a square stiff, that square is tinted, and a brace there would be redundant.",
    picture: """
        3 . . 1
      3 . . . #
      2 . . . .
      1 . . . .
      """,
  },
  Lesson {
    title: "An acorn is a promise",
    advice: "An acorn's row and column are sure to end up locked together. So you can count it as a link in a chain, even before you know which braces will hold it.",
    picture: """
        1 1 2 1
      2 . . . .
      1 . # . .
      2 . . ~ .
      """,
  },
  Lesson {
    title: "Dead ends",
    advice: "A chain needs one brace to enter a row or column and another to leave it. So it can end in a line whose count is 1, but it can never pass through.",
    picture: """
        2 1 1
      1 . # .
      2 . . .
      1 . . .
      """,
  },
]
