import ./lattice { Square }

// Reads a list of names, such as "A1 C2".
pub fn squares(names: Str) -> List<Square> {
  names.words().list().map(name => Square { row: Int(name[1] - '1'), column: Int(name[0] - 'A') })
}

pub fn names(squares: [Square]) -> Text { squares.map(square => square.name()).join(" ") }
