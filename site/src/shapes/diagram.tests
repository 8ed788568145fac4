import ../rules/helpers { squares }

test "lines never overlap, and each is in its own group's band and no other" (
  lattice: Lattice,
  drawn: List<Square>,
) {
  braces = drawn.filter(brace => lattice.has(brace))
  diagram = lay_out(lattice, braces)
  labels = Groups(braces).labels
  for line in lattice.lines() {
    x = diagram.places[line]
    expect 0.0 < x < diagram.width
    for other in lattice.lines().filter(other => other != line and is_row(other) == is_row(line)) {
      expect (diagram.places[other] - x).abs() > slot_width - 0.01
    }

    around =
      diagram.bands.filter(band => band.left < x < band.left + band.width).map(band => band.group)
    if braces.any(brace => brace.is_in(line)) {
      expect around == [labels[line]]
    } else {
      expect around.is_empty()
    }
  }
}

test "one long chain is drawn as a zigzag, with no crossings" {
  braces = squares("B1 A3 C2 C1 B3")
  places = lay_out(Lattice { rows: 3, columns: 3 }, braces).places
  for a in braces {
    for b in braces {
      top = places[a.row_line()] - places[b.row_line()]
      expect top * (places[a.column_line()] - places[b.column_line()]) >= 0.0
    }
  }
}
