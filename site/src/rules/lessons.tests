import ./clues { Clues }
import ./helpers { sets_that_meet, wastes_no_ant }

test "Lesson 4 has one answer, but would have more if ants could be redundant" {
  clues = Clues.from_picture(lessons[3].picture)
  expect clues.lattice.rows <= 4 and clues.lattice.columns <= 4
  sets = sets_that_meet(clues)
  expect sets.count(braces => wastes_no_ant(braces)) == 1 and sets.size > 1
}
