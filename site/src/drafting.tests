// Makes generated drafts in two tabs, beside a plain model of what each of them should show.
import random { Rng }
import test_tabs { BrowserTab, css, role }
import ./playing { click_squares, count_of, draws_just, open_bridge, open_workshop, square }
import ./rules/helpers { is_stiff_by_flooding, wastes_no_ant }
import ./rules/lattice { Square }

with test_tabs

// The lines are named as the page names them.
data Paper {
  rows: Int = 4,
  columns: Int = 5,
  ants: List<Square> = [],
  marks: List<Square> = [],
  hidden: List<Text> = [],
}

data Maker { undos: List<Paper> = [], redos: List<Paper> = [] }

fn Paper.lines(self) -> List<Text> {
  List.filled_by(@rows, row => "row {row + 1}")
    + List.filled_by(@columns, column => "column {Char(u8('A' + column))}")
}

fn Paper.cut_to(self, rows: Int, columns: Int) -> Paper {
  lines = Paper { rows, columns }.lines()
  Paper {
    rows,
    columns,
    ants: @ants.filter(ant => ant.row < rows and ant.column < columns),
    marks: @marks.filter(mark => mark.row < rows and mark.column < columns),
    hidden: @hidden.filter(line => lines.has(line)),
  }
}

fn toggled<T: Equal + Copy + Owned>(items: [T], item: T) -> List<T> {
  if items.has(item) { items.filter(other => other != item) } else { items + [item] }
}

// Makes a move in the tab, and returns what it should lead to.
fn any_move(tab: BrowserTab, paper: Paper, edit rng: Rng) -> Paper {
  at = Square { row: rng.below(paper.rows), column: rng.below(paper.columns) }
  (line, length) = (paper.lines()[rng.below(paper.rows + paper.columns)], 2 + rng.below(3))
  match rng.below(16) {
    0..=5 => {
      tab.click(square(at.name()))
      Paper { ..paper, ants: toggled(paper.ants, at), marks: paper.marks.filter(it => it != at) }
    }
    6..=9 => {
      tab.right_click(square(at.name()))
      if paper.ants.has(at) { paper } else { Paper { ..paper, marks: toggled(paper.marks, at) } }
    }
    10..=12 => {
      tab.click(count_of(line))
      Paper { ..paper, hidden: toggled(paper.hidden, line) }
    }
    13 => {
      tab.type("Rows", "{length}")
      paper.cut_to(length, paper.columns)
    }
    14 => {
      tab.type("Columns", "{length}")
      paper.cut_to(paper.rows, length)
    }
    else => {
      if tab.is_enabled("Clear") { tab.click("Clear") }
      Paper { rows: paper.rows, columns: paper.columns }
    }
  }
}

fn check_shows(tab: BrowserTab, paper: Paper) {
  (ants, marks) = (paper.ants, paper.marks)
  counts = List.filled_by(paper.rows, row => ants.count(ant => ant.row == row))
    + List.filled_by(paper.columns, column => ants.count(ant => ant.column == column))
  expect tab.texts(css(".count"))
    == List.filled_by(counts.size, at => if paper.hidden.has(paper.lines()[at]) {
      ""
    } else {
      "{counts[at]}"
    })

  acorns = marks.filter(mark => is_stiff_by_flooding(ants, mark))
  dewdrops = marks.filter(mark => not acorns.has(mark))
  for (figure, squares) in [(".brace", ants), (".acorn", acorns), (".dewdrop", dewdrops)] {
    expect draws_just(tab, figure, squares.map(at => at.name()))
  }

  expect tab.is_visible("Place an ant to begin.") == ants.is_empty()
  expect tab.is_visible("Something's wrong") == not wastes_no_ant(ants)
}

test "whatever two tabs do to the draft, each shows what a plain model does, and no game changes" {
  set_time_limit(2m)
  tabs = [open_bridge("own-211-211-ooooaoooo"), open_workshop()]
  click_squares(tabs[0], "A1 C2")
  progress = tabs[0].stored(:local, "ant-bridge-progress")
  tabs[0].click(role(:tab, "Workshop"))

  var rng = random.new(each(0..4)), paper = Paper {}, makers = [Maker {}, Maker {}], seat = 0
  for _ in 0..60 {
    if rng.below(6) == 0 { seat = 1 - seat }
    before = copy paper
    match rng.below(16) {
      0..=2 => if makers[seat].undos.pop() is some(earlier) {
        tabs[seat].click("Undo")
        makers[seat].redos.push(before)
        paper = earlier
      }
      3 | 4 => if makers[seat].redos.pop() is some(later) {
        tabs[seat].click("Redo")
        makers[seat].undos.push(before)
        paper = later
      }
      5 => {
        tabs[seat].reload()
        makers[seat] = Maker {}
      }
      else => {
        paper = any_move(tabs[seat], before, edit rng)
        if paper != before {
          makers[seat] = Maker { undos: copy makers[seat].undos + [before] }
        }
      }
    }

    if paper != before { makers[1 - seat] = Maker {} }
    for at, tab in tabs {
      check_shows(tab, paper)
      expect tab.is_disabled("Undo") == makers[at].undos.is_empty()
      expect tab.is_disabled("Redo") == makers[at].redos.is_empty()
    }
  }

  expect tabs[0].stored(:local, "ant-bridge-progress") == progress
}

test "no run of presses in the Workshop makes the page panic" {
  set_time_limit(2m)
  tab = open_workshop()
  tab.set_frame_rate(2)
  tab.run_random_steps(150)
}
