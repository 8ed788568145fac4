// Plays generated games in two tabs, beside a plain model of what each of them should show.
import random { Rng }
import test_tabs { BrowserTab }
import ./playing { draws_just, has_tick, open_bridge, square }

with test_tabs

table Lesson | link: Str  | answer: Str   | marks: Str {
  second     | "lesson-2" | "A1 B1 A2 C2" | "B2"
  third      | "lesson-3" | "A1 C1 B2 A3" | "B1 C2"
}

// Both lessons have these squares.
const shared_squares: List<Text> = ["A1", "B1", "C1", "A2", "B2", "C2"]

type Spot = Int where 0 <= it < 6
type Seat = Int where 0 <= it < 2
type Turn = press(Spot) | cross_off(Spot) | finish | clear | undo | other_lesson | reload

fn any_turn(edit rng: Rng) -> Turn {
  match rng.below(16) {
    0..=4 => :press(rng.below(6))
    5..=7 => :cross_off(rng.below(6))
    8..=10 => :undo
    11 | 12 => :other_lesson
    13 => :finish
    14 => :clear
    else => :reload
  }
}

data Board { ants: List<Text> = [], crosses: List<Text> = [] }
data Player { lesson: Lesson = :second, undos: List<Board> = [] }

data Model {
  boards: List<Board> = [Board {}, Board {}],
  ticks: List<Bool> = [false, false],
  players: List<Player> = [Player {}, Player {}],
}

fn in_reading_order(names: [Text]) -> Text { names.sorted_by(name => (name[1], name[0])).join(" ") }

fn Model.board(self, seat: Seat) -> Board { @boards[Int(@players[seat].lesson)] }

fn Model.is_finished(self, seat: Seat) -> Bool {
  in_reading_order(@board(seat).ants) == @players[seat].lesson.answer
}

fn Model.save(edit self, seat: Seat, board: Board) {
  lesson = Int(@players[seat].lesson)
  @boards[lesson] = board
  if @is_finished(seat) { @ticks[lesson] = true }

  // A tab loses its moves only when undoing them could take away the other's.
  if @players[0].lesson == @players[1].lesson { @players[1 - seat].undos.clear() }
}

fn Model.make_move(edit self, seat: Seat, board: Board) {
  before = @board(seat)
  @players[seat].undos.push(before)
  @save(seat, board)
}

fn press(edit model: Model, tab: BrowserTab, seat: Seat, name: Text, is_ant: Bool) {
  if is_ant { tab.click(square(name)) } else { tab.right_click(square(name)) }
  if model.is_finished(seat) or model.players[seat].lesson.marks.contains(name) { return }

  before = model.board(seat)
  var board = Board {
    ants: before.ants.filter(other => other != name),
    crosses: before.crosses.filter(other => other != name),
  }

  if is_ant and not before.ants.has(name) { board.ants.push(name) }
  if not is_ant and not before.crosses.has(name) { board.crosses.push(name) }
  model.make_move(seat, board)
}

fn take_turn(edit model: Model, tab: BrowserTab, seat: Seat, turn: Turn) {
  lesson = model.players[seat].lesson
  match turn {
    :press(spot) => press(edit model, tab, seat, shared_squares[spot], true)
    :cross_off(spot) => press(edit model, tab, seat, shared_squares[spot], false)
    :finish => for name in shared_squares + ["A3"] {
      if model.board(seat).ants.has(name) != lesson.answer.contains(name) {
        press(edit model, tab, seat, name, true)
      }
    }
    :clear => if model.board(seat) != Board {} {
      tab.click("Clear")
      model.make_move(seat, Board {})
    }
    :undo => if model.players[seat].undos.pop() is some(earlier) {
      tab.click("Undo")
      model.save(seat, earlier)
    }
    :other_lesson => {
      tab.click(if lesson == :second { "Following bridge" } else { "Previous bridge" })
      model.players[seat] = Player { lesson: if lesson == :second { :third } else { :second } }
    }
    :reload => {
      tab.reload()
      model.players[seat].undos.clear()
    }
  }
}

// Opening a tab is slow, so this plays a few long games and not many short ones.
test "whatever two tabs do, each shows the pieces and the tick that a plain model does" {
  set_time_limit(2m)
  tabs = [open_bridge(Lesson.second.link), open_bridge(Lesson.second.link)]
  var rng = random.new(each(0..8)), model = Model {}, mover = 0
  for _ in 0..60 {
    if rng.below(4) == 0 { mover = 1 - mover }
    take_turn(edit model, tabs[mover], mover, any_turn(edit rng))
    for seat, tab in tabs {
      (player, board) = (model.players[seat], model.board(seat))
      expect tab.address() == "/?bridge={player.lesson.link}"
      expect draws_just(tab, ".brace", board.ants)
      expect draws_just(tab, ".cross:not(.faint)", board.crosses)
      expect tab.is_visible("The bridge holds!") == model.is_finished(seat)
      expect has_tick(tab) == model.ticks[Int(player.lesson)]
      expect tab.is_disabled("Undo") == player.undos.is_empty()
    }
  }
}
