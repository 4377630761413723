// What's kept between visits: the marks on each puzzle, and which have been solved.
import json { Json }
import ./board { Board, Mark }
import ./rink { Rink }

pub type PuzzleNumber = Int where 1 <= it <= 9999

// `marks` has a symbol for each spot, row by row. It's empty if the ice is blank.
data Entry { rink: Rink, number: PuzzleNumber, marks: Text = "", was_solved: Bool = false }

// The puzzle that was opened last is at the end.
pub type Logbook { entries: List<Entry> = [] }

Entry is Json
pub Logbook is Json

table symbol_for(mark: Mark) -> Str {
  :blank        => "."
  :skater       => "S"
  :cross        => "X"
  :maybe_skater => "s"
  :maybe_cross  => "x"
}

pub fn Logbook.new() -> Logbook { Logbook {} }

pub fn Logbook.latest_rink(self) -> Rink { @entries.last()?.rink else :pond }

pub fn Logbook.latest_number(self, rink: Rink) -> PuzzleNumber {
  @entries.last_where(entry => entry.rink == rink)?.number else 1
}

pub fn Logbook.solved_count(self, rink: Rink) -> Int {
  @entries.count(entry => entry.rink == rink and entry.was_solved)
}

// The marks are made again one by one, so not even a save that was edited by hand can break a rule.
pub fn Logbook.board_for(self, rink: Rink, number: PuzzleNumber) -> Board {
  symbols = @entry_for(rink, number).marks
  var board = Board(rink)
  for index, spot in rink.spots() {
    mark = Mark.all.first_where(it => symbols.bytes.get(index) == symbol_for(it)[0]) else continue
    board.mark(spot, mark) catch _ { continue }
  }

  board
}

pub fn Logbook.note_opened(edit self, rink: Rink, number: PuzzleNumber) {
  @put(@entry_for(rink, number))
}

pub fn Logbook.note_marks(edit self, number: PuzzleNumber, board: Board, is_solved: Bool) {
  var entry = @entry_for(board.rink, number)
  symbols = board.rink.spots().map(spot => symbol_for(board.marks.at(spot)))
  entry.marks = if board.is_blank() { "" } else { symbols.join("") }
  if is_solved { entry.was_solved = true }
  @put(entry)
}

fn Logbook.entry_for(self, rink: Rink, number: PuzzleNumber) -> Entry {
  @entries.first_where(it => it.rink == rink and it.number == number) else Entry { rink, number }
}

// This also drops the rink's untouched puzzles, so that leafing through them doesn't fill the book.
fn Logbook.put(edit self, take entry: Entry) {
  @entries.retain(it => {
    is_worth_keeping = it.was_solved or not it.marks.is_empty()
    it.rink != entry.rink or (it.number != entry.number and is_worth_keeping)
  })

  @entries.push(entry)
}
