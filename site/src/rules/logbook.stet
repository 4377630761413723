// What's kept between visits: the marks on each puzzle, and which have been solved.
import json { Json }
import unicode
import ./board { Board, Mark }
import ./grid { Spot }
import ./rink { Rink }

pub type PuzzleNumber = Int where 1 <= it <= 9999

// Reads a number that the player has typed or pasted.
pub fn parse_number(typed: Str) -> PuzzleNumber? {
  spec digits = unicode.trim(typed).bytes
  spec value = value_of_digits(digits, 10)
  claim (result is not none) == (digits.all(it => '0' <= it <= '9') and 1 <= value <= 9999)
  claim if result is some(number) { number == value }

  PuzzleNumber.of(try unicode.trim(typed).bytes.parse_digits(10))
}

// `marks` has a symbol for each spot, row by row. It's empty if the ice is blank.
data Entry { rink: Rink, number: PuzzleNumber, marks: Text = "", was_solved: Bool = false }

// The puzzle that was opened last is at the end.
pub type Logbook { entries: List<Entry> = [] }

Entry is Json
pub Logbook is Json

table symbol_for(mark: Mark) -> Str {
  :blank        => "."
  :skater       => "S"
  :cross        => "X"
  :maybe_skater => "s"
  :maybe_cross  => "x"
}

pub fn Logbook.new() -> Logbook { Logbook {} }

// A save whose entries haven't been read yet, so that a damaged one can't spoil the rest.
data Listing is Json { entries: List<json.RawJson> }

// Keeps every entry that can be read. It's none if the save is damaged and has no such entry.
pub fn Logbook.from_save(text: Str) -> Logbook? {
  if read_whole(text) is some(whole) { return whole }
  entries = entry_texts(text).filter_map(it => json.try_decode<Entry>(it))
  if entries.is_empty() { none } else { Logbook { entries } }
}

pub fn is_damaged(save: Str) -> Bool { read_whole(save) is none }

// Without the first test, a save whose list had lost its name would pass for an empty one.
fn read_whole(save: Str) -> Logbook? {
  if save.contains(`"entries"`) { json.try_decode<Logbook>(save) } else { none }
}

fn entry_texts(save: Str) -> List<Text> {
  if json.try_decode<Listing>(save) is some(listing) { return listing.entries.map(it => it.json()) }

  // The list itself is broken. No entry is saved with a brace inside it, so braces still find them.
  save.split('{').list().filter_map(part => "\{{part[..try part.find('}')]}\}")
}

pub fn Logbook.latest_rink(self) -> Rink { @entries.last()?.rink else :pond }

pub fn Logbook.latest_number(self, rink: Rink) -> PuzzleNumber {
  @entries.last_where(entry => entry.rink == rink)?.number else 1
}

pub fn Logbook.solved_count(self, rink: Rink) -> Int {
  @entries.count(entry => entry.rink == rink and entry.was_solved)
}

// The marks are made again one by one, so not even a save that was edited by hand can break a rule.
pub fn Logbook.board_for(self, rink: Rink, number: PuzzleNumber) -> Board {
  claim result.rink == rink and result.hour == :dawn
  claim every saved: Board {
    if saved.rink == rink and spells(@entry_for(rink, number).marks, saved) {
      every spot: Spot { result.marks.at(spot) == saved.marks.at(spot) }
    }
  }

  symbols = @entry_for(rink, number).marks
  var board = Board(rink)
  for index, spot in rink.spots() {
    invariant every saved: Board {
      if saved.rink == rink and spells(symbols, saved) {
        every it: Spot {
          board.marks.at(it)
            == if rink.spots()[..index].has(it) { saved.marks.at(it) } else { Mark.blank }
        }
      }
    }

    mark = Mark.all.first_where(it => symbols.bytes.get(index) == symbol_for(it)[0]) else continue
    board.mark(spot, mark) catch _ { continue }
  }

  board
}

pub fn Logbook.note_opened(edit self, rink: Rink, number: PuzzleNumber) {
  claim @latest_rink() == rink and @latest_number(rink) == number
  claim @entry_for(rink, number) == old @entry_for(rink, number)
  claim @keeps_other_work(old self, rink, number)

  @put(@entry_for(rink, number))
}

// Notes a move from `seen` to `board`. It's dropped if it would replace marks that weren't seen.
pub fn Logbook.note_marks(
  edit self,
  number: PuzzleNumber,
  seen: Board,
  board: Board,
  is_solved: Bool,
) {
  claim if (old self).board_for(board.rink, number).marks == seen.marks {
    spells(@entry_for(board.rink, number).marks, board)
      and @entry_for(board.rink, number).was_solved
        == (is_solved or old @entry_for(board.rink, number).was_solved)
  } else {
    identical(self, old self)
  }

  claim @keeps_other_work(old self, board.rink, number)

  if @board_for(board.rink, number).marks != seen.marks { return }
  var entry = @entry_for(board.rink, number)
  symbols = board.rink.spots().map(spot => symbol_for(board.marks.at(spot)))
  proof joining_keeps_each_symbol(symbols)
  entry.marks = if board.is_blank() { "" } else { symbols.join("") }
  if is_solved { entry.was_solved = true }
  @put(entry)
}

fn Logbook.entry_for(self, rink: Rink, number: PuzzleNumber) -> Entry {
  @entries.first_where(it => it.rink == rink and it.number == number) else Entry { rink, number }
}

// Whether every other puzzle that had marks, or had been solved, is just as it was.
pub spec fn Logbook.keeps_other_work(
  self,
  before: Logbook,
  rink: Rink,
  number: PuzzleNumber,
) -> Bool {
  every other_rink: Rink {
    every other_number: PuzzleNumber {
      entry = before.entry_for(other_rink, other_number)
      if (other_rink, other_number) != (rink, number) and (entry.was_solved or entry.marks != "") {
        @entry_for(other_rink, other_number) == entry
      }
    }
  }
}

// Whether a save's symbols are those of a board's marks.
pub spec fn spells(symbols: Str, board: Board) -> Bool {
  every index, spot in board.rink.spots() {
    (symbols.bytes.get(index) else '.') == symbol_for(board.marks.at(spot))[0]
  }
}

// This also drops the rink's untouched puzzles, so that leafing through them doesn't fill the book.
fn Logbook.put(edit self, take entry: Entry) {
  claim @entry_for(entry.rink, entry.number) == entry
  claim @keeps_other_work(old self, entry.rink, entry.number)

  @entries.retain(it => {
    is_worth_keeping = it.was_solved or not it.marks.is_empty()
    it.rink != entry.rink or (it.number != entry.number and is_worth_keeping)
  })

  @entries.push(entry)
}

proof fn joining_keeps_each_symbol(symbols: [Str]) {
  require every symbol in symbols { symbol.size == 1 }
  claim symbols.join("").size == symbols.size
  claim every index, symbol in symbols { symbols.join("")[index] == symbol[0] }
}
