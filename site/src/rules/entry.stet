// One puzzle's place in a save, and how its marks and its trial are spelled as text.
import json { Json }
import ./board { Board, Mark }
import ./grid { Spot, equal_spot_by_spot }
import ./puzzle_id { PuzzleId, PuzzleNumber }
import ./rink { Rink }
import ./trial { Play, Trial }

// `marks` has a character for each spot, row by row. It's empty if the ice is blank, with no trial.
//
// A trial leaves `marks` as they were before it, so a reader that misses the trial can't take its
// marks for firm ones. `trial` has the ice as it is now, and `supposed` is the index of a symbol in
// that. They aren't a record of their own, since rescue.stet needs an entry to hold no braces.
pub data Entry {
  rink: Rink,
  number: PuzzleNumber,
  marks: Text = "",
  was_solved: Bool = false,
  trial: Text? = none,
  supposed: Int? = none,
}

pub Entry is Json

pub fn Entry.puzzle(self) -> PuzzleId { PuzzleId { rink: @rink, number: @number } }

// A move searches the whole logbook, which is quicker if no PuzzleId is made for each entry.
pub fn Entry.is_for(self, puzzle: PuzzleId) -> Bool {
  claim result == (@puzzle() == puzzle)

  @rink == puzzle.rink and @number == puzzle.number
}

pub table symbol_for(mark: Mark) -> Char {
  :blank        => '.'
  :skater       => 'S'
  :cross        => 'X'
  :maybe_skater => 's'
  :maybe_cross  => 'x'
}

// Whether a save's symbols are those of a board's marks.
spec fn spells(symbols: Str, board: Board) -> Bool {
  every index, spot in board.rink.spots() {
    (symbols.char_list().get(index) else '.') == symbol_for(board.marks.at(spot))
  }
}

// Whether an entry has just these marks, and just this trial or none.
pub spec fn records(entry: Entry, play: Play) -> Bool {
  spots = play.board.rink.spots()
  trial = play.trial
    else return entry.trial is none and entry.supposed is none and spells(entry.marks, play.board)
  spells(entry.marks, trial.before)
    and entry.marks.char_count() == spots.size
    and entry.trial is some(symbols)
    and spells(symbols, play.board)
    and symbols.char_count() == spots.size
    and entry.supposed is some(index)
    and spots.get(index) == trial.spot
}

pub fn Entry.of(number: PuzzleNumber, play: Play, was_solved: Bool) -> Entry {
  claim result.rink == play.board.rink and result.number == number
  claim records(result, play) and result.was_solved == was_solved

  board = play.board
  var entry = Entry { rink: board.rink, number, was_solved }
  if not board.is_blank() { entry.marks = symbols_of(play.way_back()) }
  if play.trial is some(trial) {
    entry.trial = symbols_of(board)
    entry.supposed = board.rink.spots().find(trial.spot)
  }

  entry
}

fn symbols_of(board: Board) -> Text {
  claim spells(result, board) and result.char_count() == board.rink.spots().size

  var symbols = ""
  for index, spot in board.rink.spots() {
    invariant symbols.char_list()
      == board.rink.spots()[..index].map(it => symbol_for(board.marks.at(it)))

    symbols.push_char(symbol_for(board.marks.at(spot)))
  }

  symbols
}

pub fn Entry.play(self) -> Play { @resumed() else Play(read_board(@rink, @marks)) }

// Half of a trial is damage too.
pub fn Entry.is_sound(self) -> Bool {
  (@trial is none and @supposed is none) or @resumed() is not none
}

// A trial is read exactly or not at all, and only along with the whole of its way back.
fn Entry.resumed(self) -> Play? {
  claim if result is some(play) {
    play.trial is some(trial)
      and trial.before == read_board(@rink, @marks)
      and play.board.rink == @rink
      and play.board.hour == :dawn
  }

  claim every saved: Play {
    if saved.board.rink == @rink and records(self, saved) {
      if saved.trial is none {
        result is none
      } else {
        result is some(play) and play.matches(saved)
      }
    }
  }

  (symbols, spot) = (try @trial, try @rink.spots().get(try @supposed))
  board = read_board(@rink, symbols)
  if symbols_of(board).char_list() != symbols.char_list() { return none }
  if @marks.char_count() != symbols.char_count() { return none }
  Play.resumed(Trial { spot, before: read_board(@rink, @marks) }, board)
}

// A spot has the mark of its own character, or else it's blank. Only a skater can be left out.
spec fn may_be_read_as(character: Char?, mark: Mark) -> Bool {
  character == symbol_for(mark)
    or (mark == :blank and every other: Mark { character != symbol_for(other) or other == :skater })
}

// The marks are made again one by one, so not even a save that was edited by hand can break a rule.
pub fn read_board(rink: Rink, symbols: Str) -> Board {
  claim result.rink == rink and result.hour == :dawn

  claim every index, spot in rink.spots() {
    may_be_read_as(symbols.char_list().get(index), result.marks.at(spot))
  }

  claim every saved: Board {
    if saved.rink == rink and spells(symbols, saved) { result.marks == saved.marks }
  } by {
    if saved.rink == rink and spells(symbols, saved) {
      equal_spot_by_spot(result.marks, saved.marks)
    }
  }

  characters = symbols.char_list()
  var board = Board(rink)
  for index, spot in rink.spots() {
    invariant every at, it in rink.spots() {
      if at < index {
        may_be_read_as(characters.get(at), board.marks.at(it))
      } else {
        board.marks.at(it) == :blank
      }
    }

    invariant every saved: Board {
      if saved.rink == rink and spells(symbols, saved) {
        every it: Spot {
          board.marks.at(it)
            == if rink.spots()[..index].has(it) { saved.marks.at(it) } else { Mark.blank }
        }
      }
    }

    mark = Mark.all.first_where(it => characters.get(index) == symbol_for(it)) else continue
    board.mark(spot, mark) catch _ { continue }
  }

  board
}
