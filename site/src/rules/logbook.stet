// What's kept between visits: the marks and any trial on each puzzle, and which have been solved.
import json { Json }
import ./board { Board, Mark }
import ./grid { Spot, equal_spot_by_spot }
import ./puzzle_id { PuzzleId, PuzzleNumber }
import ./rink { Rink }
import ./trial { Play, Trial }

// `marks` has a character for each spot, row by row. It's empty if the ice is blank, with no trial.
//
// A trial leaves `marks` as they were before it, so a reader that misses the trial can't take its
// marks for firm ones. `trial` has the ice as it is now, and `supposed` is the index of a symbol in
// that. They aren't a record of their own, since `entry_texts` needs an entry to hold no braces.
data Entry {
  rink: Rink,
  number: PuzzleNumber,
  marks: Text = "",
  was_solved: Bool = false,
  trial: Text? = none,
  supposed: Int? = none,
}

// The puzzle that was opened last is at the end.
pub type Logbook { entries: List<Entry> = [] }
  // This isn't claimed of every value, since a reader would then test each pair of a save's
  // entries.
  claim every method {
    if has_no_repeats(old @entries) { has_no_repeats(@entries) }
  }

Entry is Json
pub Logbook is Json

fn Entry.puzzle(self) -> PuzzleId { PuzzleId { rink: @rink, number: @number } }

// A move searches the whole logbook, which is quicker if no PuzzleId is made for each entry.
fn Entry.is_for(self, puzzle: PuzzleId) -> Bool {
  claim result == (@puzzle() == puzzle)

  @rink == puzzle.rink and @number == puzzle.number
}

spec fn has_no_repeats(entries: [Entry]) -> Bool {
  every later in 0..entries.size {
    every earlier in 0..later { entries[earlier].puzzle() != entries[later].puzzle() }
  }
}

table symbol_for(mark: Mark) -> Char {
  :blank        => '.'
  :skater       => 'S'
  :cross        => 'X'
  :maybe_skater => 's'
  :maybe_cross  => 'x'
}

pub fn Logbook.new() -> Logbook { Logbook {} }

// A save whose entries haven't been read yet, so that a damaged one can't spoil the rest.
data Listing is Json { entries: List<json.RawJson> }

// Keeps an entry for each puzzle that has a readable one. It's none if a damaged save has none.
pub fn Logbook.from_save(text: Str) -> Logbook? {
  claim if result is some(logbook) { has_no_repeats(logbook.entries) }

  if read_whole(text) is some(whole) { return whole }
  entries = entry_texts(text).filter_map(it => json.try_decode<Entry>(it)).filter(is_sound)
  if entries.is_empty() { none } else { Logbook { entries: one_for_each_puzzle(entries) } }
}

// There's no telling which entry is true, so it's the first that's solved, or else the first.
spec fn index_to_keep(entries: [Entry], puzzle: PuzzleId) -> Int? {
  entries.find_where(it => it.puzzle() == puzzle and it.was_solved)
    else entries.find_where(it => it.puzzle() == puzzle)
}

fn one_for_each_puzzle(entries: [Entry]) -> List<Entry> {
  claim has_no_repeats(result)
  claim every kept in result {
    index_to_keep(entries, kept.puzzle()) is some(index) and entries[index] == kept
  }

  // No puzzle is lost, and no win.
  claim every entry in entries {
    any kept in result {
      kept.puzzle() == entry.puzzle() and (kept.was_solved or not entry.was_solved)
    }
  }

  var chosen = Map<PuzzleId, Int>()
  for index, entry in entries {
    invariant every puzzle: PuzzleId {
      chosen.get(puzzle) == index_to_keep(entries[..index], puzzle)
    }

    if chosen.get(entry.puzzle()) is some(rival)
        and (entries[rival].was_solved or not entry.was_solved) {
      continue
    }

    chosen[entry.puzzle()] = index
  }

  var kept = List<Entry>()
  for index, entry in entries {
    invariant has_no_repeats(kept)
    invariant every it in kept {
      chosen.get(it.puzzle()) is some(at) and at < index and entries[at] == it
    }

    invariant every at in 0..index {
      if chosen.get(entries[at].puzzle()) == at { kept.has(entries[at]) }
    }

    if chosen.get(entry.puzzle()) == index { kept.push(entry) }
  }

  kept
}

fn repeats_a_puzzle(entries: [Entry]) -> Bool {
  claim result == not has_no_repeats(entries)

  var seen = Set<PuzzleId>()
  for index, entry in entries {
    invariant every puzzle: PuzzleId {
      seen.has(puzzle) == any at in 0..index { entries[at].puzzle() == puzzle }
    }

    if seen.has(entry.puzzle()) { return true }
    seen.add(entry.puzzle())
  }

  false
}

pub fn is_damaged(save: Str) -> Bool {
  claim if json.try_decode<Logbook>(save) is some(listed) and not has_no_repeats(listed.entries) {
    result
  }

  read_whole(save) is none
}

// Without the first test, a save whose list had lost its name would pass for an empty one.
fn read_whole(save: Str) -> Logbook? {
  if not save.contains(`"entries"`) { return none }
  logbook = try json.try_decode<Logbook>(save)
  if logbook.entries.all(is_sound) and not repeats_a_puzzle(logbook.entries) {
    logbook
  } else {
    none
  }
}

// Half of a trial is damage too.
fn is_sound(entry: Entry) -> Bool {
  (entry.trial is none and entry.supposed is none) or entry.resumed() is not none
}

fn entry_texts(save: Str) -> List<Text> {
  if json.try_decode<Listing>(save) is some(listing) { return listing.entries.map(it => it.json()) }

  // The list itself is broken. No entry is saved with a brace inside it, so braces still find them.
  save.split('{').list().filter_map(part => "\{{part[..try part.find('}')]}\}")
}

pub fn Logbook.latest_rink(self) -> Rink { @entries.last()?.rink else :pond }

pub fn Logbook.latest_on(self, rink: Rink) -> PuzzleId {
  PuzzleId { rink, number: @entries.last_where(entry => entry.rink == rink)?.number else 1 }
}

pub fn Logbook.solved_count(self, rink: Rink) -> Int {
  @entries.count(entry => entry.rink == rink and entry.was_solved)
}

pub fn Logbook.was_solved(self, puzzle: PuzzleId) -> Bool { @entry_for(puzzle).was_solved }

pub fn Logbook.play_for(self, puzzle: PuzzleId) -> Play {
  spec rink = puzzle.rink
  spec entry = @entry_for(puzzle)
  claim result.board.rink == rink and result.board.hour == :dawn
  claim every saved: Play {
    if saved.board.rink == rink and records(entry, saved) { result.matches(saved) }
  }

  // Whatever has become of a trial's text, none of it is read as firm marks.
  claim result.way_back() == read_board(rink, entry.marks)

  found = @entry_for(puzzle)
  found.resumed() else Play(read_board(puzzle.rink, found.marks))
}

// A trial is read exactly or not at all, and only along with the whole of its way back.
fn Entry.resumed(self) -> Play? {
  claim if result is some(play) {
    play.trial is some(trial)
      and trial.before == read_board(@rink, @marks)
      and play.board.rink == @rink
      and play.board.hour == :dawn
  }

  claim every saved: Play {
    if saved.board.rink == @rink and records(self, saved) {
      if saved.trial is none {
        result is none
      } else {
        result is some(play) and play.matches(saved)
      }
    }
  }

  (symbols, spot) = (try @trial, try @rink.spots().get(try @supposed))
  board = read_board(@rink, symbols)
  if symbols_of(board).char_list() != symbols.char_list() { return none }
  if @marks.char_count() != symbols.char_count() { return none }
  Play.resumed(Trial { spot, before: read_board(@rink, @marks) }, board)
}

// A spot has the mark of its own character, or else it's blank. Only a skater can be left out.
spec fn may_be_read_as(character: Char?, mark: Mark) -> Bool {
  character == symbol_for(mark)
    or (mark == :blank and every other: Mark { character != symbol_for(other) or other == :skater })
}

// The marks are made again one by one, so not even a save that was edited by hand can break a rule.
fn read_board(rink: Rink, symbols: Str) -> Board {
  claim result.rink == rink and result.hour == :dawn

  claim every index, spot in rink.spots() {
    may_be_read_as(symbols.char_list().get(index), result.marks.at(spot))
  }

  claim every saved: Board {
    if saved.rink == rink and spells(symbols, saved) { result.marks == saved.marks }
  } by {
    if saved.rink == rink and spells(symbols, saved) {
      equal_spot_by_spot(result.marks, saved.marks)
    }
  }

  characters = symbols.char_list()
  var board = Board(rink)
  for index, spot in rink.spots() {
    invariant every at, it in rink.spots() {
      if at < index {
        may_be_read_as(characters.get(at), board.marks.at(it))
      } else {
        board.marks.at(it) == :blank
      }
    }

    invariant every saved: Board {
      if saved.rink == rink and spells(symbols, saved) {
        every it: Spot {
          board.marks.at(it)
            == if rink.spots()[..index].has(it) { saved.marks.at(it) } else { Mark.blank }
        }
      }
    }

    mark = Mark.all.first_where(it => characters.get(index) == symbol_for(it)) else continue
    board.mark(spot, mark) catch _ { continue }
  }

  board
}

fn symbols_of(board: Board) -> Text {
  claim spells(result, board) and result.char_count() == board.rink.spots().size

  var symbols = ""
  for index, spot in board.rink.spots() {
    invariant symbols.char_list()
      == board.rink.spots()[..index].map(it => symbol_for(board.marks.at(it)))

    symbols.push_char(symbol_for(board.marks.at(spot)))
  }

  symbols
}

pub fn Logbook.note_opened(edit self, puzzle: PuzzleId) {
  claim @latest_rink() == puzzle.rink and @latest_on(puzzle.rink) == puzzle
  claim @entry_for(puzzle) == old @entry_for(puzzle)
  claim @keeps_other_work(old self, puzzle)

  @put(@entry_for(puzzle))
}

// Notes a move from `seen` to `play`, on the puzzle of that number on the play's own rink. It's
// dropped if it would replace anything that wasn't seen.
pub fn Logbook.note_marks(
  edit self,
  number: PuzzleNumber,
  seen: Play,
  play: Play,
  is_solved: Bool,
) {
  spec noted = PuzzleId { rink: play.board.rink, number }
  claim if (old self).play_for(noted).matches(seen) {
    records(@entry_for(noted), play)
      and @entry_for(noted).was_solved == (is_solved or old @entry_for(noted).was_solved)
  } else {
    identical(self, old self)
  }

  claim @keeps_other_work(old self, noted)

  board = play.board
  puzzle = PuzzleId { rink: board.rink, number }
  if not @play_for(puzzle).matches(seen) { return }
  was_solved = is_solved or @was_solved(puzzle)
  var entry = Entry { rink: board.rink, number, was_solved }
  if not board.is_blank() { entry.marks = symbols_of(play.way_back()) }
  if play.trial is some(trial) {
    entry.trial = symbols_of(board)
    entry.supposed = board.rink.spots().find(trial.spot)
  }

  @put(entry)
}

fn Logbook.entry_for(self, puzzle: PuzzleId) -> Entry {
  @entries.first_where(it => it.is_for(puzzle))
    else Entry { rink: puzzle.rink, number: puzzle.number }
}

// Whether every other puzzle that had marks, or had been solved, is just as it was.
pub spec fn Logbook.keeps_other_work(self, before: Logbook, puzzle: PuzzleId) -> Bool {
  every other: PuzzleId {
    entry = before.entry_for(other)
    if other != puzzle and (entry.was_solved or entry.marks != "") { @entry_for(other) == entry }
  }
}

// Whether an entry has just these marks, and just this trial or none.
spec fn records(entry: Entry, play: Play) -> Bool {
  spots = play.board.rink.spots()
  trial = play.trial
    else return entry.trial is none and entry.supposed is none and spells(entry.marks, play.board)
  spells(entry.marks, trial.before)
    and entry.marks.char_count() == spots.size
    and entry.trial is some(symbols)
    and spells(symbols, play.board)
    and symbols.char_count() == spots.size
    and entry.supposed is some(index)
    and spots.get(index) == trial.spot
}

// Whether a save's symbols are those of a board's marks.
pub spec fn spells(symbols: Str, board: Board) -> Bool {
  every index, spot in board.rink.spots() {
    (symbols.char_list().get(index) else '.') == symbol_for(board.marks.at(spot))
  }
}

// This also drops the rink's untouched puzzles, so that leafing through them doesn't fill the book.
fn Logbook.put(edit self, take entry: Entry) {
  claim @entry_for(entry.puzzle()) == entry
  claim @keeps_other_work(old self, entry.puzzle())

  puzzle = entry.puzzle()
  @entries.retain(it => {
    is_worth_keeping = it.was_solved or not it.marks.is_empty()
    not it.is_for(puzzle) and (is_worth_keeping or it.rink != puzzle.rink)
  })

  @entries.push(entry)
}
