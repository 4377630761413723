// What's kept between visits: the marks and any trial on each puzzle, and which have been solved.
import json { Json }
import ./entry { Entry, read_board, records }
import ./puzzle_id { PuzzleId, PuzzleNumber }
import ./rink { Rink }
import ./trial { Play }

part rescue

// The puzzle that was opened last is at the end.
pub type Logbook { entries: List<Entry> = [] }
  // This isn't claimed of every value, since a reader would then test each pair of a save's
  // entries.
  claim every method {
    if has_no_repeats(old @entries) { has_no_repeats(@entries) }
  }

pub Logbook is Json

spec fn has_no_repeats(entries: [Entry]) -> Bool {
  every later in 0..entries.size {
    every earlier in 0..later { entries[earlier].puzzle() != entries[later].puzzle() }
  }
}

pub fn Logbook.new() -> Logbook { Logbook {} }

pub fn Logbook.latest_rink(self) -> Rink { @entries.last()?.rink else :pond }

pub fn Logbook.latest_on(self, rink: Rink) -> PuzzleId {
  PuzzleId { rink, number: @entries.last_where(entry => entry.rink == rink)?.number else 1 }
}

pub fn Logbook.solved_count(self, rink: Rink) -> Int {
  @entries.count(entry => entry.rink == rink and entry.was_solved)
}

pub fn Logbook.was_solved(self, puzzle: PuzzleId) -> Bool { @entry_for(puzzle).was_solved }

pub fn Logbook.play_for(self, puzzle: PuzzleId) -> Play {
  spec rink = puzzle.rink
  spec entry = @entry_for(puzzle)
  claim result.board.rink == rink and result.board.hour == :dawn
  claim every saved: Play {
    if saved.board.rink == rink and records(entry, saved) { result.matches(saved) }
  }

  // Whatever has become of a trial's text, none of it is read as firm marks.
  claim result.way_back() == read_board(rink, entry.marks)

  @entry_for(puzzle).play()
}

pub fn Logbook.note_opened(edit self, puzzle: PuzzleId) {
  claim @latest_rink() == puzzle.rink and @latest_on(puzzle.rink) == puzzle
  claim @entry_for(puzzle) == old @entry_for(puzzle)
  claim @keeps_other_work(old self, puzzle)

  @put(@entry_for(puzzle))
}

// Notes a move from `seen` to `play`, on the puzzle of that number on the play's own rink. It's
// dropped if it would replace anything that wasn't seen.
pub fn Logbook.note_marks(
  edit self,
  number: PuzzleNumber,
  seen: Play,
  play: Play,
  is_solved: Bool,
) {
  spec noted = PuzzleId { rink: play.board.rink, number }
  claim if (old self).play_for(noted).matches(seen) {
    records(@entry_for(noted), play)
      and @entry_for(noted).was_solved == (is_solved or old @entry_for(noted).was_solved)
  } else {
    identical(self, old self)
  }

  claim @keeps_other_work(old self, noted)

  puzzle = PuzzleId { rink: play.board.rink, number }
  if not @play_for(puzzle).matches(seen) { return }
  @put(Entry.of(number, play, is_solved or @was_solved(puzzle)))
}

fn Logbook.entry_for(self, puzzle: PuzzleId) -> Entry {
  @entries.first_where(it => it.is_for(puzzle))
    else Entry { rink: puzzle.rink, number: puzzle.number }
}

// Whether every other puzzle that had marks, or had been solved, is just as it was.
pub spec fn Logbook.keeps_other_work(self, before: Logbook, puzzle: PuzzleId) -> Bool {
  every other: PuzzleId {
    entry = before.entry_for(other)
    if other != puzzle and (entry.was_solved or entry.marks != "") { @entry_for(other) == entry }
  }
}

// This also drops the rink's untouched puzzles, so that leafing through them doesn't fill the book.
fn Logbook.put(edit self, take entry: Entry) {
  claim @entry_for(entry.puzzle()) == entry
  claim @keeps_other_work(old self, entry.puzzle())

  puzzle = entry.puzzle()
  @entries.retain(it => {
    is_worth_keeping = it.was_solved or not it.marks.is_empty()
    not it.is_for(puzzle) and (is_worth_keeping or it.rink != puzzle.rink)
  })

  @entries.push(entry)
}
