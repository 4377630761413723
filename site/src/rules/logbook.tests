import ./board { Board, Mark }
import ./grid { Spot }
import ./helpers { id, saved_trial, spot, try_marks }
import ./hour { Hour }
import ./knowledge { Knowledge }

test "every mark and note comes back from a save" (rink: Rink, marks: List<(Spot, Mark)>) {
  var board = Board(rink), logbook = Logbook()
  for (each, mark) in marks {
    if rink.has(each) {
      board.mark(each, mark) catch _ {}
    }
  }

  logbook.note_marks(7, Play(Board(rink)), Play(board.turned(1)), false)
  logbook.note_opened(id(rink, 8))
  expect json.decode<Logbook>(json.encode(logbook)).play_for(id(rink, 7)) == Play(board)
}

test "a puzzle counts as solved once, and stays so after it's cleared" {
  var logbook = Logbook(), board = Board(:cove)
  board.mark(spot("A1"), :skater)
  logbook.note_marks(1, Play(Board(:cove)), Play(board), true)
  logbook.note_marks(1, Play(board), Play(board), true)
  logbook.note_marks(1, Play(board), Play(Board(:cove)), false)
  for number in 2..=20 { logbook.note_opened(id(:cove, number)) }
  expect Rink.all.map(rink => logbook.solved_count(rink)) == [0, 1, 0, 0]
  expect logbook.entries.size == 2
}

fn reloaded(logbook: Logbook) -> Logbook {
  expect not is_damaged(json.encode(logbook))
  Logbook.from_save(json.encode(logbook)) else panic("the save is sound")
}

test "through any moves, turns, visits and reloads, a trial goes back to just where it began" (
  rink: Rink,
  firm: List<(Spot, Mark)>,
  is_skater: Bool,
  visits: List<(List<(Spot, Mark)>, Hour)>,
) {
  var play = Play(Board(rink)), logbook = Logbook()
  try_marks(edit play, firm)
  start = copy play.board
  known = Knowledge.from_board(start)
  open = rink.spots().filter(it => known.at(it) == :open)
  play.suppose(open.get(open.size / 2) else return, if is_skater { :skater } else { :cross })
  for (marks, hour) in visits {
    play = play.turned_to(hour)
    try_marks(edit play, marks)
    logbook.note_marks(7, logbook.play_for(id(rink, 7)), play, false)
    logbook.note_opened(id(rink, 8))
    logbook = reloaded(logbook)
    expect logbook.play_for(id(rink, 7)) == play.turned_to(:dawn)
    play = logbook.play_for(id(rink, 7))
  }

  play.end_trial(:go_back)
  expect play == Play(start)
}

test "a move is dropped if the marks are those that were seen, but the trial isn't" {
  var logbook = Logbook()
  logbook.note_marks(7, Play(Board(:pond)), saved_trial(), false)
  logbook.note_marks(7, Play(saved_trial().board), Play(Board(:pond)), false)
  expect logbook.play_for(id(:pond, 7)) == saved_trial()
}
