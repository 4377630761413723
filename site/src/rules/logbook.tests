import ./grid { Spot }
import ./helpers { spot, spots }

test "every mark and note comes back from a save" (rink: Rink, marks: List<(Spot, Mark)>) {
  var board = Board(rink), logbook = Logbook()
  for (each, mark) in marks {
    if rink.has(each) {
      board.mark(each, mark) catch _ {}
    }
  }

  logbook.note_marks(7, Board(rink), board.turned(1), false)
  logbook.note_opened(rink, 8)
  expect json.decode<Logbook>(json.encode(logbook)).board_for(rink, 7) == board
}

// A round trip would still pass if the symbols or their order changed, but old saves would be lost.
test "a save's text doesn't change" {
  text =
    `{"entries":[{"rink":"pond","number":7,"marks":".S...X.......s..........x","was_solved":true}]}`
  var board = Board(:pond), logbook = Logbook()
  board.mark(spot("B1"), :skater)
  board.mark(spot("A2"), :cross)
  board.mark(spot("D3"), :maybe_skater)
  board.mark(spot("E5"), :maybe_cross)
  logbook.note_marks(7, Board(:pond), board, true)
  expect json.encode(logbook) == text
  expect json.decode<Logbook>(text).board_for(:pond, 7) == board
}

test "a save that has been tampered with gives a lawful board" {
  logbook = Logbook { entries: [Entry { rink: :pond, number: 1, marks: "SS?S" }] }
  expect logbook.board_for(:pond, 1).skaters() == spots("A1 D1")
}

test "a puzzle counts as solved once, and stays so after it's cleared" {
  var logbook = Logbook(), board = Board(:cove)
  board.mark(spot("A1"), :skater)
  logbook.note_marks(1, Board(:cove), board, true)
  logbook.note_marks(1, board, board, true)
  logbook.note_marks(1, board, Board(:cove), false)
  for number in 2..=20 { logbook.note_opened(:cove, number) }
  expect Rink.all.map(rink => logbook.solved_count(rink)) == [0, 1, 0, 0]
  expect logbook.entries.size == 2
}
