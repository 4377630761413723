import ./generator { generate }
import ./helpers { spot }
import ./rink { Rink }

// Takes hints until there are none, and returns them.
fn follow_hints(puzzle: Puzzle, edit board: Board) -> List<Hint> {
  var hints = List<Hint>()
  while hint_for(puzzle, board) is some(hint) {
    for (changed, mark) in hint.changes { board.mark(changed, mark) }
    hints.push(hint)
  }

  hints
}

fn walkthrough(rink: Rink, number: Int) -> List<Hint> {
  var board = Board(rink)
  follow_hints(generate(rink, number), edit board)
}

test "from any right marks, hints reach the answer and never mislead" (
  rink: Rink,
  number: u8,
  given: List<Spot>,
) {
  set_time_limit(120s)
  puzzle = generate(rink, number)
  var board = Board(rink)
  for each in given.filter(it => rink.has(it)) {
    board.mark(each, if puzzle.answer.at(each) { :skater } else { :cross })
  }

  for hint in follow_hints(puzzle, edit board) {
    expect hint.changes.all(
      ((it, mark)) => mark == if puzzle.answer.at(it) { Mark.skater } else { Mark.cross }
    )
    expect Hour.all.all(hour => hint.hours.has(hour) == hint.text.contains(hour.name))
  }

  expect puzzle.is_solved_by(board)
}

test "a wrong skater or cross is pointed out first, and a wrong pencil note isn't" {
  puzzle = generate(:pond, 1)
  var board = Board(:pond)
  board.mark(spot("A1"), :maybe_skater)
  board.mark(spot("B1"), :maybe_cross)
  expect hint_for(puzzle, board) == hint_for(puzzle, Board(:pond))
  board.mark(spot("A5"), :skater)
  expect hint_for(puzzle, board)?.changes == [(spot("A5"), Mark.blank)]
  board.mark(spot("D1"), :cross)
  expect hint_for(puzzle, board)?.changes == [(spot("D1"), Mark.blank)]
}

test "a hint about one count says how it ties in with other hours" {
  hints = walkthrough(:pond, 1)
  expect hints[0].text
    == "Row 4 at midnight has no skaters, so all of it is empty."
      + " That narrows down column B at dawn."
  expect hints[4].text
    == "Row 2 at dusk needs 1 more skater."
      + " Row 2 at dawn rules out 1 of its spots."
      + " At midnight, 1 of its spots (D2) would be beside a skater."
      + " It has room only on the ringed spot."
}

test "a hint counts and names every spot of its line that's beside a skater at the hour named" {
  expect walkthrough(:pond, 1)[6].text
    == "Row 3 at dusk needs 1 skater."
      + " Column B at dawn rules out 1 of its spots."
      + " At noon, 3 of its spots (A3, C3 and E3) would be beside a skater."
      + " It has room only on the ringed spot."
}

test "the spots beside a skater are named from the top row down, and then from left to right" {
  text = walkthrough(:cove, 1)[4].text
  expect text.starts_with("Row 4 at dusk")
  expect text.contains("At dawn, 4 of its spots (B3, E3, A4 and F4) would be beside a skater.")
}

// D2 has a cross and lies between two skaters. B7 is beside a skater only at dusk.
test "a spot beside two skaters counts once, and a meeting at another hour doesn't count" {
  text = walkthrough(:fjord, 1)[5].text
  expect text.starts_with("Column B at dusk")
  expect text.contains("At midnight, 4 of its spots (B2, D2, F2 and B8) would be beside a skater.")
}

test "a hint about crowding names each hour at which it would happen" {
  expect walkthrough(:cove, 2)[3].text
    == "Row 3 at dawn needs 2 skaters, and has 3 open spots."
      + " A skater on the ringed spot would stand beside 2 of them, at dawn and midnight."
      + " That would leave too few, so the ringed spot is empty."
}

test "a hint compares the counts of two hours" {
  hints = walkthrough(:lake, 1)
  expect hints[2].text
    == "Row 5 at dawn needs 2 skaters, and column C at noon needs 2 skaters."
      + " All the open spots of the first are in the second too."
      + " That leaves nobody for the rest of column C at noon."
  expect hints[5].text
    == "Row 6 at dawn needs 2 skaters, and row 6 at dusk needs 1 skater."
      + " The spots that they share can take at most 1."
      + " The first needs that many there, and must also fill its 1 other open spot."
      + " That leaves nobody for the rest of row 6 at dusk."
}
