import ./generator { generate }
import ./helpers { spot }
import ./puzzle_id { PuzzleNumber }
import ./rink { Rink }

// Takes hints until there are none, and returns them.
fn follow_hints(puzzle: Puzzle, edit board: Board) -> List<Hint> {
  var hints = List<Hint>()
  while hint_for(puzzle, board) is some(hint) {
    for (changed, mark) in hint.changes { board.mark(changed, mark) }
    hints.push(hint)
  }

  hints
}

fn walkthrough(rink: Rink, number: Int) -> List<Hint> {
  var board = Board(rink)
  follow_hints(generate(rink, number), edit board)
}

test "from any right marks, hints reach the answer and never mislead" (
  rink: Rink,
  number: u8,
  given: List<Spot>,
) {
  set_time_limit(120s)
  puzzle = generate(rink, number)
  var board = Board(rink)
  for each in given.filter(it => rink.has(it)) {
    board.mark(each, if puzzle.answer.at(each) { :skater } else { :cross })
  }

  for hint in follow_hints(puzzle, edit board) {
    expect hint.changes.all(
      ((it, mark)) => mark == if puzzle.answer.at(it) { Mark.skater } else { Mark.cross }
    )
    expect Hour.all.all(hour => hint.hours.has(hour) == hint.text.contains(hour.name))
  }

  expect puzzle.is_solved_by(board)
}

test "a wrong skater or cross is pointed out first, and a wrong pencil note isn't" {
  puzzle = generate(:pond, 1)
  var board = Board(:pond)
  board.mark(spot("A1"), :maybe_skater)
  board.mark(spot("B1"), :maybe_cross)
  expect hint_for(puzzle, board) == hint_for(puzzle, Board(:pond))
  board.mark(spot("A5"), :skater)
  expect hint_for(puzzle, board)?.changes == [(spot("A5"), Mark.blank)]
  board.mark(spot("D1"), :cross)
  expect hint_for(puzzle, board)?.changes == [(spot("D1"), Mark.blank)]
}

test "no pencil note changes a hint" (rink: Rink, notes: List<(Spot, Bool)>) {
  set_time_limit(120s)
  puzzle = generate(rink, 2)
  var board = Board(rink)
  for (each, is_skater) in notes.filter(it => rink.has(it.0)) {
    board.mark(each, if is_skater { :maybe_skater } else { :maybe_cross })
  }

  var plain = Board(rink)
  expect follow_hints(puzzle, edit board) == follow_hints(puzzle, edit plain)
}

test "a hint about one count says how it ties in with other hours" {
  hints = walkthrough(:pond, 1)
  expect hints[0].text
    == "Row 4 at midnight has no skaters, so all of it is empty."
      + " That narrows down column B at dawn."
  expect hints[4].text
    == "Row 2 at dusk needs 1 more skater."
      + " Row 2 at dawn rules out 1 of its spots."
      + " At midnight, 1 of its spots (D2) would be beside a skater."
      + " It has room only on the ringed spot."
}

test "a hint counts and names every spot of its line that's beside a skater at the hour named" {
  expect walkthrough(:pond, 1)[6].text
    == "Row 3 at dusk needs 1 skater."
      + " Column B at dawn rules out 1 of its spots."
      + " At noon, 3 of its spots (A3, C3 and E3) would be beside a skater."
      + " It has room only on the ringed spot."
}

test "the spots beside a skater are named from the top row down, and then from left to right" {
  text = walkthrough(:cove, 1)[4].text
  expect text.starts_with("Row 4 at dusk")
  expect text.contains("At dawn, 4 of its spots (B3, E3, A4 and F4) would be beside a skater.")
}

// D2 has a cross and lies between two skaters. B7 is beside a skater only at dusk.
test "a spot beside two skaters counts once, and a meeting at another hour doesn't count" {
  text = walkthrough(:fjord, 1)[5].text
  expect text.starts_with("Column B at dusk")
  expect text.contains("At midnight, 4 of its spots (B2, D2, F2 and B8) would be beside a skater.")
}

// At noon the skaters are on D3 and E2, and both are beside D2 and E3.
test "the whole rink's spots that are beside a skater are counted, and not named" {
  puzzle = generate(:pond, 1)
  var board = Board(:pond)
  for name in ["C2", "E2"] { board.mark(spot(name), :skater) }
  board.mark(spot("E1"), :maybe_skater)
  position = Position { clues: puzzle.clues, board, known: Knowledge.from_board(board) }
  expect position.beside_skaters(Clue.noted(:pond, :total, puzzle.answer), :noon)
    == "At noon, 5 of its spots would be beside a skater."
}

test "a hint about crowding names each hour at which it would happen" {
  expect walkthrough(:cove, 2)[3].text
    == "Row 3 at dawn needs 2 skaters, and has 3 open spots."
      + " A skater on the ringed spot would stand beside 2 of them, at dawn and midnight."
      + " That would leave too few, so the ringed spot is empty."
}

test "a hint compares the counts of two hours" {
  hints = walkthrough(:lake, 1)
  expect hints[2].text
    == "Row 5 at dawn needs 2 skaters, and column C at noon needs 2 skaters."
      + " All the open spots of the first are in the second too."
      + " That leaves nobody for the rest of column C at noon."
  expect hints[5].text
    == "Row 6 at dawn needs 2 skaters, and row 6 at dusk needs 1 skater."
      + " The spots that they share can take at most 1."
      + " The first needs that many there, and must also fill its 1 other open spot."
      + " That leaves nobody for the rest of row 6 at dusk."
}

// The rest of this file counts on the ice as a player would, without the solver's knowledge.

fn seated_in(clue: Clue, board: Board) -> Int {
  clue.spots.count(it => board.marks.at(it) == :skater)
}

fn missing_from(clue: Clue, board: Board) -> Int { clue.count - seated_in(clue, board) }

fn open_in(clue: Clue, board: Board) -> List<Spot> {
  clue.spots.filter(
    it => board.marks.at(it) is not (:skater | :cross) and board.collision_at(it) is none
  )
}

// Turns to an hour, and reads across each row for any of the spots that are next to a skater.
fn seen_beside(rink: Rink, hour: Hour, spots: [Spot], skaters: [Spot]) -> List<Text> {
  var names = List<Text>()
  for row in 0..rink.side {
    for column in 0..rink.side {
      if not spots.has(rink.spot_at(Spot { row, column }, hour)) { continue }
      sides = rink.spots().filter(it => (it.row - row).abs() + (it.column - column).abs() == 1)
      if sides.any(it => skaters.has(rink.spot_at(it, hour))) {
        names.push("{"ABCDEFGH"[column..column + 1]}{row + 1}")
      }
    }
  }

  names
}

// The numbers and places that a sentence should give. One that isn't known here may give none.
fn figures_counted(sentence: Str, hint: Hint, board: Board) -> List<Text> {
  (first, last) = (hint.clues[0], hint.clues[hint.clues.size - 1])
  open = open_in(first, board)
  hours = Hour.all.filter(hour => sentence.contains(hour.name))
  if sentence.contains("would be beside") {
    places = seen_beside(board.rink, hours[0], first.spots, board.skaters())
    var figures: List<Text> = ["{places.size}"]
    if first.source is not :total { figures.append(places) }
    return figures
  }

  ringed = hint.changes.map(change => change.0)
  crowded =
    open.count(it => hours.any(hour => not seen_beside(board.rink, hour, [it], ringed).is_empty()))
  shared = first.spots.filter(it => last.spots.has(it))
  counts: List<(Str, List<Int>)> = [
    ("of it is empty", [seated_in(first, board)]),
    (", and has", [missing_from(first, board), open.size]),
    (", and must also fill", [open.count(it => not shared.has(it))]),
    (", and", [missing_from(first, board), missing_from(last, board)]),
    ("needs", [missing_from(first, board)]),
    ("rules out", [shared.count(it => board.marks.at(it) != :skater)]),
    ("has room only", [open.size]),
    ("would stand beside", [crowded]),
    ("can take at most", [min(missing_from(last, board), open.count(it => shared.has(it)))]),
  ]
  (_, numbers) = counts.first_where(((phrase, _)) => sentence.contains(phrase)) else return []
  numbers.map(number => "{number}")
}

// The numbers and places that a sentence does give, apart from those in the names of its clues.
fn figures_said(sentence: Str, hint: Hint) -> List<Text> {
  var rest = sentence.replace("has no", "has 0").replace("its one", "its 1")
  rest = rest.replace("only on the ringed", "only on 1 ringed")
  for name in hint.clues.map(clue_name) {
    rest = rest.replace(name, "").replace(capitalized(name), "")
  }

  for punctuation in ["(", ")", ",", "."] { rest = rest.replace(punctuation, "") }
  rest.words().list().filter(word => word.bytes.any(it => it.is_digit())).map(word => "{word}")
}

fn expect_true_figures(puzzle: Puzzle, edit board: Board) {
  while hint_for(puzzle, board) is some(hint) {
    for sentence in hint.text.split_text(". ") {
      expect figures_said(sentence, hint) == figures_counted(sentence, hint, board)
    }

    for (changed, mark) in hint.changes { board.mark(changed, mark) }
  }
}

test "every number and place in a hint is what a player finds by counting on the ice" (
  rink: Rink,
  number: PuzzleNumber,
  hour: Hour,
  given: List<(Spot, Mark)>,
) {
  set_time_limit(120s)
  puzzle = generate(rink, number)
  var board = Board(rink).turned(Int(hour))
  for (each, mark) in given.filter(it => rink.has(it.0)) {
    right = if puzzle.answer.at(each) { Mark.skater } else { Mark.cross }
    board.mark(each, if mark is :skater | :cross { right } else { mark })
  }

  expect_true_figures(puzzle, edit board)
}

// Few puzzles have such hints. These fill the rink, compare it with a row, and crowd it.
test "the numbers in hints about the whole rink are what a player finds too" {
  (rink, number) = each((Rink.pond, 19), (Rink.cove, 5), (Rink.lake, 14))
  expect walkthrough(rink, number).any(hint => hint.text.starts_with("The rink"))
  var board = Board(rink)
  expect_true_figures(generate(rink, number), edit board)
}
