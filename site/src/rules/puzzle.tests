import ./clue { Source }
import ./helpers { seating, spots }
import ./solver { Solver }

// Proposes a pond with one skater, who's at B2 at dawn and at D2 at noon.
fn lone_skater(signs: [Source]) -> Puzzle? {
  answer = seating("B2")
  clues = ([Source.total] + signs).map(source => Clue.noted(:pond, source, answer))
  Puzzle.checked(:pond, clues, answer, Solver(:pond).solve(clues) else [])
}

test "one row at two hours pins a skater down, once the fixed ice at its ends is ruled out" {
  rows: List<Source> = [:sign(:dawn, :row(1)), :sign(:noon, :row(1))]
  expect lone_skater(rows) is none
  expect lone_skater(rows + [:sign(:dawn, :column(0)), :sign(:dawn, :column(4))]) is not none
}

test "a puzzle that one hour gives away is refused, even if it has clues at another" {
  expect lone_skater([:sign(:dawn, :row(1)), :sign(:noon, :row(1)), :sign(:noon, :column(3))])
    is none
}

test "a puzzle with two answers is refused, whatever its steps say" {
  answer = seating("B2")
  total = Clue.noted(:pond, :total, answer)
  bluff = Step { reason: :just_enough(total), taken: spots("B2"), empty: Rink.pond.spots() }
  expect not rules_out_all_but(answer, :pond, [total], [bluff])
}

test "skaters who meet at just one hour are no answer" {
  expect is_answer(:pond, [], seating("C2 A2"))
  expect not is_answer(:pond, [], seating("C2 A3"))
}
