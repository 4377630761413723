import ./helpers { pond_sign, spots }

fn step_after(crossed: Str, clues: [Clue]) -> Step? {
  var known = Knowledge {}
  for spot in spots(crossed) { known.facts.set(spot, :empty) }
  Solver(:pond).next_step(clues, known)
}

test "a count of nothing empties the spots that were in its line at its hour" {
  clue = pond_sign(:noon, :row(1), 0)
  expect step_after("", [clue]) == Step { reason: :full(clue), empty: spots("A2 B2 E2 B3 B4") }
}

test "a count with just enough room is filled" {
  clue = pond_sign(:dawn, :row(0), 2)
  expect step_after("A1 C1 E1", [clue])
    == Step { reason: :just_enough(clue), taken: spots("B1 D1") }
}

test "a spot is empty if a skater there would crowd a count out" {
  clue = pond_sign(:dawn, :row(0), 2)
  expect step_after("A1 E1", [clue]) == Step { reason: :crowded(clue), empty: spots("C1") }
}

test "a row that gains a skater between two hours was given one by the disk" {
  dawn = pond_sign(:dawn, :row(1), 1)
  dusk = pond_sign(:dusk, :row(1), 2)
  expected = Step { reason: :compared(dusk, dawn), taken: spots("C4"), empty: spots("B2 C2 D2") }
  expect step_after("B4 D4", [dawn, dusk]) == expected
}

test "it gives up where it would have to guess" {
  expect Solver(:pond).solve([pond_sign(:dawn, :row(0), 1)]) is none
}
