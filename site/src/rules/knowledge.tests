import ./helpers { pond_sign, spot, spots }

test "a skater closes every spot that they'll meet, and pencil notes settle nothing" {
  var board = Board(:pond)
  board.mark(spot("C1"), :skater)
  board.mark(spot("E5"), :cross)
  board.mark(spot("A5"), :maybe_skater)
  board.mark(spot("A4"), :maybe_cross)
  known = Knowledge.from_board(board)
  expect board.rink.spots().filter(it => known.at(it) == :taken) == spots("C1")
  expect board.rink.spots().filter(it => known.at(it) == :empty) == spots("B1 D1 C2 B3 D3 C4 E5")
}

test "a clue is broken by too many skaters, or by too little room" {
  var board = Board(:pond)
  board.mark(spot("B1"), :skater)
  board.mark(spot("D1"), :cross)
  known = Knowledge.from_board(board)
  standings = [0, 1, 2, 3].map(count => known.standing_of(pond_sign(:dawn, :row(0), count)))
  expect standings == [:broken, :met, :unmet, :broken]
}
