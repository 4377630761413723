// Why each kind of step is true of every answer.
part of solver

proof fn an_answer_fills_every_gap(rink: Rink, clues: [Clue], known: Knowledge, seating: Seating) {
  require every clue in clues { clue.spots == clue.source.spots_on(rink) }
  require agrees(known, seating) and answers(rink, clues, seating)
  claim fills(seating, gaps_in(clues, known))

  prove every clue in clues {
    are_distinct(known.open_in(clue))
      and known.open_in(clue).count(spot => seating.at(spot)) == known.need_of(clue)
  } by {
    the_open_spots_hold_the_rest(known, seating, clue)
  }
}

pub proof fn the_open_spots_hold_the_rest(known: Knowledge, seating: Seating, clue: Clue) {
  require agrees(known, seating) and clue.holds_for(seating) and are_distinct(clue.spots)
  claim are_distinct(known.open_in(clue))
  claim known.open_in(clue).count(spot => seating.at(spot)) == known.need_of(clue)

  split_by_knowledge(clue.spots, known, seating)
}

proof fn split_by_knowledge(spots: [Spot], known: Knowledge, seating: Seating) {
  require agrees(known, seating)
  claim spots.filter(spot => known.at(spot) == :open).count(spot => seating.at(spot))
    == spots.count(spot => seating.at(spot)) - spots.count(spot => known.at(spot) == :taken)
}

proof fn comparing_is_sound(first: [Spot], second: [Spot], seating: Seating) {
  require are_distinct(first) and are_distinct(second)
  require first.count(spot => seating.at(spot)) - second.count(spot => seating.at(spot))
    == first.size - second.count(spot => first.has(spot))
  claim every spot in first { second.has(spot) or seating.at(spot) }
  claim every spot in second { first.has(spot) or not seating.at(spot) }

  // The skaters on shared spots cancel out, so the first's own have to make up the difference.
  sharing_is_mutual(first, second, spot => seating.at(spot))
  sharing_is_mutual(first, second, spot => not seating.at(spot))
  split_by_sharing(first, second, seating)
  split_by_sharing(second, first, seating)
}

proof fn sharing_is_mutual(first: [Spot], second: [Spot], is_counted: fn(Spot) -> Bool) {
  require are_distinct(first) and are_distinct(second)
  claim first.count(spot => second.has(spot) and is_counted(spot))
    == second.count(spot => first.has(spot) and is_counted(spot))
}

proof fn split_by_sharing(spots: [Spot], others: [Spot], seating: Seating) {
  spec shared_taken = spots.count(spot => others.has(spot) and seating.at(spot))
  spec shared_empty = spots.count(spot => others.has(spot) and not seating.at(spot))
  spec own_taken = spots.count(spot => not others.has(spot) and seating.at(spot))
  spec own_empty = spots.count(spot => not others.has(spot) and not seating.at(spot))
  claim spots.size == shared_taken + shared_empty + own_taken + own_empty
  claim spots.count(spot => seating.at(spot)) == shared_taken + own_taken
  claim spots.count(spot => others.has(spot)) == shared_taken + shared_empty
}

proof fn crowding_is_sound(solver: Solver, skater: Spot, spots: [Spot], seating: Seating) {
  require is_spaced(solver.rink, seating)
  claim if seating.at(skater) {
    spots.count(spot => seating.at(spot))
      <= spots.count(spot => not solver.meetings.at(skater).at(spot))
  }
}
