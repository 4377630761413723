// Confirms that a puzzle has only one answer. The solver's steps say where to look, but nothing
// here trusts them: for each spot in turn, it tries the opposite and has to reach a contradiction.
import ./clue { Clue, Seating, answers }
import ./grid { Spot }
import ./knowledge { Knowledge, agrees }
import ./rink { Rink }
import ./solver { Step }

pub fn rules_out_all_but(answer: Seating, rink: Rink, clues: [Clue], steps: [Step]) -> Bool {
  claim if result { is_only_answer(answer, rink, clues) }

  var known = Knowledge {}
  for (spot, evidence) in questions(rink, steps) {
    invariant agrees(known, answer)
    invariant every other: Seating {
      if answers(rink, clues, other) { agrees(known, other) }
    }

    if known.at(spot) != :open { continue }
    is_seated = answer.at(spot)
    if not is_hopeless(rink, clues, supposing(known, spot, not is_seated), evidence) {
      return false
    }

    known = supposing(known, spot, is_seated)
  }

  rink.spots().all(spot => known.at(spot) != :open)
}

pub spec fn is_only_answer(answer: Seating, rink: Rink, clues: [Clue]) -> Bool {
  every other: Seating {
    every spot: Spot {
      if answers(rink, clues, other) and rink.has(spot) { other.at(spot) == answer.at(spot) }
    }
  }
}

// Each spot in the order that it was settled, with the spots that the solver's reason was about.
fn questions(rink: Rink, steps: [Step]) -> List<(Spot, List<Spot>)> {
  var found = List<(Spot, List<Spot>)>()
  for step in steps {
    evidence = step.reason.clues().flat_map(clue => clue.spots)
    for spot in step.taken + step.empty { found.push((spot, evidence)) }
    for spot in rink.spots() {
      if step.taken.any(skater => rink.ever_meet(spot, skater)) { found.push((spot, [])) }
    }
  }

  found
}

// Whether every way of filling these spots leads to a contradiction.
fn is_hopeless(rink: Rink, clues: [Clue], known: Knowledge, spots: [Spot]) -> Bool {
  claim if result { has_no_answer(rink, clues, known) }

  if is_contradictory(rink, clues, known) { return true }
  next = spots.find_where(spot => known.at(spot) == :open) else return false
  rest = spots[next + 1..]
  is_hopeless(rink, clues, supposing(known, spots[next], true), rest)
    and is_hopeless(rink, clues, supposing(known, spots[next], false), rest)
}

fn is_contradictory(rink: Rink, clues: [Clue], known: Knowledge) -> Bool {
  claim if result { has_no_answer(rink, clues, known) }

  for clue in clues {
    if known.standing_of(clue) == :broken { return true }
  }

  skaters = rink.spots().filter(spot => known.at(spot) == :taken)

  // If two of these meet, they do so in every seating that's left.
  prove every seating: Seating {
    if agrees(known, seating) {
      every spot in skaters { rink.has(spot) and seating.at(spot) }
    }
  }

  not rink.stay_apart(skaters)
}

fn supposing(take known: Knowledge, spot: Spot, is_seated: Bool) -> Knowledge {
  known.facts.set(spot, if is_seated { :taken } else { :empty })
  known
}

spec fn has_no_answer(rink: Rink, clues: [Clue], known: Knowledge) -> Bool {
  every seating: Seating {
    not (agrees(known, seating) and answers(rink, clues, seating))
  }
}
