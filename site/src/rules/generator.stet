// Makes puzzles: it seats skaters, notes every count at every hour, and then smudges counts out
// for as long as the solver can manage without them.
import random
import ./clue { Clue, Seating }
import ./grid { Grid, Spot }
import ./hour { Hour }
import ./puzzle { Puzzle }
import ./rink { Rink }
import ./solver { Solver, Step }

// A gentle puzzle takes nothing but counting. Any other has a step that compares two hours' signs.
type Recipe { skaters: Int, fewest_signs_an_hour: Int, is_gentle: Bool = false }

table recipe_for(rink: Rink) -> Recipe {
  :pond  => Recipe { skaters: 6, fewest_signs_an_hour: 3, is_gentle: true }
  :cove  => Recipe { skaters: 9, fewest_signs_an_hour: 4 }
  :lake  => Recipe { skaters: 12, fewest_signs_an_hour: 4 }
  :fjord => Recipe { skaters: 16, fewest_signs_an_hour: 4 }
}

// The same rink and number always give the same puzzle.
pub fn generate(rink: Rink, number: Int) -> Puzzle {
  var rng = random.stream(number, Int(rink))
  solver = Solver(rink)
  loop {
    if attempt(rink, solver, edit rng) is some(puzzle) { return puzzle }
  }
}

fn attempt(rink: Rink, solver: Solver, edit rng: random.Rng) -> Puzzle? {
  recipe = recipe_for(rink)
  answer = try seat_skaters(rink, recipe.skaters, edit rng)
  var clues = every_clue(rink, answer)
  if not is_solvable(solver, clues, recipe) { return none }
  smudge(edit clues, solver, recipe, edit rng)
  steps = try solver.solve(clues)
  if not recipe.is_gentle and not steps.any(step => compares_two_hours(step)) { return none }
  Puzzle.checked(rink, clues, answer, steps)
}

// The disk gets its share first, since skaters on the fixed ice would soon close all of its rim.
fn seat_skaters(rink: Rink, count: Int, edit rng: random.Rng) -> Seating? {
  var spots = rink.spots(), skaters = List<Spot>(), seating = Grid.filled(false)
  rng.shuffle(edit spots)
  riders = count / 2 - rng.below(2)
  for (is_on_disk, goal) in [(true, riders), (false, count)] {
    for spot in spots {
      if skaters.size == goal or rink.is_on_disk(spot) != is_on_disk { continue }
      if skaters.any(other => rink.ever_meet(spot, other)) { continue }
      skaters.push(spot)
      seating.set(spot, true)
    }

    if skaters.size < goal { return none }
  }

  seating
}

fn every_clue(rink: Rink, answer: Seating) -> List<Clue> {
  var clues = List<Clue>()
  for hour in Hour.all {
    for line in rink.lines() { clues.push(Clue.noted(rink, :sign(hour, line), answer)) }
  }

  clues.push(Clue.noted(rink, :total, answer))
  clues
}

fn smudge(edit clues: List<Clue>, solver: Solver, recipe: Recipe, edit rng: random.Rng) {
  var signs = clues.filter(clue => clue.source is not :total)
  rng.shuffle(edit signs)

  // A zero gives a whole line away, so those are the first to go.
  signs.sort_by(sign => sign.count > 0)
  for sign in signs {
    if clues.count(clue => clue.hour() == sign.hour()) <= recipe.fewest_signs_an_hour { continue }
    fewer = clues.filter(clue => clue.source != sign.source)
    if is_solvable(solver, fewer, recipe) { clues = fewer }
  }
}

fn is_solvable(solver: Solver, clues: [Clue], recipe: Recipe) -> Bool {
  steps = solver.solve(clues) else return false
  not recipe.is_gentle or steps.all(step => step.reason is :full(_) | :just_enough(_))
}

fn compares_two_hours(step: Step) -> Bool {
  hours = step.reason.clues().filter_map(clue => clue.hour())
  hours is [first, second] and first != second
}
