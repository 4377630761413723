// Makes every puzzle that the page offers, and plays each one to its end by hints. The generator
// tries until it succeeds, so a number with no puzzle shows up as a run that never ends.
// With --sample, it takes only as many as fit in about half a minute.
import codec
import parallel
import sha256
import /site/src/rules/board { Board }
import /site/src/rules/generator { generate }
import /site/src/rules/hint { Hint, hint_for }
import /site/src/rules/hour { Hour }
import /site/src/rules/puzzle { Puzzle }
import /site/src/rules/puzzle_id { PuzzleNumber }
import /site/src/rules/rink { Rink }
import /site/src/rules/solver { Solver }

// Saved marks are kept by rink and number, so if one of these changes, people's games are spoiled.
table pinned_digest(rink: Rink) -> Str {
  :pond  => "8ed8a635d5f99e2ced6bb2702b5d82842df3a8c3223a0c0fbfc0c0e770a03ec3"
  :cove  => "affa8f213e75124cca7a2bc93014525da6011d528b935d228b8457dcb1bb463f"
  :lake  => "94eabcec1f195666ca9d6593a25be649b74df8487d56b816d61db3bee9c0b0cb"
  :fjord => "462078b508b1b37bd752e4f9bf85b9e7b84a3ee263df797a49118290e1ef1c5a"
}

// The digest of No. 1, and of the puzzles that follow it at steps of `stride`.
data Pin { stride: Int, digest: Text }

// The small rinks are quick enough to take whole. A fjord takes twenty times as long as a pond.
table sample_pin(rink: Rink) -> Pin {
  :pond or :cove => full_pin(rink)
  :lake          => Pin { stride: 2, digest: "bd1e50d6a746e2764f81e7c0800a89e30c96fea43be46f693905cb52ca0ceacd" }
  :fjord         => Pin { stride: 8, digest: "1afd1a24402a53acf09b5d34731729ef640edba083da5fce272f00fb5a89c1af" }
}

fn full_pin(rink: Rink) -> Pin { Pin { stride: 1, digest: pinned_digest(rink) } }

fn main() -> u8 {
  is_sample = Env.args().any(argument => argument == "--sample")
  faults = Rink.all.filter_map(rink => {
    pin = if is_sample { sample_pin(rink) } else { full_pin(rink) }
    "{rink.title}: {try fault_on(rink, pin)}"
  })

  for fault in faults { Console.print(fault) }
  if faults.is_empty() { 0 } else { 1 }
}

data Outcome { number: Int, writing: Text, fault: Text? }

fn fault_on(rink: Rink, pin: Pin) -> Text? {
  numbers = offered_numbers().filter(number => (number - 1) % pin.stride == 0)
  outcomes = parallel.map(numbers, number => {
    puzzle = generate(rink, number)
    Outcome { number, writing: written_out(puzzle), fault: fault_in(puzzle) }
  })

  var hash = sha256.Sha256()
  for outcome in outcomes {
    if outcome.fault is some(fault) { return "No. {outcome.number} {fault}." }
    hash.add(outcome.writing)
  }

  digest = codec.hex(hash.digest())
  if digest == pin.digest { return none }
  "its puzzles have changed, which would spoil saved games. Their digest is now {digest}."
}

// This leafs through them as the page does, so that no number can be offered and left out here.
fn offered_numbers() -> List<Int> {
  var numbers = List<Int>()
  while PuzzleNumber.of(numbers.size + 1) is some(next) { numbers.push(next) }
  numbers
}

fn fault_in(puzzle: Puzzle) -> Text? {
  hints = hints_that_solve(puzzle) else return "isn't solved by following its hints"
  if hints.all(hint => hint.hours.size < 2) { return "has no hint that connects two hours" }
  if puzzle.rink == :pond and not takes_only_counting(puzzle) { return "takes more than counting" }
  none
}

fn hints_that_solve(puzzle: Puzzle) -> List<Hint>? {
  var board = Board(puzzle.rink), hints = List<Hint>()

  // Each hint settles at least one spot.
  for _ in puzzle.rink.spots() {
    hint = hint_for(puzzle, board) else break
    for (spot, mark) in hint.changes {
      board.mark(spot, mark) catch _ { return none }
    }

    hints.push(hint)
  }

  if puzzle.is_solved_by(board) { hints } else { none }
}

fn takes_only_counting(puzzle: Puzzle) -> Bool {
  steps = Solver(puzzle.rink).solve(puzzle.clues) else return false
  steps.all(step => step.reason is :full(_) | :just_enough(_))
}

// All that a player can tell of a puzzle: its answer, and each hour's signs.
fn written_out(puzzle: Puzzle) -> Text {
  var text = ""
  for spot in puzzle.rink.spots() {
    text.add(if puzzle.answer.at(spot) { "S" } else { "." })
  }

  for hour in Hour.all {
    for line in puzzle.rink.lines() {
      text.add(puzzle.sign(hour, line).map(clue => "{clue.count}") else "-")
    }
  }

  text
}
