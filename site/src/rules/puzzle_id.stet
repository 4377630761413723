// How a puzzle is known: by its rink and its number.
import unicode
import ./rink { Rink }

pub type PuzzleNumber = Int where 1 <= it <= 9999

pub data PuzzleId { rink: Rink, number: PuzzleNumber }

// Reads a number that the player has typed or pasted.
pub fn parse_number(typed: Str) -> PuzzleNumber? {
  spec digits = unicode.trim(typed).bytes
  spec value = value_of_digits(digits, 10)
  claim (result is not none) == (digits.all(it => '0' <= it <= '9') and 1 <= value <= 9999)
  claim if result is some(number) { number == value }

  PuzzleNumber.of(try unicode.trim(typed).bytes.parse_digits(10))
}
