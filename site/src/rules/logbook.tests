import ./grid { Spot }
import ./helpers { spot, spots }

test "every mark and note comes back from a save" (rink: Rink, marks: List<(Spot, Mark)>) {
  var board = Board(rink), logbook = Logbook()
  for (each, mark) in marks {
    if rink.has(each) {
      board.mark(each, mark) catch _ {}
    }
  }

  logbook.note_marks(7, Board(rink), board.turned(1), false)
  logbook.note_opened(rink, 8)
  expect json.decode<Logbook>(json.encode(logbook)).board_for(rink, 7) == board
}

// A round trip would still pass if the symbols or their order changed, but old saves would be lost.
test "a save's text doesn't change" {
  text =
    `{"entries":[{"rink":"pond","number":7,"marks":".S...X.......s..........x","was_solved":true}]}`
  var board = Board(:pond), logbook = Logbook()
  board.mark(spot("B1"), :skater)
  board.mark(spot("A2"), :cross)
  board.mark(spot("D3"), :maybe_skater)
  board.mark(spot("E5"), :maybe_cross)
  logbook.note_marks(7, Board(:pond), board, true)
  expect json.encode(logbook) == text
  expect json.decode<Logbook>(text).board_for(:pond, 7) == board
}

test "a save that has been tampered with gives a lawful board" {
  logbook = Logbook { entries: [Entry { rink: :pond, number: 1, marks: "SS?S" }] }
  expect logbook.board_for(:pond, 1).skaters() == spots("A1 D1")
}

test "a puzzle counts as solved once, and stays so after it's cleared" {
  var logbook = Logbook(), board = Board(:cove)
  board.mark(spot("A1"), :skater)
  logbook.note_marks(1, Board(:cove), board, true)
  logbook.note_marks(1, board, board, true)
  logbook.note_marks(1, board, Board(:cove), false)
  for number in 2..=20 { logbook.note_opened(:cove, number) }
  expect Rink.all.map(rink => logbook.solved_count(rink)) == [0, 1, 0, 0]
  expect logbook.entries.size == 2
}

test "every puzzle's number can be typed, with or without zeros before it and spaces round it" {
  for number in 1..=9999 {
    for typed in ["{number}", " 0{number} ", "{"0".repeat(30)}{number}", "\u{a0}{number}\t"] {
      expect parse_number(typed) == number
    }
  }
}

test "nothing else is taken for a number" {
  typed = each(
    "0",
    "000",
    "10000",
    "-3",
    "+3",
    "2.5",
    "1e3",
    "0x10",
    "1,000",
    "1 2",
    "7th",
    "sxth",
    "٣",
    " ",
    "",
    "18446744073709551617",
  )
  expect parse_number(typed) is none
}

data Game { rink: Rink, number: PuzzleNumber, marks: List<Mark>, was_solved: Bool }

fn Game.entry(self) -> Entry {
  marks = @marks.map(mark => symbol_for(mark)).join("")
  Entry { rink: @rink, number: @number, marks, was_solved: @was_solved }
}

fn save_of(entries: [Text]) -> Text { `{"entries":[` + entries.join(",") + "]}" }

fn entries_in(save: Str) -> List<Entry> { Logbook.from_save(save)?.entries else [] }

type Damage = rink | number | marks | win | no_number | twice | value | word | cut(u8)

// The last two kinds leave a save that isn't even JSON.
fn damaged(entry: Entry, damage: Damage) -> Text {
  text = json.encode(entry)
  match damage {
    :rink => text.replace(entry.rink.name, "sea")
    :number => text.replace(":{entry.number},", ":{entry.number + 9999},")
    :marks => text.replace(`"marks":`, `"marks":7,"was":`)
    :win => text.replace(`"was_solved":`, `"was_solved":"yes","was":`)
    :no_number => text.replace("number", "numbr")
    :twice => text.replace(`"marks":`, `"number":1,"marks":`)
    :value => "null"
    :word => text.replace(`"marks":`, "oops")
    :cut(at) => text[..Int(at) % text.size]
  }
}

test "a save gives back all of its sound entries, and nothing of a damaged one" (
  games: List<(Game, Damage?)>,
) {
  texts = games.map(((game, damage)) => match damage {
    some(kind) => damaged(game.entry(), kind)
    none => json.encode(game.entry())
  })

  expect entries_in(save_of(texts)) == games.filter(it => it.1 is none).map(it => it.0.entry())
}

test "an object inside an entry doesn't spoil it, and isn't taken for another entry" {
  damaged_entry = `{"rink":"sea","number":1,"after":{"rink":"pond","number":1}}`
  sound_entry = `{"rink":"pond","number":1,"marks":"S","timer":{"seconds":9}}`
  expect entries_in(save_of([damaged_entry, sound_entry]))
    == [Entry { rink: :pond, number: 1, marks: "S" }]
}

const three_entries = [
  Entry { rink: :cove, number: 3, marks: "S.S" },
  Entry { rink: :lake, number: 120, marks: "Xs", was_solved: true },
  Entry { rink: :pond, number: 2, was_solved: true },
]

test "a slip at any one character of a save costs at most the entry that it's in" {
  save = save_of(three_entries.map(entry => json.encode(entry)))
  for at in 0..save.size {
    for slip in ["", "?", "0", `"`, `\`, ",", ":", "\{", "\}", "[", "]"] {
      for rest in [save[at..], save[at + 1..]] {
        text = save[..at] + slip + rest
        for entry in three_entries {
          if text.contains(json.encode(entry)) { expect entries_in(text).has(entry) }
        }
      }
    }
  }
}

test "a save that's cut short gives back just the entries that are all there" {
  save = save_of(three_entries.map(entry => json.encode(entry)))
  for size in 0..=save.size {
    text = save[..size]
    expect entries_in(text) == three_entries.filter(entry => text.contains(json.encode(entry)))
  }
}
