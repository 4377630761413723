import ../helpers/saves { save_of }
import ./helpers { id, saved_trial, spot, spots, trial_entry }
import ./logbook { Logbook, is_damaged }

// A round trip would still pass if the symbols or their order changed, but old saves would be lost.
test "a save's text doesn't change" {
  text =
    `{"entries":[{"rink":"pond","number":7,"marks":".S...X.......s..........x","was_solved":true}]}`
  var board = Board(:pond), logbook = Logbook()
  board.mark(spot("B1"), :skater)
  board.mark(spot("A2"), :cross)
  board.mark(spot("D3"), :maybe_skater)
  board.mark(spot("E5"), :maybe_cross)
  logbook.note_marks(7, Play(Board(:pond)), Play(board), true)
  expect json.encode(logbook) == text
  expect json.decode<Logbook>(text).play_for(id(:pond, 7)) == Play(board)
}

test "a trial's text doesn't change, and it's found even in a save that's cut short" {
  var logbook = Logbook()
  logbook.note_marks(7, Play(Board(:pond)), saved_trial(), false)
  text = save_of([trial_entry])
  expect json.encode(logbook) == text
  expect Logbook.from_save(each(text, text[..text.size - 2]))?.play_for(id(:pond, 7))
    == saved_trial()
}

test "a save that has been tampered with gives a lawful board" {
  entry = Entry { rink: :pond, number: 1, marks: "SS?S" }
  expect entry.play().board.skaters() == spots("A1 D1")
}

test "any unknown character among an entry's marks is read just as ? is, in a trial too" (
  drawn: Char,
  at: u8,
) {
  unknown = each(drawn, '×', '\u{301}', '\u{20ac}', '\u{10ffff}')
  if "SXsx".chars.any(it => it == unknown) { return }
  sound = each(
    Entry { rink: :pond, number: 7, marks: ".S.Sx...sS.XXS...S..x...S" },
    json.decode<Entry>(trial_entry),
  )
  index = Int(at) % 25
  readings = ["{unknown}", "?"].map(symbol => {
    marks = "{sound.marks[..index]}{symbol}{sound.marks[index + 1..]}"
    save = save_of([json.encode(Entry { ..sound, marks })])
    (Logbook.from_save(save)?.play_for(id(:pond, 7)), is_damaged(save))
  })

  expect readings[0] == readings[1]
}
