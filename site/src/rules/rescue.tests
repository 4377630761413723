import ../helpers/saves { save_of }
import ./board { Mark }
import ./entry { symbol_for }
import ./helpers { id, trial_entry }

data Game { rink: Rink, number: PuzzleNumber, marks: List<Mark>, was_solved: Bool }

fn Game.entry(self) -> Entry {
  marks = @marks.map(mark => "{symbol_for(mark)}").join("")
  Entry { rink: @rink, number: @number, marks, was_solved: @was_solved }
}

fn entries_in(save: Str) -> List<Entry> { Logbook.from_save(save)?.entries else [] }

type Damage = rink | number | marks | win | no_number | twice | value | word | cut(u8)

// The last two kinds leave a save that isn't even JSON.
fn damaged(entry: Entry, damage: Damage) -> Text {
  text = json.encode(entry)
  match damage {
    :rink => text.replace(entry.rink.name, "sea")
    :number => text.replace(":{entry.number},", ":{entry.number + 9999},")
    :marks => text.replace(`"marks":`, `"marks":7,"was":`)
    :win => text.replace(`"was_solved":`, `"was_solved":"yes","was":`)
    :no_number => text.replace("number", "numbr")
    :twice => text.replace(`"marks":`, `"number":1,"marks":`)
    :value => "null"
    :word => text.replace(`"marks":`, "oops")
    :cut(at) => text[..Int(at) % text.size]
  }
}

test "a save gives back a sound entry for each puzzle that has one, and nothing of a damaged one" (
  games: List<(Game, Damage?)>,
) {
  texts = games.map(((game, damage)) => match damage {
    some(kind) => damaged(game.entry(), kind)
    none => json.encode(game.entry())
  })

  sound = games.filter(it => it.1 is none).map(it => it.0.entry())
  var kept = List<Entry>()
  for index, entry in sound {
    // A puzzle's entry gives way to an earlier one that's as good, or to any that's better.
    if sound[..index].any(
      it => it.puzzle() == entry.puzzle() and it.was_solved == entry.was_solved
    ) {
      continue
    }

    if not entry.was_solved and sound.any(it => it.puzzle() == entry.puzzle() and it.was_solved) {
      continue
    }

    kept.push(entry)
  }

  expect entries_in(save_of(texts)) == kept
}

// Few puzzles are drawn, so that most saves have one twice. Each entry's cross is on its own spot.
test "however a save repeats its puzzles, each win counts once, and a repeat is damage" (
  drawn: List<(Bool, Bool, Bool)>,
  is_cut_short: Bool,
) {
  entries = List.filled_by(min(drawn.size, 25), at => {
    (is_pond, is_first, was_solved) = drawn[at]
    Entry {
      rink: if is_pond { :pond } else { :cove },
      number: if is_first { 1 } else { 12 },
      marks: ".".repeat(at) + "X",
      was_solved,
    }
  })

  whole = save_of(entries.map(entry => json.encode(entry)))
  save = if is_cut_short { whole[..whole.size - 1] } else { whole[..] }
  logbook = Logbook.from_save(save) else Logbook()
  var has_repeat = false
  for rink in [Rink.pond, Rink.cove] {
    var wins = 0
    for number in [1, 12] {
      rivals = entries.filter(it => it.rink == rink and it.number == number)
      kept = rivals.first_where(it => it.was_solved) else rivals.first() else continue
      expect logbook.entry_for(id(rink, number)) == kept
      if rivals.any(it => it.was_solved) { wins += 1 }
      if rivals.size > 1 { has_repeat = true }
    }

    expect logbook.solved_count(rink) == wins
  }

  expect is_damaged(save) == (has_repeat or is_cut_short)
}

test "an object inside an entry doesn't spoil it, and isn't taken for another entry" {
  damaged_entry = `{"rink":"sea","number":1,"after":{"rink":"pond","number":1}}`
  sound_entry = `{"rink":"pond","number":1,"marks":"S","timer":{"seconds":9}}`
  expect entries_in(save_of([damaged_entry, sound_entry]))
    == [Entry { rink: :pond, number: 1, marks: "S" }]
}

const three_entries = [
  Entry { rink: :cove, number: 3, marks: "S.S" },
  Entry { rink: :lake, number: 120, marks: "Xs", was_solved: true },
  Entry { rink: :pond, number: 2, was_solved: true },
]

test "a slip at any one character of a save costs at most the entry that it's in" {
  save = save_of(three_entries.map(entry => json.encode(entry)))
  for at in 0..save.size {
    for slip in ["", "?", "0", `"`, `\`, ",", ":", "\{", "\}", "[", "]"] {
      for rest in [save[at..], save[at + 1..]] {
        text = save[..at] + slip + rest
        for entry in three_entries {
          if text.contains(json.encode(entry)) { expect entries_in(text).has(entry) }
        }
      }
    }
  }
}

test "a save that's cut short gives back just the entries that are all there" {
  save = save_of(three_entries.map(entry => json.encode(entry)))
  for size in 0..=save.size {
    text = save[..size]
    expect entries_in(text) == three_entries.filter(entry => text.contains(json.encode(entry)))
  }
}

test "a trial that can't be read is damage, which costs no other entry" {
  (sound, spoiled) = each(
    (`"trial"`, `"trail"`),
    (`"supposed"`, `"suposed"`),
    (`"marks"`, `"narks"`),
    (`"trial":`, `"trial":7,"was":`),
    (`"trial":`, `"trial":null,"was":`),
    (`:3`, `:"D1"`),
    (`:3`, `:-1`),
    (`:3`, `:25`),
    // The supposition is on a firm mark, on a blank spot, or on a dot.
    (`:3`, `:1`),
    (`:3`, `:4`),
    (`".S.S.X...................","supposed":3`, `"XS.S.X...................","supposed":0`),
    // A symbol is unknown, missing or extra, a firm mark has changed, or two skaters meet.
    (".S.S.X", ".S.S.?"),
    (".S.S.X.", ".S.S.X"),
    (".S.S.X", ".S.S.X."),
    (".S.S.X", ".X.S.X"),
    (".S.S.X", ".S.SSX"),
  )
  save = save_of([trial_entry.replace(sound, spoiled), json.encode(three_entries[0])])
  expect is_damaged(save) and entries_in(save) == [three_entries[0]]
}

test "no slip in a save makes a trial's marks firm, or loses the trial without a warning" {
  save = save_of([trial_entry])
  for at in 0..save.size {
    for slip in ["", "?", "0", `"`, `\`, ",", ":", "\{", "\}", "[", "]"] {
      for rest in [save[at..], save[at + 1..]] {
        text = save[..at] + slip + rest
        for entry in entries_in(text) {
          play = entry.play()
          expect play.way_back().rink.spots().count(it => play.way_back().marks.at(it).counts())
            <= 1
          expect play.trial is not none or is_damaged(text)
        }
      }
    }
  }
}
