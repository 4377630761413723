// Saving, sharing a save between tabs, and opening one that's old or damaged.
import test_tabs { BrowserTab, TabStorageArea, css, open_blank_tab, wait }
import ../helpers/saves { entry_of, save_of, save_of_marks }
import ../helpers/steps {
  drawn_crosses, drawn_skaters, ice, marks_on, message, open_game, open_on_save, save_unheard,
  stored_save, tap, trial_words,
}

with test_tabs

test "an undo is saved like any other move" {
  tab = open_game()
  tap(tab, "A1 E5")
  tab.click("Undo")
  tab.reload()
  expect message(tab)[0] == "1 of 6 skaters seated"
}

test "two tabs share their marks, and neither can undo the other's" {
  (first, second) = (open_game(), open_game())
  tap(first, "A1")
  wait(1s)
  tap(second, "E5")
  expect drawn_skaters(first) == "A1 E5" and first.is_disabled("Undo")
}

test "two tabs on different puzzles keep their own moves, and neither loses the other's save" {
  (first, second) = (open_game(), open_game())
  second.click("Next puzzle")
  for (tab, place) in [(first, "A1"), (second, "C3"), (first, "E5")] {
    tap(tab, place)
    wait(1s)
  }

  expect drawn_skaters(second) == "C3" and second.is_enabled("Undo")
  second.reload()
  expect second.is_visible("No. 1") and drawn_skaters(second) == "A1 E5"
  second.click("Next puzzle")
  expect drawn_skaters(second) == "C3"
}

test "a tab that missed another's save catches up at its next move, and erases nothing" {
  set_time_limit(120s)
  tab = open_game()
  tap(tab, "A1")
  save_unheard(tab, save_of_marks("pond", 1, "S.S.S"))
  tab.click(each(ice(), "Undo", "Clear the ice"))
  expect message(tab)[0] == "3 of 6 skaters seated" and tab.is_disabled("Undo")
  tab.reload()
  expect drawn_skaters(tab) == "A1 C1 E1"
}

test "a tab that missed another's save catches up as it opens that puzzle" {
  tab = open_game()
  save_unheard(tab, save_of_marks("pond", 2, "S.S"))
  tab.click("Next puzzle")
  expect drawn_skaters(tab) == "A1 C1" and tab.is_disabled("Undo")
}

test "a first move erases nothing that an earlier version's tab has just saved" {
  tab = open_game()
  tab.store(:local, "logbook", save_of_marks("pond", 1, "S"))
  wait(1s)
  tap(tab, "E5")
  expect drawn_skaters(tab) == "A1"
}

test "marks that couldn't be saved stay on the ice, and go in with a later move" {
  tab = open_game()
  tab.set_storage_full(true)
  tap(tab, "A1 C3")
  tab.set_storage_full(false)
  tap(tab, "E1")
  tab.reload()
  expect drawn_skaters(tab) == "A1 E1 C3"
}

test "the game goes on when nothing can be saved, or what was saved is nonsense" {
  tab = open_game()
  tab.store(each(TabStorageArea.local, TabStorageArea.unsent), "logbook", "nonsense")
  tab.reload()
  tab.set_storage_full(true)
  tap(tab, "A1 C3")
  expect message(tab)[0] == "2 of 6 skaters seated"
}

// Stet brings this area back after a crash, and no other. slow/crash.mjs tries a real one.
test "marks are saved where they outlast a crash" {
  tab = open_game()
  tap(tab, "A1 C1")
  expect (stored_save(tab) else "").contains(`"marks":"S.S......................"`)
}

test "an earlier version's save is carried over whole, and left as it was" {
  set_time_limit(120s)
  old_text = save_of([
    entry_of("cove", 3, marks: "S.S"),
    entry_of("pond", 2, was_solved: true),
    entry_of("pond", 1, marks: ".S.S.....S...S...S"),
  ])
  tab = open_blank_tab()
  tab.store(:local, "logbook", old_text)
  tab.visit("/")
  tap(tab, "E5")
  tab.reload()
  expect message(tab)[1].ends_with("You've solved 2 puzzles on the pond.")
  tab.click("Cove 6×6")
  expect tab.is_visible("No. 3") and message(tab)[0] == "2 of 9 skaters seated"
  expect tab.stored(:local, "logbook") == old_text
}

const partly_read = "Part of your save couldn't be read."
const not_read = "Your save couldn't be read."

fn warnings(tab: BrowserTab) -> List<Str> {
  [partly_read, not_read].filter(sentence => tab.screen().contains(sentence))
}

fn among_sound_entries(second: Str) -> List<Text> {
  [
    entry_of("cove", 3, marks: "S.S"),
    second,
    entry_of("pond", 2, was_solved: true),
    entry_of("pond", 1, marks: "S"),
  ]
}

test "a damaged entry costs no other puzzle its marks or its win, and the page says so" {
  set_time_limit(120s)
  damaged = each(entry_of("pond", 10000, marks: "S"), entry_of("sea", 1), "7")
  text = save_of(among_sound_entries(damaged))
  area = each(TabStorageArea.unsent, TabStorageArea.local)
  tab = open_on_save(text, area: area)
  expect tab.is_visible("No. 1") and drawn_skaters(tab) == "A1"
  expect warnings(tab) == [partly_read]
  tap(tab, "E5")
  tab.reload()
  expect drawn_skaters(tab) == "A1 E5" and warnings(tab) == []
  tab.click("Cove 6×6")
  expect tab.is_visible("No. 3") and message(tab)[0] == "2 of 9 skaters seated"
  tab.click("Pond 5×5")
  tap(tab, "A1 B1 D1 E2 D3 C4")
  expect message(tab)[1].ends_with("You've solved 2 puzzles on the pond.")
  expect tab.stored(:unsent, "logbook.unread") == text
  if area == :local { expect tab.stored(:local, "logbook") == text }
}

test "the page says that a save is nonsense each time it opens on it, until a move is saved" {
  set_time_limit(120s)
  tab = open_on_save("nonsense", area: each(TabStorageArea.unsent, TabStorageArea.local))
  expect tab.is_visible("No. 1") and tab.is_disabled("Clear the ice")
  expect warnings(tab) == [not_read]
  tab.click("Dismiss")
  wait(1s)
  expect warnings(tab) == []
  tab.reload()
  wait(1m)
  expect warnings(tab) == [not_read]
  tap(tab, "E5")
  tab.reload()
  expect warnings(tab) == [] and tab.stored(:unsent, "logbook.unread") == "nonsense"
}

test "a second damaged save is reported too, and its text replaces the first one's" {
  tab = open_on_save("first nonsense")
  expect warnings(tab) == [not_read]
  tap(tab, "A1")
  expect tab.stored(:unsent, "logbook.unread") == "first nonsense"
  save_unheard(tab, "second nonsense")
  tab.reload()
  expect warnings(tab) == [not_read] and tab.stored(:unsent, "logbook.unread") == "second nonsense"
}

test "the page gives no warning when there's no save, or a sound one" {
  set_time_limit(120s)
  expect warnings(open_game()) == []
  text = save_of(each([], among_sound_entries(entry_of("lake", 9999))))
  tab = open_on_save(text, area: each(TabStorageArea.unsent, TabStorageArea.local))
  expect warnings(tab) == [] and tab.stored(:unsent, "logbook.unread") is none
}

test "a save whose list has lost its name isn't taken for an empty one" {
  tab = open_on_save(save_of_marks("pond", 1, "S").replace("entries", "entriez"))
  expect drawn_skaters(tab) == "A1" and warnings(tab) == [partly_read]
}

test "a trial that can't be read is reported, and none of its marks is shown" {
  text = save_of([
    entry_of("cove", 3, marks: "S.S"),
    entry_of("pond", 1, marks: ".".repeat(25), trial: "S.S.. ..... ..... ..... .....", supposed: 1),
  ])
  tab = open_on_save(text)
  expect warnings(tab) == [partly_read]
  expect message(tab)[0] == "2 of 9 skaters seated"
  tab.click("Pond 5×5")
  expect tab.is_disabled("Clear the ice") and tab.stored(:unsent, "logbook.unread") == text
}

const crossed_entry = entry_of("pond", 1, marks: "X...X ..... ..... ..... .....", was_solved: false)

const solved_entry = entry_of("pond", 1, marks: ".S.S. ....S ...S. ..S.. ....S", was_solved: true)

fn expect_one_win(tab: BrowserTab) {
  expect tab.is_visible("No. 1") and drawn_skaters(tab) == "B1 D1 E2 D3 C4 E5"
  expect message(tab)[1].ends_with("You've solved 1 puzzle on the pond.")
}

test "a second entry for a puzzle neither costs its win nor counts it twice, and is reported" {
  set_time_limit(120s)
  text = save_of(
    each([crossed_entry, solved_entry], [solved_entry, crossed_entry], [solved_entry, solved_entry])
  )
  tab = open_on_save(text)
  expect_one_win(tab)
  expect warnings(tab) == [partly_read]
  tab.click("Next puzzle")
  tab.click("Previous puzzle")
  tab.reload()
  expect_one_win(tab)
  expect warnings(tab) == [] and tab.stored(:unsent, "logbook.unread") == text
}

test "a second entry that turns up while the page is open is reported before it's saved over" {
  tab = open_game()
  text = save_of([crossed_entry, solved_entry])
  tab.store(:unsent, "logbook", text, is_heard: each(true, false))
  tab.click("Next puzzle")
  tab.click("Previous puzzle")
  expect_one_win(tab)
  expect tab.count(css(".toast")) == 1 and warnings(tab) == [partly_read]
  expect tab.stored(:unsent, "logbook.unread") == text
}

test "of a puzzle's unsolved entries, the first is kept" {
  tab = open_on_save(save_of([
    entry_of("pond", 1, marks: "X"),
    entry_of("pond", 3, marks: "..X"),
    entry_of("pond", 1, marks: "....X"),
  ]))
  expect warnings(tab) == [partly_read]
  expect tab.is_visible("No. 3") and drawn_crosses(tab) == "C1"
  tab.click("Previous puzzle")
  tab.click("Previous puzzle")
  expect tab.is_visible("No. 1") and drawn_crosses(tab) == "A1"
}

test "the same number on two rinks is two puzzles" {
  tab = open_on_save(save_of([entry_of("cove", 1, marks: "S"), solved_entry]))
  expect_one_win(tab)
  expect warnings(tab) == []
}

test "an unknown symbol of any size leaves just its own spot blank, with no warning" {
  set_time_limit(120s)
  unknown = each("×", "é", "\u{fffd}", "\u{1f600}")
  tab = open_on_save(save_of_marks("pond", 1, "{unknown}S.S. ....S X.... ..... ....."))
  expect marks_on(tab) == "B1 skater, D1 skater, E2 skater, A3 cross"
  expect warnings(tab) == []
}

const won_trial_entry = entry_of(
  "pond",
  1,
  marks: ".S.S. ....S ...S. ..S.. .....",
  was_solved: false,
  trial: ".S.S. ....S ...S. ..S.. ....S",
  supposed: 24,
)

test "a saved trial that has the whole answer opens as a win, and stays one" {
  set_time_limit(120s)
  tab = open_game()
  save_unheard(tab, save_of([won_trial_entry]))
  tab.reload()
  for _ in 0..2 {
    expect_one_win(tab)
    expect marks_on(tab) == "B1 skater, D1 skater, E2 skater, D3 skater, C4 skater, E5 skater"
    expect trial_words(tab) == [] and warnings(tab) == []
    expect stored_save(tab) == save_of([solved_entry])
    tab.reload()
  }
}

test "however an answer reaches the ice from a save, it's counted, and no trial is left" {
  set_time_limit(120s)
  entry = each(
    won_trial_entry,
    won_trial_entry.replace("false", "true"),
    solved_entry.replace("true", "false"),
  )
  tab = open_game()
  match each("an earlier version", "stepping", "another tab") {
    "an earlier version" => {
      tab.store(:local, "logbook", save_of([entry]))
      tab.reload()
    }
    "stepping" => {
      tab.click("Next puzzle")
      tab.store(:unsent, "logbook", save_of([entry]))
      tab.click("Previous puzzle")
    }
    else => tab.store(:unsent, "logbook", save_of([entry]))
  }

  expect message(tab)[1].ends_with("You've solved 1 puzzle on the pond.")
  expect trial_words(tab) == [] and stored_save(tab) == save_of([solved_entry])
}

test "the warning covers neither the ice nor its controls" {
  tab = open_on_save(save_of(among_sound_entries("7")))
  tab.click("Hint")
  for (width, height) in [(320, 640), (390, 800), (861, 600), (1280, 600)] {
    tab.resize(width, height)
    wait(1s)
    warning = tab.bounding_box(css(".toast"))
    expect 0.0 <= warning.x and warning.x + warning.width <= F64(width)
    for part in tab.bounding_boxes(css("#ice, .masthead button, .toolbar button")) {
      expect not warning.overlaps(part)
    }

    // A phone's page scrolls, and a laptop's doesn't.
    if width > 860 { expect not warning.overlaps(tab.bounding_box(css("aside"))) }
  }
}
