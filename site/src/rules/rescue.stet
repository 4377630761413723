// Reads a save, and rescues what it can from one that's damaged.
part of logbook

// Keeps an entry for each puzzle that has a readable one. It's none if a damaged save has none.
pub fn Logbook.from_save(text: Str) -> Logbook? {
  claim if result is some(logbook) { has_no_repeats(logbook.entries) }

  if read_whole(text) is some(whole) { return whole }
  entries = entry_texts(text).filter_map(it => json.try_decode<Entry>(it)).filter(Entry.is_sound)
  if entries.is_empty() { none } else { Logbook { entries: one_for_each_puzzle(entries) } }
}

pub fn is_damaged(save: Str) -> Bool {
  claim if json.try_decode<Logbook>(save) is some(listed) and not has_no_repeats(listed.entries) {
    result
  }

  read_whole(save) is none
}

// Without the first test, a save whose list had lost its name would pass for an empty one.
fn read_whole(save: Str) -> Logbook? {
  if not save.contains(`"entries"`) { return none }
  logbook = try json.try_decode<Logbook>(save)
  if logbook.entries.all(Entry.is_sound) and not repeats_a_puzzle(logbook.entries) {
    logbook
  } else {
    none
  }
}

// A save whose entries haven't been read yet, so that a damaged one can't spoil the rest.
data Listing is Json { entries: List<json.RawJson> }

fn entry_texts(save: Str) -> List<Text> {
  if json.try_decode<Listing>(save) is some(listing) { return listing.entries.map(it => it.json()) }

  // The list itself is broken. No entry is saved with a brace inside it, so braces still find them.
  save.split('{').list().filter_map(part => "\{{part[..try part.find('}')]}\}")
}

// There's no telling which entry is true, so it's the first that's solved, or else the first.
spec fn index_to_keep(entries: [Entry], puzzle: PuzzleId) -> Int? {
  entries.find_where(it => it.puzzle() == puzzle and it.was_solved)
    else entries.find_where(it => it.puzzle() == puzzle)
}

fn one_for_each_puzzle(entries: [Entry]) -> List<Entry> {
  claim has_no_repeats(result)
  claim every kept in result {
    index_to_keep(entries, kept.puzzle()) is some(index) and entries[index] == kept
  }

  // No puzzle is lost, and no win.
  claim every entry in entries {
    any kept in result {
      kept.puzzle() == entry.puzzle() and (kept.was_solved or not entry.was_solved)
    }
  }

  var chosen = Map<PuzzleId, Int>()
  for index, entry in entries {
    invariant every puzzle: PuzzleId {
      chosen.get(puzzle) == index_to_keep(entries[..index], puzzle)
    }

    if chosen.get(entry.puzzle()) is some(rival)
        and (entries[rival].was_solved or not entry.was_solved) {
      continue
    }

    chosen[entry.puzzle()] = index
  }

  var kept = List<Entry>()
  for index, entry in entries {
    invariant has_no_repeats(kept)
    invariant every it in kept {
      chosen.get(it.puzzle()) is some(at) and at < index and entries[at] == it
    }

    invariant every at in 0..index {
      if chosen.get(entries[at].puzzle()) == at { kept.has(entries[at]) }
    }

    if chosen.get(entry.puzzle()) == index { kept.push(entry) }
  }

  kept
}

fn repeats_a_puzzle(entries: [Entry]) -> Bool {
  claim result == not has_no_repeats(entries)

  var seen = Set<PuzzleId>()
  for index, entry in entries {
    invariant every puzzle: PuzzleId {
      seen.has(puzzle) == any at in 0..index { entries[at].puzzle() == puzzle }
    }

    if seen.has(entry.puzzle()) { return true }
    seen.add(entry.puzzle())
  }

  false
}
