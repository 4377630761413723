// The text of a save. It's written out here, and not by the code that saves.

pub fn save_of(entries: [Text]) -> Text { `{"entries":[` + entries.join(",") + "]}" }

// An entry has only the fields that it's given. Its marks go row by row as they lie at dawn, and
// may have spaces between the rows.
pub fn entry_of(
  rink: Str,
  number: Int,
  marks: Str? = none,
  was_solved: Bool? = none,
  trial: Str? = none,
  supposed: Int? = none,
) -> Text {
  var text = "\{\"rink\":\"{rink}\",\"number\":{number}"
  if marks is some(rows) { text.add(",\"marks\":\"{rows.replace(" ", "")}\"") }
  if was_solved is some(is_counted) { text.add(",\"was_solved\":{is_counted}") }
  if trial is some(rows) { text.add(",\"trial\":\"{rows.replace(" ", "")}\"") }
  if supposed is some(index) { text.add(",\"supposed\":{index}") }
  text + "}"
}

// A save with nothing but one puzzle's marks.
pub fn save_of_marks(rink: Str, number: Int, marks: Str) -> Text {
  save_of([entry_of(rink, number, marks: marks)])
}

expect save_of_marks("cove", 3, "S. .X")
  == `{"entries":[{"rink":"cove","number":3,"marks":"S..X"}]}`
