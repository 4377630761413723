// What a tap does to a spot.
import ./board { Mark }

pub table Tool | title: Str {
  skater       | "Skater"
  cross        | "Cross"
  pencil       | "Pencil"
}

// Each tool takes its own mark off again. A pencil never writes over a skater or a cross.
pub table mark_after(tool: Tool, before: Mark) -> Mark {
  :skater | :skater       => :blank
  :skater | _             => :skater
  :cross  | :cross        => :blank
  :cross  | _             => :cross
  :pencil | :blank        => :maybe_skater
  :pencil | :maybe_skater => :maybe_cross
  :pencil | :maybe_cross  => :blank
  :pencil | _             => before
}

pub proof fn a_pencil_only_touches_notes(before: Mark) {
  spec after = mark_after(:pencil, before)
  claim if before is :skater | :cross {
    after == before
  } else {
    after != before and after is not (:skater | :cross)
  }
}
