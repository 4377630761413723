// The disk goes round once a day, so its four positions are named for the hours when it's in them.

pub table Hour | title: Str {
  dawn         | "Dawn"
  noon         | "Noon"
  dusk         | "Dusk"
  midnight     | "Midnight"
}

// The hour that's this many clockwise quarter turns from dawn.
pub fn Hour.after(quarters: Int) -> Hour {
  claim Int(result) == quarters.floor_mod(4)

  match quarters.floor_mod(4) {
    0 => :dawn
    1 => :noon
    2 => :dusk
    else => :midnight
  }
}

pub fn Hour.next(self) -> Hour { Hour.after(Int(self) + 1) }

// The shortest way to another hour, in clockwise quarter turns.
pub fn Hour.quarters_to(self, other: Hour) -> Int {
  claim -1 <= result <= 2 and Hour.after(Int(self) + result) == other

  (Int(other) - Int(self) + 1).floor_mod(4) - 1
}

// All four hours in the order that they come, starting with this one.
pub fn Hour.day_ahead(self) -> [Hour; 4] {
  claim every hour: Hour { result.has(hour) }

  [self, @next(), @next().next(), @next().next().next()]
}
