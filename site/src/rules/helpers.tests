import ./grid { Spot }

// Reads a name such as "B3", which is the second column of the third row.
pub fn spot(name: Str) -> Spot { Spot { row: Int(name[1] - '1'), column: Int(name[0] - 'A') } }

pub fn spots(names: Str) -> List<Spot> { names.words().list().map(name => spot(name)) }
