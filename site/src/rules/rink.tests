import ./helpers { spot, spots }

fn outline(rink: Rink) -> Text {
  symbols = rink.spots().map(it => if rink.is_on_disk(it) { "o" } else { "." })
  symbols.chunks(rink.side).map(row => row.join("")).join(" ")
}

test outline {
  :pond  => "..... .ooo. .ooo. .ooo. ....."
  :cove  => "...... ..oo.. .oooo. .oooo. ..oo.. ......"
  :lake  => "....... ..ooo.. .ooooo. .ooooo. .ooooo. ..ooo.. ......."
  :fjord => "........ ..oooo.. .oooooo. .oooooo. .oooooo. .oooooo. ..oooo.. ........"
}

test "the disk turns clockwise, and the fixed ice stays" {
  expect Hour.all.map(hour => Rink.pond.place_of(spot("B2"), hour)) == spots("B2 D2 D4 B4")
  expect Hour.all.map(hour => Rink.cove.place_of(spot("C2"), hour)) == spots("C2 E3 D5 B4")
  expect Hour.all.map(hour => Rink.cove.place_of(spot("B2"), hour)) == spots("B2 B2 B2 B2")
}

test "a line keeps its fixed ice, and is lent other spots by the disk" {
  expect Rink.pond.spots_in(:row(1), :dawn) == spots("A2 B2 C2 D2 E2")
  expect Rink.pond.spots_in(:row(1), :noon) == spots("A2 B2 E2 B3 B4")
  expect Rink.pond.spots_in(:column(1), :dusk) == spots("B1 D2 D3 D4 B5")
}

test "a spot on the rim meets fixed ice all the way round, but never at a corner" {
  met = Rink.pond.spots().filter(other => Rink.pond.ever_meet(spot("C2"), other))
  expect met == spots("C1 B2 D2 A3 C3 E3 C5")
}
