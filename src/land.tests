pub fn every_spot() -> List<Spot> { List.filled_by(width * height, spot_of) }

fn generated(seed: u32) -> Land {
  var rng = random.new(seed)
  Land.generate(edit rng)
}

test "every row crosses two rivers, and the nest is in a clearing" (seed: u32) {
  land = generated(seed)
  expect land.at(nest) is :meadow
  for y in 0..height {
    row = List.filled_by(width, x => if land.is_dry(Spot { x, y }) { "." } else { "~" }).join("")
    expect row.split('.').filter(part => not part.is_empty()) == ["~~~", "~~~"]
  }
}

test "a floodplain has plenty of both forest and meadow" (seed: u32) {
  cells = generated(seed).cells
  expect cells.count(cell => cell.foliage > 0) > cells.size / 5
  expect cells.count(cell => cell is :meadow) > cells.size / 5
}

test "a thicket casts a shadow, which a deeper call gets through" {
  land = Land.filled_by(spot => if 12 <= spot.x < 18 { :thicket } else { :meadow })
  (caller, behind, beside) = (Spot { x: 5, y: 5 }, Spot { x: 20, y: 5 }, Spot { x: 5, y: 20 })
  expect land.sound_path(caller, behind) == SoundPath { distance: 15, foliage: 12 }
  expect land.call_reaches(caller, beside, 0) and not land.call_reaches(caller, behind, 0)
  expect not land.call_reaches(caller, behind, 3) and land.call_reaches(caller, behind, 4)
}

test "each of the six fords goes from bank to bank" (seed: u32) {
  land = generated(seed)
  expect land.fords.size == 6
  for ford in land.fords {
    row = [-2, -1, 0, 1, 2].map(dx => Spot { ..ford.middle, x: ford.middle.x + dx })
    expect row.map(at => land.is_dry(at)) == [true, false, false, false, true]
    expect row.all(at => ford.has(at) != land.is_dry(at))
  }
}
