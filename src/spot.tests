const origin = Spot { x: 0, y: 0 }

expect origin.distance(Spot { x: -3, y: 4 }) == 5
expect origin.around(1).size == 9
expect origin.between(origin).is_empty() and origin.between(Spot { x: 1, y: 1 }).is_empty()
expect origin.between(Spot { x: -3, y: 1 }) == [Spot { x: -1, y: 0 }, Spot { x: -2, y: 1 }]

expect [(9, 1), (5, -4), (0, -2), (-3, 5)].map(((x, y)) => origin.bearing(Spot { x, y }))
  == ["E", "NE", "N", "SW"]

test "a line has no gaps" (x: i8, y: i8) {
  end = Spot { x, y }
  var last = origin
  for cell in origin.between(end) + [end] {
    expect last.distance(cell) <= 1
    last = cell
  }
}
