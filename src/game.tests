// Returns a game on open ground, with a thicket north of the nest and a river from column 40 to 42.
fn clearing() -> Game {
  ground = Land.filled_by(at => {
    if 40 <= at.x <= 42 {
      :river
    } else if at == land.nest.next(:north) {
      :thicket
    } else {
      :meadow
    }
  })

  Game { ..Game.new(1), land: ground }
}

fn Game.repeat(edit self, action: Action, times: Int) {
  for _ in 0..times { @play(action) }
}

test "a step takes an hour, or two into a thicket" {
  var game = clearing()
  game.play(:walk(:north))
  expect game.spot == Spot { x: 36, y: 6 } and game.hour == 2
  game.play(:walk(:west))
  expect game.spot == Spot { x: 35, y: 6 } and game.hour == 3
}

test "she stops at a river and at the floodplain's edge, and loses no time there" {
  var game = clearing()
  game.repeat(:walk(:east), 9)
  game.repeat(:walk(:north), 9)
  expect game.spot == Spot { x: 39, y: 0 } and game.hour == 10
}

test "she sees less from a thicket" {
  var game = clearing()
  there = Spot { x: 36, y: 3 }
  expect game.can_see(there)
  game.play(:walk(:north))
  expect not game.can_see(there)
}
