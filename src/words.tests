import ./player { Plan, Player }

const her = Spot { x: 30, y: 20 }

test "a lead gives its distance, and the way to it from her" {
  spots = [Spot { x: 39, y: 11 }, Spot { x: 25, y: 20 }, Spot { x: 31, y: 27 }]
  expect tell(:led_to_fruit(spots), her).text == "The reply leads to fruit: 12 NE, 5 W and 7 S."
  expect tell(:led_to_fords([her]), her).text == "You learn where to cross safely: here."
}

test "a bearing is the nearest point of the compass" (dx: i8, dy: i8) {
  if dx == 0 and dy == 0 { return }
  told = place(Spot { x: her.x + dx, y: her.y + dy }, her)
  point = ["E", "SE", "S", "SW", "W", "NW", "N", "NE"].find_where(way => told.ends_with(" {way}"))
  degrees = 45.0 * F64(point else panic("it names a point of the compass"))

  // Half of the 45 degrees between two points, and one more for the game's rounding.
  error = F64(dy).atan2(F64(dx)) - degrees.to_radians()
  expect error.cos() >= (23.5).to_radians().cos()
}

test "an introduction and a farewell name the right relatives" {
  expect tell(:introduced(:amma, :bram), her).text
    == "Amma introduces you, and Bram learns your voice anew."
  story = epilogue(:migrated([:amma, :bram, :cora, :dunn, :edda]))
  expect story.contains("Amma, Bram, Cora, Dunn and Edda fall in around you")
  expect story.ends_with("leave the plain to Fenn, Gale and Huld.")
  expect epilogue(:migrated(Name.all)).contains("the whole herd answers")
}

test "the top line counts who knows her, and says that the herd is ready just when it is" {
  plan = each(Plan { keeps: Name.all[..5] }, Plan { keeps: Name.all[..5], eats_fruit: false })
  var game = Game.new(1), player = Player.new(plan)
  while game.ending is none {
    line = goal(game).text
    if game.hour < 720 {
      known = game.herd.count(kin => game.voice() - kin.remembered <= 3)
      expect line == "Known to {known}, and the migration needs 5"
    } else {
      var trial = copy game
      trial.play(:migrate)
      expect line.contains("Press Enter") == (trial.ending is not none)
    }

    game.play(player.choose(game))
  }
}
