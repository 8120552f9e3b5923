// Returns her voice after a season of eating this whenever she has room.
fn voice_on(food: Food) -> Depth {
  var body = Body.new()
  for _ in 0..calendar.hours_per_season {
    if body.has_room_for(food) { body.eat(food) }
    body.digest_an_hour()
  }

  body.grow_a_season()
  body.voice()
}

expect voice_on(:ferns) == 1 and voice_on(:fruit) == 4

test "each day on an empty belly costs a heart, and a season heals one" {
  var body = Body.new()
  for _ in 0..96 + 23 { body.digest_an_hour() }
  expect body.belly == 0 and body.hearts == 3
  for _ in 0..25 { body.digest_an_hour() }
  expect body.hearts == 1
  body.grow_a_season()
  expect body.hearts == 2
}

test "ferns give 36 hours and a tenth of a note, and fruit 48 hours and seven tenths" {
  (food, hours, tenths) = each((Food.ferns, 36, 1), (Food.fruit, 48, 7))
  var body = Body { belly: 144 - hours }
  expect body.has_room_for(food) and not Body { belly: 145 - hours }.has_room_for(food)
  body.eat(food)
  expect body.belly == 144 and body.growth == tenths
}

test "a meal starts the count of hungry hours again" {
  var body = Body { belly: 0 }
  for _ in 0..23 { body.digest_an_hour() }
  body.eat(:ferns)
  for _ in 0..36 + 23 { body.digest_an_hour() }
  expect body.hearts == 3
  body.digest_an_hour()
  expect body.hearts == 2
}
