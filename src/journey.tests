// Takes journeys and waits in staged games. journey_model.tests compares any of them with a model.
import ./game { is_same_year, marked, meadow, moved, on_ground, staged, with_belly, with_plant }
import ./land
import ./relative { Name, Relative }

fn in_thickets(hour: Int, starved: Int) -> Game {
  with_belly(on_ground(meadow(hour), _ => :thicket), -starved)
}

// She's beside Cora's mark, and Cora is really this many cells east of her.
fn missing_cora(hour: Int, cells: Int, others: [Relative] = []) -> Game {
  cora = marked(:cora, Spot { x: 36 + cells, y: 7 }, land.nest.next(:east))
  staged(hour, her: land.nest, [cora] + others)
}

// ## Getting there

test "she follows Gale's mark across the ford, and the year is as it would be by hand" {
  var game = Game.new(7)
  game.play(:call)
  var by_hand = copy game
  for key in "lllljjjjjjjjjjljlllllllllljlllll".chars {
    by_hand.play(:walk(if key == 'l' { :east } else { :south }))
  }

  trip = go(edit game, :relative(:gale))
  expect trip.stop == :arrived(:relative(:gale)) and trip.hours == 37 and game.body.hearts == 3
  expect is_same_year(game, by_hand)
}

test "she goes on from beside its place if she can see the relative from there" {
  // From the thickets she sees only two cells, until she steps out of them beside the mark.
  var game = staged(0, land.nest, [marked(:cora, Spot { x: 44, y: 7 }, Spot { x: 40, y: 7 })])
  game = on_ground(game, at => if at.x < 39 { :thicket } else { :meadow })
  trip = go(edit game, :relative(:cora))
  expect trip.stop == :arrived(:relative(:cora)) and trip.crossed.has(Spot { x: 39, y: 7 })
}

test "fruit that she finds in the step that arrives is reported too" {
  fruit = Spot { x: 36, y: 38 }
  var game = with_plant(meadow(), fruit, :fruit, is_known: false)
  trip = go(edit game, :pass)
  expect trip.stop == :arrived(:pass) and trip.fruit == [fruit] and trip.hours == 29
}

test "a journey of no hours leaves the year alone" {
  var game = moved(meadow(), land.pass)
  game.play(:call)
  before = copy game
  expect go(edit game, :pass) == Trip { stop: :arrived(:pass) } and is_same_year(game, before)
}

test "a journey from deep water is refused, though the bank is a step away" {
  var game = on_ground(meadow(), at => if at == land.nest { :river } else { :meadow })
  expect go(edit game, :pass) == Trip { stop: :in_deep_water } and game.hour == 0
}

test "she stops when the one that she's following wades out of her reach" {
  var cora = marked(:cora, Spot { x: 25, y: 36 }, Spot { x: 25, y: 36 })
  cora.set_out()
  var game = staged(730, Spot { x: 21, y: 36 }, [cora])
  game = on_ground(game, at => if 26 <= at.x <= 28 { :river } else { :meadow })
  trip = go(edit game, :relative(:cora))
  expect trip.stop == :no_safe_way(:relative(:cora)) and trip.hours == 2
}

// ## Hunger on the way

test "she stops before a step that hunger would cost a heart in, however long that step is" {
  (starved, hours) = each((19, 4), (20, 2), (21, 2), (22, 0), (23, 0))
  var game = in_thickets(hour: 0, starved)
  trip = go(edit game, :pass)
  expect trip.stop == :hunger and trip.hours == hours and game.body.hearts == 3
}

test "she stops for hunger though the new season would heal the heart" {
  var game = in_thickets(hour: each(238, 239), starved: 22)
  expect go(edit game, :pass) == Trip { stop: :hunger }
}

test "hunger doesn't stop a step that winter cuts short before it costs a heart" {
  var game = in_thickets(hour: 959, starved: 22)
  trip = go(edit game, :pass)
  expect trip.stop == :year_over and trip.hours == 1 and game.body.hearts == 3
}

// Amma walks on ahead to the pass, so her row of 1 hour never gets shorter.
test "hunger is the reason that she stops, if the journey is overdue at that step too" {
  (starved, stop) = each((13, Stop.overdue(:relative(:amma))), (14, :hunger))
  ahead = Spot { x: 36, y: 9 }
  var amma = marked(:amma, ahead, ahead)
  amma.set_out()
  var game = with_belly(staged(hour: 730, her: land.nest, [amma]), -starved)
  trip = go(edit game, :relative(:amma))
  expect trip.stop == stop and trip.hours == 9
}

// ## Whether she calls

test "she stops beside a mark that turns out to be empty, and doesn't go on to the range" {
  var game = staged(0, land.nest, [marked(:cora, Name.cora.range, Spot { x: 46, y: 7 })])
  trip = go(edit game, :relative(:cora))
  expect trip.stop == :no_answer(:cora) and game.spot == Spot { x: 45, y: 7 }
  expect game.herd[0].mark is none
}

test "she calls up to summer's last hour, which sends nobody to the pass, and not after it" {
  (hour, hours) = each((718, 2), (719, 2), (720, 0), (959, 0))
  var game = missing_cora(hour, cells: 15)
  trip = go(edit game, :relative(:cora))
  expect trip.hours == hours and not game.herd[0].is_migrating
  expect trip.stop == if hours == 0 { :out_of_sight(:relative(:cora)) } else { :news }
}

test "she calls for one that's three notes behind, and not for one that's four" {
  notes = each(3, 4)
  var game = staged(0, land.nest, missing_cora(0, cells: 15).herd, notes)
  expect go(edit game, :relative(:cora)).replies.is_empty() == (notes == 4)
}

test "she doesn't call if hunger would cost a heart in those two hours" {
  (starved, hours) = each((21, 2), (22, 0), (23, 0))
  var game = with_belly(missing_cora(hour: 0, cells: 15), -starved)
  trip = go(edit game, :relative(:cora))
  expect trip.stop == :hunger and trip.hours == hours and game.body.hearts == 3
}

test "she doesn't call if the step to the place finds fruit" {
  fruit = Spot { x: 38, y: 7 }
  var game = moved(missing_cora(hour: 0, cells: 15), land.nest.next(:west))
  game = with_plant(game, fruit, :fruit, is_known: false)
  expect go(edit game, :relative(:cora)) == Trip {
    kind: :walk,
    stop: :out_of_sight(:relative(:cora)),
    hours: 1,
    crossed: [land.nest.next(:west)],
    fruit: [fruit],
  }
}

test "the news of a turn before the journey doesn't keep her from calling" {
  var game = moved(missing_cora(hour: 0, cells: 15), land.nest.next(:west))
  game.play(:eat)
  game = moved(game, land.nest)
  expect game.news == [:nothing_to_eat]
  expect go(edit game, :relative(:cora)).stop == :arrived(:relative(:cora))
}

// ## After a call

test "she has arrived if the call brings that relative to her side, though the meeting is news" {
  var game = staged(0, land.nest, missing_cora(0, cells: 3).herd, notes: 1)
  game = on_ground(game, _ => :thicket)
  trip = go(edit game, :relative(:cora))
  expect trip.stop == :arrived(:relative(:cora))
    and trip.hours == 2
    and game.news.has(:met([:cora]))
}

test "another's answer doesn't keep the journey going" {
  var game = missing_cora(hour: 0, cells: 30, [Relative.new(:dunn, Spot { x: 26, y: 7 })])
  expect go(edit game, :relative(:cora))
    == Trip { kind: :call, stop: :no_answer(:cora), hours: 2, replies: [:answered([:dunn])] }
}

test "she stops after an answer from where she has no safe way to go" {
  var game = on_ground(missing_cora(0, cells: 15), at => if at.x == 45 { :river } else { :meadow })
  trip = go(edit game, :relative(:cora))
  expect trip.stop == :no_safe_way(:relative(:cora)) and trip.hours == 2
}

test "fruit that an answer led to doesn't stop her as she crosses it, and other fruit does" {
  (lead, other) = (Spot { x: 44, y: 7 }, Spot { x: 41, y: 5 })
  var game = with_plant(missing_cora(hour: 0, cells: 15), lead, :fruit, is_known: false)
  var richer = with_plant(game, other, :fruit, is_known: false)
  trip = go(edit game, :relative(:cora))
  expect trip.stop == :arrived(:relative(:cora)) and trip.crossed.has(lead) and trip.fruit == []

  shorter = go(edit richer, :relative(:cora))
  expect shorter.replies == [:answered([:cora]), :led_to_fruit([lead])]
  expect shorter.stop == :found_fruit and shorter.fruit == [other]
}

// ## Waits

test "a wait doesn't stop for food that fitted already" {
  var game = with_plant(meadow(), land.nest, :ferns)
  expect wait(edit game) == Trip { kind: :wait, stop: :day_over, hours: 24 }
}

test "a wait stops for winter" {
  var game = meadow(hour: 955)
  expect wait(edit game) == Trip { kind: :wait, stop: :year_over, hours: 5 }
}

test "a wait stops for hunger though the new season would heal the heart" {
  var game = in_thickets(hour: 236, starved: 20)
  expect wait(edit game) == Trip { kind: :wait, stop: :hunger, hours: 3 }
}
