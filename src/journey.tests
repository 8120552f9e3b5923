import ./game {
  Action, after_eating, is_same_year, meadow, moved, on_ground, staged, with_belly, with_plant,
}
import ./land
import ./player { Plan, Player }
import ./relative { Name, Relative }
import ./way { all_goals, modeled_cost, modeled_ends }

fn marked(name: Name, at: Spot, mark: Spot) -> Relative {
  var kin = Relative.new(name, at)
  kin.mark = mark
  kin
}

test "she follows Gale's mark across the ford, and the year is as it would be by hand" {
  var game = Game.new(7)
  game.play(:call)
  var by_hand = copy game
  for key in "lllljjjjjjjjjjljlllllllllljlllll".chars {
    by_hand.play(:walk(if key == 'l' { :east } else { :south }))
  }

  trip = go(edit game, :relative(:gale))
  expect trip.stop == :arrived(:relative(:gale)) and trip.hours == 37 and game.body.hearts == 3
  expect is_same_year(game, by_hand)
}

test "she stops beside a mark that turns out to be empty, and doesn't go on to the range" {
  var game = staged(0, land.nest, [marked(:cora, Name.cora.range, Spot { x: 46, y: 7 })])
  trip = go(edit game, :relative(:cora))
  expect trip.stop == :no_answer(:cora) and game.spot == Spot { x: 45, y: 7 }
  expect game.herd[0].mark is none
}

test "she goes on from beside its place if she can see the relative from there" {
  // From the thickets she sees only two cells, until she steps out of them beside the mark.
  var game = staged(0, land.nest, [marked(:cora, Spot { x: 44, y: 7 }, Spot { x: 40, y: 7 })])
  game = on_ground(game, at => if at.x < 39 { :thicket } else { :meadow })
  trip = go(edit game, :relative(:cora))
  expect trip.stop == :arrived(:relative(:cora)) and trip.crossed.has(Spot { x: 39, y: 7 })
}

test "she stops when the one that she's following wades out of her reach" {
  var cora = marked(:cora, Spot { x: 25, y: 36 }, Spot { x: 25, y: 36 })
  cora.set_out()
  var game = staged(730, Spot { x: 21, y: 36 }, [cora])
  game = on_ground(game, at => if 26 <= at.x <= 28 { :river } else { :meadow })
  trip = go(edit game, :relative(:cora))
  expect trip.stop == :no_safe_way(:relative(:cora)) and trip.hours == 2
}

test "fruit that she finds in the step that arrives is reported too" {
  fruit = Spot { x: 36, y: 38 }
  var game = with_plant(meadow(), fruit, :fruit, is_known: false)
  trip = go(edit game, :pass)
  expect trip.stop == :arrived(:pass) and trip.fruit == [fruit] and trip.hours == 29
}

fn in_thickets(hour: Int, starved: Int) -> Game {
  with_belly(on_ground(meadow(hour), _ => :thicket), -starved)
}

test "she stops before a step that hunger would cost a heart in, however long that step is" {
  (starved, hours) = each((19, 4), (20, 2), (21, 2), (22, 0), (23, 0))
  var game = in_thickets(hour: 0, starved)
  trip = go(edit game, :pass)
  expect trip.stop == :hunger and trip.hours == hours and game.body.hearts == 3
}

test "she stops for hunger though the new season would heal the heart" {
  var game = in_thickets(hour: each(238, 239), starved: 22)
  expect go(edit game, :pass) == Trip { stop: :hunger }
}

test "hunger doesn't stop a step that winter cuts short before it costs a heart" {
  var game = in_thickets(hour: 959, starved: 22)
  trip = go(edit game, :pass)
  expect trip.stop == :year_over and trip.hours == 1 and game.body.hearts == 3
}

// Amma walks on ahead to the pass, so her row of 1 hour never gets shorter.
test "hunger is the reason that she stops, if the journey is overdue at that step too" {
  (starved, stop) = each((13, Stop.overdue(:relative(:amma))), (14, :hunger))
  ahead = Spot { x: 36, y: 9 }
  var amma = marked(:amma, ahead, ahead)
  amma.set_out()
  var game = with_belly(staged(hour: 730, her: land.nest, [amma]), -starved)
  trip = go(edit game, :relative(:amma))
  expect trip.stop == stop and trip.hours == 9
}

test "a journey from deep water is refused, though the bank is a step away" {
  var game = on_ground(meadow(), at => if at == land.nest { :river } else { :meadow })
  expect go(edit game, :pass) == Trip { stop: :in_deep_water } and game.hour == 0
}

test "a journey of no hours leaves the year alone" {
  var game = moved(meadow(), land.pass)
  game.play(:call)
  before = copy game
  expect go(edit game, :pass) == Trip { stop: :arrived(:pass) } and is_same_year(game, before)
}

// She's beside Cora's mark, and Cora is really this many cells east of her.
fn missing_cora(hour: Int, cells: Int, others: [Relative] = []) -> Game {
  cora = marked(:cora, Spot { x: 36 + cells, y: 7 }, land.nest.next(:east))
  staged(hour, her: land.nest, [cora] + others)
}

test "she calls up to summer's last hour, which sends nobody to the pass, and not after it" {
  (hour, hours) = each((718, 2), (719, 2), (720, 0), (959, 0))
  var game = missing_cora(hour, cells: 15)
  trip = go(edit game, :relative(:cora))
  expect trip.hours == hours and not game.herd[0].is_migrating
  expect trip.stop == if hours == 0 { :out_of_sight(:relative(:cora)) } else { :news }
}

test "she calls for one that's three notes behind, and not for one that's four" {
  notes = each(3, 4)
  var game = staged(0, land.nest, missing_cora(0, cells: 15).herd, notes)
  expect go(edit game, :relative(:cora)).replies.is_empty() == (notes == 4)
}

test "she doesn't call if hunger would cost a heart in those two hours" {
  (starved, hours) = each((21, 2), (22, 0), (23, 0))
  var game = with_belly(missing_cora(hour: 0, cells: 15), -starved)
  trip = go(edit game, :relative(:cora))
  expect trip.stop == :hunger and trip.hours == hours and game.body.hearts == 3
}

test "she doesn't call if the step to the place finds fruit" {
  fruit = Spot { x: 38, y: 7 }
  var game = moved(missing_cora(hour: 0, cells: 15), land.nest.next(:west))
  game = with_plant(game, fruit, :fruit, is_known: false)
  expect go(edit game, :relative(:cora)) == Trip {
    stop: :out_of_sight(:relative(:cora)),
    hours: 1,
    crossed: [land.nest.next(:west)],
    fruit: [fruit],
  }
}

test "the news of a turn before the journey doesn't keep her from calling" {
  var game = moved(missing_cora(hour: 0, cells: 15), land.nest.next(:west))
  game.play(:eat)
  game = moved(game, land.nest)
  expect game.news == [:nothing_to_eat]
  expect go(edit game, :relative(:cora)).stop == :arrived(:relative(:cora))
}

test "she has arrived if the call brings that relative to her side, though the meeting is news" {
  var game = staged(0, land.nest, missing_cora(0, cells: 3).herd, notes: 1)
  game = on_ground(game, _ => :thicket)
  trip = go(edit game, :relative(:cora))
  expect trip.stop == :arrived(:relative(:cora))
    and trip.hours == 2
    and game.news.has(:met([:cora]))
}

test "another's answer doesn't keep the journey going" {
  var game = missing_cora(hour: 0, cells: 30, [Relative.new(:dunn, Spot { x: 26, y: 7 })])
  expect go(edit game, :relative(:cora))
    == Trip { stop: :no_answer(:cora), hours: 2, replies: [:answered([:dunn])] }
}

test "she stops after an answer from where she has no safe way to go" {
  var game = on_ground(missing_cora(0, cells: 15), at => if at.x == 45 { :river } else { :meadow })
  trip = go(edit game, :relative(:cora))
  expect trip.stop == :no_safe_way(:relative(:cora)) and trip.hours == 2
}

test "fruit that an answer led to doesn't stop her as she crosses it, and other fruit does" {
  (lead, other) = (Spot { x: 44, y: 7 }, Spot { x: 41, y: 5 })
  var game = with_plant(missing_cora(hour: 0, cells: 15), lead, :fruit, is_known: false)
  var richer = with_plant(game, other, :fruit, is_known: false)
  trip = go(edit game, :relative(:cora))
  expect trip.stop == :arrived(:relative(:cora)) and trip.crossed.has(lead) and trip.fruit == []

  shorter = go(edit richer, :relative(:cora))
  expect shorter.replies == [:answered([:cora]), :led_to_fruit([lead])]
  expect shorter.stop == :found_fruit and shorter.fruit == [other]
}

test "a wait doesn't stop for food that fitted already" {
  var game = with_plant(meadow(), land.nest, :ferns)
  expect wait(edit game) == Trip { stop: :day_over, hours: 24 }
}

test "a wait stops for winter" {
  var game = meadow(hour: 955)
  expect wait(edit game) == Trip { stop: :year_over, hours: 5 }
}

test "a wait stops for hunger though the new season would heal the heart" {
  var game = in_thickets(hour: 236, starved: 20)
  expect wait(edit game) == Trip { stop: :hunger, hours: 3 }
}

// The checks below are written from the ticket.

fn is_there(game: Game, goal: Goal) -> Bool {
  if goal is :relative(name) { return game.herd[Int(name)].is_beside(game.spot) }

  modeled_ends(game, goal).has(game.spot)
}

// An empty belly costs a heart every 24 hours, and she tries the turn on a copy to see.
fn would_cost_a_heart(game: Game, action: Action) -> Bool {
  var trial = copy game, her = copy game.body
  trial.play(action)
  for _ in game.hour..trial.hour { her.digest_an_hour() }
  her.hearts < game.body.hearts
}

fn is_lost(game: Game, goal: Goal, ends: [Spot]) -> Bool {
  goal is :relative(name) and ends.has(game.spot) and not game.can_see(game.herd[Int(name)].spot)
}

fn would_call(game: Game, name: Name) -> Bool {
  game.voice() - game.herd[Int(name)].remembered <= 3
    and game.hour < 720
    and not would_cost_a_heart(game, :call)
}

// Presses Space, and returns whether she goes on.
fn call_by_hand(edit game: Game, name: Name) -> Bool {
  game.play(:call)
  call = game.call else panic("she has just called")
  call.answers.any(kin => kin.name == name)
    and not is_there(game, :relative(name))
    and game.news.all(item => item is :answered(_) | :led_to_fruit(_) | :led_to_fords(_))
}

fn row_of(game: Game, goal: Goal) -> Int {
  if way.find(game, goal) is :ahead(_, hours) { hours } else { 0 }
}

// Takes the journey by hand. Returns the cells that she stepped off, and whether she called.
fn go_by_hand(edit game: Game, goal: Goal) -> (List<Spot>, Bool) {
  var crossed = List<Spot>(), has_called = false, ends = modeled_ends(game, goal)
  var chosen = row_of(game, goal), counted_from = game.hour
  while modeled_cost(game, game.spot) is not none {
    if goal is :relative(name) and is_lost(game, goal, ends) {
      if has_called or not would_call(game, name) { break }
      has_called = true
      if not call_by_hand(edit game, name) { break }
      (chosen, counted_from) = (row_of(game, goal), game.hour)
    }

    :ahead(step, row) = way.find(game, goal) else break
    if would_cost_a_heart(game, :walk(step)) { break }
    if game.hour - counted_from + row - chosen > 8 { break }
    before = copy game
    ends = modeled_ends(game, goal)
    crossed.push(game.spot)
    game.play(:walk(step))
    expect modeled_cost(before, game.spot) is not none and game.spot == before.spot.next(step)
    has_found_fruit = game.forage.plants.any((at, plant) => {
      plant.food is :fruit and plant.is_known and before.forage.known_at(at) is none
    })

    if is_there(game, goal) or has_found_fruit { break }
    if not game.news.is_empty() or game.ending is not none { break }
  }

  (crossed, has_called)
}

fn check_journey(edit game: Game, goal: Goal) -> Trip {
  before = copy game
  var by_hand = copy game
  trip = go(edit game, goal)
  (crossed, has_called) = go_by_hand(edit by_hand, goal)
  expect trip.crossed == crossed and is_same_year(game, by_hand)
  expect trip.replies.is_empty() != has_called
  expect has_called or trip.hours <= row_of(before, goal) + 8
  expect trip.hours == game.hour - before.hour and game.body.hearts >= before.body.hearts
  expect (trip.stop is :year_over) == (game.ending is not none)
  if trip.stop is not :year_over | :in_deep_water {
    expect (trip.stop is :arrived(_)) == is_there(game, goal)
  }

  trip
}

fn could_take(game: Game, action: Action) -> Bool {
  var trial = copy game
  trial.play(action)
  trial.ending is some(:migrated(_)) or trial.news.any(item => item is :ate(_))
}

fn check_wait(edit game: Game) {
  before = copy game
  var by_hand = copy game
  while modeled_cost(by_hand, by_hand.spot) is not none and by_hand.hour < before.hour + 24 {
    if would_cost_a_heart(by_hand, :rest) { break }
    out_of_reach = [Action.eat, :migrate].filter(action => not could_take(by_hand, action))
    by_hand.play(:rest)
    if not by_hand.news.is_empty() or by_hand.ending is not none { break }
    if out_of_reach.any(action => could_take(by_hand, action)) { break }
  }

  trip = wait(edit game)
  expect is_same_year(game, by_hand) and game.spot == before.spot
  expect trip.hours == game.hour - before.hour and game.body.hearts >= before.body.hearts
}

test "any journey or wait is the turns that she'd take by hand, whatever she did before it" (
  seed: u32,
  moves: List<(Action, u8, Goal?)>,
) {
  var game = Game.new(seed)
  for (action, times, goal) in moves.first_items(8) {
    for _ in 0..times % 16 { game.play(action) }
    if game.ending is not none { return }
    if goal is some(end) { _ = check_journey(edit game, end) } else { check_wait(edit game) }
  }
}

test "so is each journey or wait that she could take in a year that's played well" {
  var game = Game.new(u32(each(7, 301))), player = Player.new(Plan { keeps: Name.all })
  var turns = 0
  while game.ending is none {
    if turns % 5 == 0 {
      var trial = copy game
      _ = check_journey(edit trial, all_goals()[turns % 11])
      if trial.ending is none { check_wait(edit trial) }
    }

    game.play(player.choose(game))
    turns += 1
  }
}

test "so is each journey of a year in which she goes from one relative to the next" {
  var game = Game.new(u32(each(4, 13, 17))), calls = 0, journeys = 0
  while game.ending is none {
    // Fruit keeps her alive, and grows her so that some of the herd forget her.
    if game.body.belly < 60 {
      game = after_eating(game, :fruit)
      game = with_belly(game, min(game.body.belly, 60))
    }

    hour = game.hour
    goal = Goal.relative(Name.all[journeys / 2 % 8])
    if not check_journey(edit game, goal).replies.is_empty() { calls += 1 }
    if game.hour == hour { game.play(:rest) }
    journeys += 1
  }

  expect calls > 0
}

test "so is a journey after one that walks away from her, on any ground" (seed: u32, x: u8, y: u8) {
  (ground, her) = (Game.new(seed).land, Spot { x: 31 + x % 8, y: y % 30 })
  ahead = Spot { ..her, y: her.y + 2 }
  var amma = marked(:amma, ahead, ahead)
  amma.set_out()
  var game = on_ground(staged(hour: 730, her, [amma]), at => ground.at(at))
  _ = check_journey(edit game, :relative(:amma))
}
