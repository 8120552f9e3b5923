// Compares journeys and waits with the same turns taken one at a time. This model repeats the rules
// of NOTES.md and their numbers on purpose, so that a slip in journey.stet doesn't change it too.
import ./game { Action, Game, after_eating, is_same_year, marked, on_ground, staged, with_belly }
import ./journey { Trip, go, wait }
import ./player { Plan, Player }
import ./relative { Name }
import ./spot { Spot }
import ./way { Goal, all_goals, modeled_cost, modeled_ends }

fn is_there(game: Game, goal: Goal) -> Bool {
  if goal is :relative(name) { return game.herd[Int(name)].is_beside(game.spot) }

  modeled_ends(game, goal).has(game.spot)
}

// An empty belly costs a heart every 24 hours, and she tries the turn on a copy to see.
fn would_cost_a_heart(game: Game, action: Action) -> Bool {
  var trial = copy game, her = copy game.body
  trial.play(action)
  for _ in game.hour..trial.hour { her.digest_an_hour() }
  her.hearts < game.body.hearts
}

fn is_lost(game: Game, goal: Goal, ends: [Spot]) -> Bool {
  goal is :relative(name) and ends.has(game.spot) and not game.can_see(game.herd[Int(name)].spot)
}

fn would_call(game: Game, name: Name) -> Bool {
  game.voice() - game.herd[Int(name)].remembered <= 3
    and game.hour < 720
    and not would_cost_a_heart(game, :call)
}

// Presses Space, and returns whether she goes on.
fn call_by_hand(edit game: Game, name: Name) -> Bool {
  game.play(:call)
  outcome = game.call_outcome else panic("she has just called")
  outcome.answers.any(kin => kin.name == name)
    and not is_there(game, :relative(name))
    and game.news.all(item => item is :answered(_) | :led_to_fruit(_) | :led_to_fords(_))
}

fn row_of(game: Game, goal: Goal) -> Int {
  if way.find(game, goal) is :ahead(_, hours) { hours } else { 0 }
}

// Takes the journey by hand. Returns the cells that she stepped off, and whether she called.
fn go_by_hand(edit game: Game, goal: Goal) -> (List<Spot>, Bool) {
  var crossed = List<Spot>(), has_called = false, ends = modeled_ends(game, goal)
  var chosen = row_of(game, goal), counted_from = game.hour
  while modeled_cost(game, game.spot) is not none {
    if goal is :relative(name) and is_lost(game, goal, ends) {
      if has_called or not would_call(game, name) { break }
      has_called = true
      if not call_by_hand(edit game, name) { break }
      (chosen, counted_from) = (row_of(game, goal), game.hour)
    }

    :ahead(step, row) = way.find(game, goal) else break
    if would_cost_a_heart(game, :walk(step)) { break }
    if game.hour - counted_from + row - chosen > 8 { break }
    before = copy game
    ends = modeled_ends(game, goal)
    crossed.push(game.spot)
    game.play(:walk(step))
    expect modeled_cost(before, game.spot) is not none and game.spot == before.spot.next(step)
    has_found_fruit = game.forage.plants.any((at, plant) => {
      plant.food is :fruit and plant.is_known and before.forage.known_at(at) is none
    })

    if is_there(game, goal) or has_found_fruit { break }
    if not game.news.is_empty() or game.ending is not none { break }
  }

  (crossed, has_called)
}

fn check_journey(edit game: Game, goal: Goal) -> Trip {
  before = copy game
  var by_hand = copy game
  trip = go(edit game, goal)
  (crossed, has_called) = go_by_hand(edit by_hand, goal)
  expect trip.crossed == crossed and is_same_year(game, by_hand)
  expect trip.replies.is_empty() != has_called and trip.kind.has_call == has_called
  expect trip.kind.has_steps != crossed.is_empty() and (trip.kind is :no_turn) == (trip.hours == 0)
  expect has_called or trip.hours <= row_of(before, goal) + 8
  expect trip.hours == game.hour - before.hour and game.body.hearts >= before.body.hearts
  expect (trip.stop is :year_over) == (game.ending is not none)
  if trip.stop is not :year_over | :in_deep_water {
    expect (trip.stop is :arrived(_)) == is_there(game, goal)
  }

  trip
}

fn could_take(game: Game, action: Action) -> Bool {
  var trial = copy game
  trial.play(action)
  trial.ending is some(:migrated(_)) or trial.news.any(item => item is :ate(_))
}

fn check_wait(edit game: Game) {
  before = copy game
  var by_hand = copy game
  while modeled_cost(by_hand, by_hand.spot) is not none and by_hand.hour < before.hour + 24 {
    if would_cost_a_heart(by_hand, :rest) { break }
    out_of_reach = [Action.eat, :migrate].filter(action => not could_take(by_hand, action))
    by_hand.play(:rest)
    if not by_hand.news.is_empty() or by_hand.ending is not none { break }
    if out_of_reach.any(action => could_take(by_hand, action)) { break }
  }

  trip = wait(edit game)
  expect is_same_year(game, by_hand) and game.spot == before.spot
  expect trip.kind == if game.hour > before.hour { :wait } else { :no_turn }
  expect trip.hours == game.hour - before.hour and game.body.hearts >= before.body.hearts
}

test "any journey or wait is the turns that she'd take by hand, whatever she did before it" (
  seed: u32,
  moves: List<(Action, u8, Goal?)>,
) {
  var game = Game.new(seed)
  for (action, times, goal) in moves.first_items(8) {
    for _ in 0..times % 16 { game.play(action) }
    if game.ending is not none { return }
    if goal is some(end) { _ = check_journey(edit game, end) } else { check_wait(edit game) }
  }
}

test "so is each journey or wait that she could take in a year that's played well" {
  var game = Game.new(u32(each(7, 301))), player = Player.new(Plan { keeps: Name.all })
  var turns = 0
  while game.ending is none {
    if turns % 5 == 0 {
      var trial = copy game
      _ = check_journey(edit trial, all_goals()[turns % 11])
      if trial.ending is none { check_wait(edit trial) }
    }

    game.play(player.choose(game))
    turns += 1
  }
}

test "so is each journey of a year in which she goes from one relative to the next" {
  var game = Game.new(u32(each(4, 13, 17))), calls = 0, journeys = 0
  while game.ending is none {
    // Fruit keeps her alive, and grows her so that some of the herd forget her.
    if game.body.belly < 60 {
      game = after_eating(game, :fruit)
      game = with_belly(game, min(game.body.belly, 60))
    }

    hour = game.hour
    goal = Goal.relative(Name.all[journeys / 2 % 8])
    if not check_journey(edit game, goal).replies.is_empty() { calls += 1 }
    if game.hour == hour { game.play(:rest) }
    journeys += 1
  }

  expect calls > 0
}

test "so is a journey after one that walks away from her, on any ground" (seed: u32, x: u8, y: u8) {
  (ground, her) = (Game.new(seed).land, Spot { x: 31 + x % 8, y: y % 30 })
  ahead = Spot { ..her, y: her.y + 2 }
  var amma = marked(:amma, ahead, ahead)
  amma.set_out()
  var game = on_ground(staged(hour: 730, her, [amma]), at => ground.at(at))
  _ = check_journey(edit game, :relative(:amma))
}
