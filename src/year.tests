// Plays whole years, to check that the game is fair and that its rules hold at every turn.
import ./game { Action, Game }
import ./land
import ./player { Plan, Player, play_year }
import ./relative { Name, Relative }
import ./spot { Spot }

const west = Plan { keeps: [:amma, :bram, :cora, :dunn, :edda] }
const east = Plan { keeps: [:amma, :bram, :fenn, :gale, :huld] }

fn companions(seed: u32, plan: Plan) -> Size {
  if play_year(seed, plan).ending is some(:migrated(names)) { names.size } else { 0 }
}

test "keeping up with one side of the plain wins the year" {
  seed = u32(each(0..40))
  expect companions(seed, west) >= 5 or companions(seed, east) >= 5
}

test "only eating loses, and so does only visiting" {
  plan = each(Plan { keeps: [] }, Plan { keeps: Name.all, eats_fruit: false })
  expect companions(u32(each(0..10)), plan) == 0
}

test "the whole herd can be kept" {
  set_time_limit(120s)
  expect List
    .filled_by(30, seed => u32(seed))
    .any(seed => companions(seed, Plan { keeps: Name.all }) == 8)
}

// The rules below are written from SPEC.md and README.md, and use none of the game's own.

fn is_heard(game: Game, at: Spot) -> Bool {
  (dx, dy) = (F64(at.x - game.spot.x), F64(at.y - game.spot.y))
  steps = max((at.x - game.spot.x).abs(), (at.y - game.spot.y).abs())
  var trees = 0
  for step in 1..steps {
    x = game.spot.x + ((dx * F64(step) / F64(steps) + 0.5).floor().to_int() else panic("finite"))
    y = game.spot.y + ((dy * F64(step) / F64(steps) + 0.5).floor().to_int() else panic("finite"))
    trees += match game.land.at(Spot { x, y }) {
      :woods => 1
      :thicket => 2
      else => 0
    }
  }

  notes = game.body.growth / 10
  distance = (dx * dx + dy * dy).sqrt().floor()
  10.0 * distance + F64(trees * max(12 - notes / 2, 4)) <= F64(220 + 20 * notes)
}

fn touches(kin: Relative, her: Spot) -> Bool {
  max((kin.spot.x - her.x).abs(), (kin.spot.y - her.y).abs()) <= 1
}

fn should_answer(before: Game, action: Action, kin: Relative) -> Bool {
  action is :call and is_heard(before, kin.spot) and before.voice() - kin.remembered <= 3
}

fn cells_apart(a: Spot, b: Spot) -> F64 {
  F64((a.x - b.x).pow(2) + (a.y - b.y).pow(2)).sqrt().floor()
}

// Any of those that tie counts as the nearest.
fn is_nearest(at: Spot, places: [Spot], kin: Relative) -> Bool {
  places.has(at) and places.all(other => cells_apart(at, kin.spot) <= cells_apart(other, kin.spot))
}

// Of these `places`, she now knows the nearest to each that answered, and was told of no others.
fn check_leads(answered: [Relative], places: [Spot], told: [Spot], is_known: fn(Spot) -> Bool) {
  expect told.all(at => is_known(at) and answered.any(kin => is_nearest(at, places, kin)))
  expect places.is_empty()
    or answered.all(kin => places.any(at => is_known(at) and is_nearest(at, places, kin)))
}

fn check_answers(before: Game, action: Action, after: Game) {
  answered = before.herd.filter(kin => should_answer(before, action, kin))
  var told_fruit = List<Spot>(), told_fords = List<Spot>()
  for item in after.news {
    if item is :led_to_fruit(spots) { told_fruit.extend(spots) }
    if item is :led_to_fords(spots) { told_fords.extend(spots) }
  }

  fords = before.land.fords.map(ford => ford.middle)
  check_leads(answered, fords, told_fords, at => after.is_ford(at))
  expect after.known_fords == before.known_fords + told_fords.map(middle => land.Ford { middle })

  fruit =
    before.forage.plants.filter_map((at, plant) => if plant.food is :fruit { at } else { none })
  check_leads(answered, fruit, told_fruit, at => after.forage.known_at(at) == :fruit)
  for at, plant in after.forage.plants {
    if plant.food is :fruit and plant.is_known and before.forage.known_at(at) is none {
      expect told_fruit.has(at) or cells_apart(at, after.spot) <= 2.0
    }
  }

  for i, was in before.herd {
    now = after.herd[i]
    is_called = before.hour >= 720 and should_answer(before, action, was)
    is_met = after.hour >= 720 and touches(now, after.spot) and now.remembered == after.voice()
    expect now.is_migrating == (was.is_migrating or is_called or is_met)
  }
}

// It takes one that knows her, ends the turn beside her, and still has time left to walk with her.
fn has_introducer(before: Game, after: Game) -> Bool {
  asked = before.herd.first_where(kin => after.news.has(:escorting(kin.name)))?.name
  any i, was in before.herd {
    (if asked is none {
      was.escort_hours_left > after.hour - before.hour
    } else {
      asked == was.name
    })
      and touches(after.herd[i], after.spot)
      and after.voice() - was.remembered <= 3
  }
}

fn check_meetings(before: Game, after: Game) {
  for i, was in before.herd {
    now = after.herd[i]
    is_welcome = after.voice() - was.remembered <= 3 or has_introducer(before, after)
    expect now.remembered
      == if touches(now, after.spot) and is_welcome { after.voice() } else { was.remembered }
  }

  expect after.herd.count(kin => kin.is_escort()) <= 1
}

fn check_turn(before: Game, action: Action, after: Game) {
  check_answers(before, action, after)
  check_meetings(before, after)
  for i, was in before.herd {
    now = after.herd[i]
    has_answered = after.news.any(item => item is :answered(names) and names.has(was.name))
    expect has_answered == should_answer(before, action, was)
    expect land.is_inside(now.spot)
    expect not now.is_escort() or touches(now, after.spot) or after.ending is not none
  }

  if after.news.has(:bitten) { expect action is :swim(_) and not after.is_ford(after.spot) }

  // Food and fords that she has been shown stay where they are.
  expect before.known_fords.all(ford => after.known_fords.has(ford))
  expect before.forage.plants.all((at, plant) => {
    not plant.is_known
      or after.forage.known_at(at) == plant.food
      or (action is :eat and at == after.spot)
  })
}

fn take_turn(edit game: Game, action: Action) {
  before = copy game
  game.play(action)
  check_turn(before, action, game)
}

test "the rules hold through a year that's played well, with introductions" {
  var game = Game.new(u32(each(0..8))), player = Player.new(Plan { keeps: Name.all })
  while game.ending is none { take_turn(edit game, player.choose(game)) }
}

test "the rules hold whatever she does" (seed: u32, moves: List<(Action, u8)>) {
  var game = Game.new(seed)
  for (action, times) in moves.first_items(40) {
    for _ in 0..=times % 16 {
      if game.ending is none { take_turn(edit game, action) }
    }
  }
}

test "the same seed and actions give the same year" {
  (first, second) = (play_year(7, west), play_year(7, west))
  expect first.hour == second.hour
    and first.herd.map(kin => kin.spot) == second.herd.map(kin => kin.spot)
}

// Any change to how a year unfolds moves these, so change them only when that's intended.
test "a floodplain gives the year that it always has" {
  (seed, hour, spots) = each(
    (7, 853, "36,37 36,37 34,36 36,35 35,34 60,0 61,22 62,31"),
    (301, 960, "36,35 37,37 36,34 36,37 33,36 64,3 38,36 34,34"),
  )
  game = play_year(u32(seed), Plan { keeps: Name.all })
  expect (game.hour, game.herd.map(kin => "{kin.spot.x},{kin.spot.y}").join(" ")) == (hour, spots)
}
