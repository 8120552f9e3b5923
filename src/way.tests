import ./game { meadow, moved, on_ground, staged, with_plant, without_secrets }
import ./player { played_to }

pub fn all_goals() -> List<Goal> {
  Name.all.map(name => Goal.relative(name)) + [Goal.food(:fruit), :food(:ferns), :pass]
}

test "of equally quick ways, she takes north, then east, then south, then west" {
  (dx, dy, step) = each((2, -2, Direction.north), (-2, -2, :north), (2, 2, :east), (-2, 2, :south))
  game = with_plant(meadow(), Spot { x: 36 + dx, y: 7 + dy }, :ferns)
  expect find(game, :food(:ferns)) == :ahead(step, 4)
}

test "that order also chooses between two ferns that are equally quick" {
  (west, east) = (Spot { x: 33, y: 7 }, Spot { x: 39, y: 7 })
  (first, second) = each((west, east), (east, west))
  game = with_plant(with_plant(meadow(), first, :ferns), second, :ferns)
  expect find(game, :food(:ferns)) == :ahead(:east, 3)
}

test "she goes to the fruit that takes the fewest hours, though another is nearer" {
  var game = on_ground(meadow(), at => if at.x > 36 { :thicket } else { :meadow })
  game = with_plant(with_plant(game, Spot { x: 39, y: 7 }, :fruit), Spot { x: 31, y: 7 }, :fruit)
  expect find(game, :food(:fruit)) == :ahead(:west, 5)
}

test "hidden food is none known, and known food beyond a river has no safe way" {
  (game, there) =
    (on_ground(meadow(), at => if at.x == 40 { :river } else { :meadow }), Spot { x: 41, y: 7 })
  expect find(with_plant(game, there, :fruit, is_known: false), :food(:fruit)) == :none_known
  expect find(with_plant(game, there, :fruit), :food(:fruit)) == :no_safe_way
  expect find(moved(with_plant(game, there, :fruit), there), :food(:fruit)) == :here
}

test "a relative's place is its mark, or else the pass once it has set out, or else its range" {
  var cora = Relative.new(:cora, Spot { x: 70, y: 7 })
  expect find(staged(hour: 730, her: land.nest, [cora]), :relative(:cora)) == :ahead(:west, 24)
  cora.set_out()
  expect find(staged(hour: 730, her: land.nest, [cora]), :relative(:cora)) == :ahead(:south, 28)
  cora.mark = Spot { x: 40, y: 3 }
  expect find(staged(hour: 730, her: land.nest, [cora]), :relative(:cora)) == :ahead(:north, 6)
}

// The model below repeats the rules of NOTES.md and their numbers on purpose, so that a slip in the
// game doesn't change it too.

pub fn modeled_cost(game: Game, at: Spot) -> Int? {
  if not (0 <= at.x < 72 and 0 <= at.y < 40) { return none }
  match game.land.at(at) {
    :meadow | :woods => 1
    :thicket => 2
    :river => {
      is_ford = game.known_fords.any(ford => {
        ford.middle.y == at.y and (ford.middle.x - at.x).abs() <= 1
      })

      if is_ford { 1 } else { none }
    }
  }
}

pub fn modeled_ends(game: Game, goal: Goal) -> List<Spot> {
  match goal {
    :pass => [Spot { x: 36, y: 36 }]
    :food(food) => game.forage.plants.filter_map((at, plant) => {
      if plant.is_known and plant.food == food { at } else { none }
    })
    :relative(name) => {
      kin = game.herd[Int(name)]
      place = kin.mark else (if kin.is_migrating { Spot { x: 36, y: 36 } } else { name.range })
      List.filled_by(9, n => Spot { x: place.x + n % 3 - 1, y: place.y + n / 3 - 1 })
    }
  }
}

// Spreads the hours out from the ends, and improves them until none changes.
fn modeled_way(game: Game, goal: Goal) -> Way {
  ends = modeled_ends(game, goal)
  if ends.is_empty() { return :none_known }
  var changed = ends.filter(at => modeled_cost(game, at) is not none)
  var left = Map.of(changed, at => (at, 0))
  while not changed.is_empty() {
    for at in replace(edit changed, []) {
      hours = (left.get(at) else panic("reached")) + (modeled_cost(game, at) else panic("safe"))
      for from in Direction.all.map(direction => at.next(direction)) {
        if modeled_cost(game, from) is none or (left.get(from) is some(best) and best <= hours) {
          continue
        }

        left[from] = hours
        changed.push(from)
      }
    }
  }

  hours = left.get(game.spot) else return :no_safe_way
  for step in [Direction.north, :east, :south, :west] {
    next = game.spot.next(step)
    if modeled_cost(game, next) is some(cost) and left.get(next) == hours - cost {
      return :ahead(step, hours)
    }
  }

  :here
}

test "each way is the model's, from anywhere, whatever she has learned" (seed: u32, x: u8, y: u8) {
  var game = Game.new(seed)
  for _ in 0..seed % 3 { game.play(:call) }
  game = moved(game, Spot { x: x % 72, y: y % 40 })
  if seed % 2 == 0 { game.play(:call) }
  for goal in all_goals() { expect find(game, goal) == modeled_way(game, goal) }
}

test "each way is the model's through a year, and doesn't depend on what's hidden from her" {
  game = played_to(each(0, 3, 100, 241, 400, 700, 760))
  other = without_secrets(game)
  for goal in all_goals() {
    expect find(game, goal) == modeled_way(game, goal)
    expect find(game, goal) == find(other, goal)
  }
}
