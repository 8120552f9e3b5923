// Stages games for any module's tests. These set what only a turn can change in a real year.
import ./land { Terrain }

// Returns a game on open meadow, with no food, no fords and only these relatives.
pub fn staged(hour: Hour, her: Place, take herd: List<Relative>, notes: Int = 0) -> Game {
  ground = Land.filled_by(_ => :meadow)
  var game = Game { ..Game.new(1), land: ground, forage: Forage {}, hour, spot: her, herd }
  deepen(edit game, notes)
  game
}

// She's alone at the nest.
pub fn meadow(hour: Hour = 0) -> Game { staged(hour, her: land.nest, []) }

// Deepens her voice without letting any time pass. Each note heals a heart, as a season does.
pub fn deepen(edit game: Game, notes: Int) {
  for _ in 0..notes { game.body.grow_a_season() }
}

// Returns a relative that's at one place, and that she believes is at another.
pub fn marked(name: Name, at: Spot, mark: Spot) -> Relative {
  var kin = Relative.new(name, at)
  kin.mark = mark
  kin
}

pub fn moved(game: Game, her: Place) -> Game { Game { ..game, spot: her } }

pub fn on_ground(game: Game, terrain_at: fn(Spot) -> Terrain) -> Game {
  Game { ..game, land: Land.filled_by(terrain_at) }
}

pub fn with_plant(take game: Game, at: Spot, food: Food, is_known: Bool = true) -> Game {
  game.forage.plants[at] = forage.Plant { food, is_known }
  game
}

// Runs her belly down to this many hours, or starves her for that many if it's negative.
pub fn with_belly(take game: Game, hours: Int) -> Game {
  require hours <= game.body.belly

  for _ in hours..game.body.belly { game.body.digest_an_hour() }
  game
}

// She's as full and as grown as this meal would leave her, though no time has passed.
pub fn after_eating(take game: Game, food: Food) -> Game {
  game.body.eat(food)
  game
}

pub fn is_same_year(a: Game, b: Game) -> Bool {
  var a_rng = copy a.rng, b_rng = copy b.rng
  (a.seed, a.land, a.forage, a.known_fords, a.hour, a.spot)
      == (b.seed, b.land, b.forage, b.known_fords, b.hour, b.spot)
    and (a.body, a.herd, a.news, a.call_outcome, a.ending)
      == (b.body, b.herd, b.news, b.call_outcome, b.ending)
    and a_rng.float() == b_rng.float()
}

// Returns a game that looks the same to her, with no hidden fords or food, and with each relative
// that she can't see somewhere else.
pub fn without_secrets(game: Game) -> Game {
  var other = on_ground(game, at => game.land.at(at))
  other.forage.plants.retain((_, plant) => plant.is_known)
  for edit kin in other.herd {
    if game.can_see(kin.spot) { continue }
    var elsewhere = Relative.new(kin.name, Spot { x: (game.spot.x + 36) % 72, y: kin.spot.y })
    elsewhere.mark = kin.mark
    if kin.is_migrating { elsewhere.set_out() }
    kin = elsewhere
  }

  other
}

// Calls, and returns the game as it is then, and after a turn that's refused and so takes no time.
pub fn lit_and_dark(take game: Game) -> (Game, Game) {
  game.play(:call)
  var dark = copy game
  dark.play(:migrate)
  expect dark.hour == game.hour and dark.ending is none
  (game, dark)
}
