// A scripted player, for tests of whole years. It uses only what the screen would tell a person.
import graph
import ./body { Food }
import ./calendar { hours_per_season }
import ./game { Action, Game }
import ./land
import ./migration
import ./relative { Name, Relative }
import ./spot { Direction, Spot }

// `keeps` are the relatives that it visits, and wins back if they forget.
pub data Plan { keeps: List<Name>, eats_fruit: Bool = true }

pub type Player { plan: Plan, called_at: Int = -99, route: List<Spot> = [] }

pub fn Player.new(take plan: Plan) -> Player { Player { plan } }

pub fn play_year(seed: u32, take plan: Plan) -> Game {
  var game = Game.new(seed), player = Player.new(plan)
  while game.ending is none { game.play(player.choose(game)) }
  game
}

// Returns a game that has been played well up to this hour.
pub fn played_to(hour: Int) -> Game {
  var game = Game.new(1), player = Player.new(Plan { keeps: Name.all[..5] })
  while game.hour < hour - 3 { game.play(player.choose(game)) }
  while game.hour < hour { game.play(:rest) }
  game
}

pub fn Player.choose(edit self, game: Game) -> Action {
  if migration.shortfall(game.season(), game.spot, game.voice(), game.herd) is none
      and @to_rally(game).is_empty() {
    return :migrate
  }

  if game.forage.known_at(game.spot) is some(food)
      and game.body.has_room_for(food)
      and @wants(game, food) {
    return :eat
  }

  if @should_ask(game) { return :ask_along }
  if game.hour - @called_at >= 30 {
    @called_at = game.hour
    return :call
  }

  @head_for(game, @goal(game))
}

fn Player.kept(self, game: Game) -> List<Relative> {
  game.herd.filter(kin => @plan.keeps.has(kin.name))
}

fn Player.to_rally(self, game: Game) -> List<Relative> {
  @kept(game).filter(kin => kin.knows(game.voice()) and not kin.is_migrating)
}

// Returns the notes that the coming season will add soon.
fn notes_due(game: Game) -> Int {
  if game.season() is not :autumn and game.hour % hours_per_season > 150 { 1 } else { 0 }
}

fn is_hungry(game: Game) -> Bool { game.body.belly < 30 }

fn Player.wants(self, game: Game, food: Food) -> Bool {
  is_growing = @plan.eats_fruit and game.voice() < migration.grown_voice
  if food is :ferns {
    return game.body.belly < if is_growing { 50 } else { 100 }
  }

  later = game.body.voice_after(food) + notes_due(game)
  is_growing and @kept(game).all(kin => kin.knows(later) or not kin.knows(game.voice()))
}

fn Player.should_ask(self, game: Game) -> Bool {
  game.escort() is none
    and @kept(game).any(kin => not kin.knows(game.voice()))
    and game.herd.any(
      kin => kin.is_beside(game.spot) and kin.knows(game.voice()) and kin.is_willing
    )
}

fn Player.goal(self, game: Game) -> Spot {
  meal = game.forage.nearest(game.spot, plant => plant.is_known and @wants(game, plant.food))
  if meal is some(at)
      and (is_hungry(game) or game.spot.distance(at) <= 3 and game.body.belly < 96) {
    return at
  }

  (kept, depth) = (@kept(game), game.voice())
  if game.escort() is not none
      and nearest(game, kept.filter(kin => not kin.knows(depth))) is some(at) {
    return at
  }

  is_grown = depth >= migration.grown_voice
  if game.season() is :autumn and (is_grown or game.hour > 880) {
    return nearest(game, @to_rally(game)) else land.pass
  }

  fading = kept.filter(kin => 0 <= kin.notes_left(depth) <= notes_due(game))
  if nearest(game, fading) is some(at) { return at }
  fruit = game.forage.nearest(game.spot, plant => plant.is_known and plant.food is :fruit)
  if fruit is some(at) and @wants(game, :fruit) { return at }

  // With nothing pressing, it drops in on whoever it has been away from longest.
  friends = kept.filter(kin => kin.knows(depth) and kin.remembered != depth)
  oldest = friends.map(kin => kin.remembered).min()
  nearest(game, friends.filter(kin => kin.remembered == oldest))
    else Name.all[game.hour / 60 % Name.all.size].range
}

fn nearest(game: Game, herd: [Relative]) -> Spot? {
  spots = herd.map(kin => kin.mark else (if kin.is_migrating { land.pass } else { kin.name.range }))
  spots.min_by(at => game.spot.distance(at))
}

fn Player.head_for(edit self, game: Game, goal: Spot) -> Action {
  if goal == game.spot { return :rest }
  if @route.first() != goal or game.call_outcome is not none { @route = route(game, goal) }
  next = @route.pop() else panic("a route ends at its goal")
  direction =
    Direction.all.first_where(way => game.spot.next(way) == next) else panic("a route has no gaps")
  if game.is_deep(next) { :swim(direction) } else { :walk(direction) }
}

// Returns the steps from the goal back to her first. It swims only to save a long way round.
fn route(game: Game, goal: Spot) -> List<Spot> {
  var search = graph.Search.new(land.width * land.height)
  search.start([graph.Step { to: land.index_of(game.spot), cost: 0 }])
  while search.next() is some((at, _)) and at != land.index_of(goal) {
    for way in Direction.all {
      next = land.spot_of(at).next(way)
      if not land.is_inside(next) { continue }
      cost = if game.is_deep(next) { 30 } else { game.land.at(next).hours }
      _ = search.relax(graph.Step {
        to: land.index_of(next),
        cost: u32(cost),
        heuristic: u32(next.distance(goal)),
      })
    }
  }

  path = search.paths.path(land.index_of(goal)) else panic("she can swim anywhere")
  path.nodes[1..].map(at => land.spot_of(at)).reversed()
}
