// Many turns in one move. Each is an ordinary turn of the game, so a journey leaves the year just
// as the same steps would.
import ./game { Game }
import ./spot { Spot }
import ./way { Goal }

// Why a trip ended, or didn't start.
pub type Stop =
  | arrived(Goal)
  | out_of_sight(Goal)
  | no_safe_way(Goal)
  | none_known(Goal)
  | news
  | found_fruit
  | hunger
  | year_over
  | deep_water

pub data Trip {
  stop: Stop,
  hours: Size = 0,
  // Each cell that she stepped off, in order.
  crossed: List<Spot> = [],
  // The fruit that she found in the last turn, even if she stopped for something else too.
  fruit: List<Spot> = [],
}

pub fn go(edit game: Game, goal: Goal) -> Trip {
  if game.is_deep(game.spot) { return Trip { stop: :deep_water } }
  (start, known) = (game.hour, game.forage.known_fruit())
  var crossed = List<Spot>()
  loop {
    stop = step_toward(edit game, goal, edit crossed) else continue
    fruit = game.forage.known_fruit().filter(at => not known.has(at))
    return Trip { stop, hours: game.hour - start, crossed, fruit }
  }
}

// Takes the next step if she can. Returns why the journey ends, if it does.
fn step_toward(edit game: Game, goal: Goal, edit crossed: List<Spot>) -> Stop? {
  if game.ending is not none { return :year_over }
  step = match way.find(game, goal) {
    :ahead(direction, _) => direction
    :here => return if has_arrived(game, goal) { :arrived(goal) } else { :out_of_sight(goal) }
    :no_safe_way => return :no_safe_way(goal)
    :none_known => return :none_known(goal)
  }

  hours = game.hours_onto(game.spot.next(step)) else panic("the way is safe")
  if not game.can_last(hours) { return :hunger }
  before = copy game
  crossed.push(game.spot)
  game.play(:walk(step))
  stop_after_step(before, game, goal)
}

fn stop_after_step(before: Game, after: Game, goal: Goal) -> Stop? {
  if after.ending is not none { return :year_over }
  if has_arrived(after, goal) { return :arrived(goal) }

  // The step that brings her beside an empty mark also clears it, so the place is the earlier one.
  if goal is :relative(name)
      and way.is_end(before, goal, after.spot)
      and not after.can_see(after.relative(name).spot) {
    return :out_of_sight(goal)
  }

  if not after.news.is_empty() { return :news }
  has_found_fruit = after.forage.known_fruit().size > before.forage.known_fruit().size
  if has_found_fruit { :found_fruit } else { none }
}

fn has_arrived(game: Game, goal: Goal) -> Bool {
  match goal {
    :relative(name) => game.relative(name).is_beside(game.spot)
    :food(_) | :pass => way.is_end(game, goal, game.spot)
  }
}
