// The places that she can choose to go, and the quickest safe way to each.
import graph
import ./body { Food }
import ./game { Game }
import ./land { Place }
import ./relative { Name, Relative }
import ./spot { Direction, Spot }

pub type Goal = relative(Name) | food(Food) | pass

pub type Way = here | ahead(step: Direction, hours: Size) | no_safe_way | none_known

// All that the search is told of a cell. `hours` is for a step onto it, and none in deep water.
data Cell { hours: Size?, is_end: Bool }

const cell_count = land.width * land.height

pub fn find(game: Game, goal: Goal) -> Way {
  // The hours of a way include those of its first step.
  claim if result is :ahead(step, hours) {
    known_hours(game, game.spot.next(step)) is some(first) and first <= hours
  }

  quickest(survey(game, goal), game.spot)
}

// Returns where she believes that it is.
fn place_of(kin: Relative) -> Spot {
  kin.mark else (if kin.is_migrating { land.pass } else { kin.name.range })
}

fn survey(game: Game, goal: Goal) -> List<Cell> {
  claim result.size == cell_count
  claim every index, cell in result {
    cell.hours == known_hours(game, land.spot_of(index))
      and cell.is_end == is_known_end(game, goal, land.spot_of(index))
  }

  List.filled_by(cell_count, index => {
    at = land.spot_of(index)
    Cell { hours: game.hours_onto(at), is_end: is_end(game, goal, at) }
  })
}

// Returns whether a way to this goal may end on this cell.
pub fn is_end(game: Game, goal: Goal, at: Spot) -> Bool {
  claim result == is_known_end(game, goal, at)

  match goal {
    :relative(name) => {
      place = place_of(game.relative(name))
      (at.x - place.x).abs() <= 1 and (at.y - place.y).abs() <= 1
    }
    :food(food) => game.forage.known_at(at) == food
    :pass => at == land.pass
  }
}

fn quickest(cells: [Cell], her: Place) -> Way {
  claim if result is :ahead(step, hours) {
    hours_onto(cells, her.next(step)) is some(first) and first <= hours
  }

  if not cells.any(cell => cell.is_end) { return :none_known }
  left = hours_left(cells, her)
  hours = hours_from(left, her) else return :no_safe_way
  if hours == 0 { return :here }

  // `Direction.all` is in the order that settles a tie.
  step = Direction.all.first_where(direction => {
    next = her.next(direction)
    hours_onto(cells, next) is some(cost) and hours_from(left, next) == hours - cost
  })

  :ahead(step else panic("the search came to her from a neighbor"), hours)
}

// Searches back from the ends as far as her. Each cell that's nearer gets its hours from an end.
fn hours_left(cells: [Cell], her: Place) -> graph.ShortestPaths {
  var ends = List<graph.Step>()
  for index in 0..cell_count {
    // This spares `start` from going through the list to check it.
    invariant every end in ends { end.to < cell_count }

    cell = cells[index]
    if cell.is_end and cell.hours is not none { ends.push(graph.Step { to: index, cost: 0 }) }
  }

  var search = graph.Search.new(cell_count)
  search.start(ends)
  for _ in 0..cell_count {
    (index, _) = search.next() else break
    if index == land.index_of(her) { break }
    hours = cells[index].hours else panic("the search keeps to safe cells")
    for direction in Direction.all {
      from = land.spot_of(index).next(direction)
      if hours_onto(cells, from) is none { continue }
      _ = search.relax(graph.Step { to: land.index_of(from), cost: u32(hours) })
    }
  }

  search.paths
}

fn hours_from(left: graph.ShortestPaths, at: Place) -> Size? {
  Size(try left.cost(land.index_of(at)))
}

fn hours_onto(cells: [Cell], at: Spot) -> Size? {
  if land.is_inside(at) { cells[land.index_of(at)].hours } else { none }
}

// The way doesn't depend on any ford or food that's hidden from her, or on where a relative really
// is.
pub proof fn gives_nothing_away(a: Game, b: Game, goal: Goal) {
  require look_the_same(a, b)

  claim if find(a, goal) returns first {
    if find(b, goal) returns second { first == second }
  }

  prove if survey(a, goal) returns first {
    if survey(b, goal) returns second { first == second }
  }
}

// She's in the same place on the same terrain, and has learned the same.
spec fn look_the_same(a: Game, b: Game) -> Bool {
  a.spot == b.spot
    and a.known_fords == b.known_fords
    and every at: Place { a.land.at(at) == b.land.at(at) }
    and every at: Spot {
      a.forage.is_known(at) == b.forage.is_known(at)
        and (not a.forage.is_known(at) or a.forage.food_at(at) == b.forage.food_at(at))
    }
    and a.herd.size == b.herd.size
    and every i, kin in a.herd {
      (kin.name, kin.mark, kin.is_migrating)
        == (b.herd[i].name, b.herd[i].mark, b.herd[i].is_migrating)
    }
}

spec fn known_hours(game: Game, at: Spot) -> Int? {
  if not land.is_inside(at) { return none }
  if game.is_ford(at) { 1 } else if game.land.is_dry(at) { game.land.at(at).hours } else { none }
}

spec fn is_known_end(game: Game, goal: Goal, at: Spot) -> Bool {
  match goal {
    :relative(name) => any kin in game.herd {
      kin.name == name and spot.steps_apart(at, place_of(kin)) <= 1
    }
    :food(food) => game.forage.is_known(at) and game.forage.food_at(at) == food
    :pass => at == land.pass
  }
}
