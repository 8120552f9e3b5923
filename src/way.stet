// The places that she can choose to go, and the quickest safe way to each.
import graph
import ./body { Food }
import ./game { Game }
import ./land { Place }
import ./relative { Name, Relative }
import ./spot { Direction, Spot }

pub type Goal = relative(Name) | food(Food) | pass

pub type Way = here | ahead(step: Direction, hours: Size) | no_safe_way | none_known

// All that the search is told of a cell. `hours` is for a step onto it, and none in deep water.
data Cell { hours: Size?, is_end: Bool }

const cell_count = land.width * land.height

pub fn find(game: Game, goal: Goal) -> Way { quickest(survey(game, goal), game.spot) }

// Returns where she believes that it is.
fn place_of(kin: Relative) -> Spot {
  kin.mark else (if kin.is_migrating { land.pass } else { kin.name.range })
}

fn survey(game: Game, goal: Goal) -> List<Cell> {
  List.filled_by(cell_count, index => {
    at = land.spot_of(index)
    Cell { hours: game.hours_onto(at), is_end: is_end(game, goal, at) }
  })
}

// Returns whether a way to this goal may end on this cell.
pub fn is_end(game: Game, goal: Goal, at: Spot) -> Bool {
  match goal {
    :relative(name) => at.distance(place_of(game.relative(name))) <= 1
    :food(food) => game.forage.known_at(at) == food
    :pass => at == land.pass
  }
}

fn quickest(cells: [Cell], her: Place) -> Way {
  if not cells.any(cell => cell.is_end) { return :none_known }
  left = hours_left(cells, her)
  hours = left.cost(land.index_of(her)) else return :no_safe_way
  if hours == 0 { return :here }

  // `Direction.all` is in the order that settles a tie.
  step = Direction.all.first_where(direction => {
    next = her.next(direction)
    hours_onto(cells, next) is some(cost) and left.cost(land.index_of(next)) == hours - cost
  })

  :ahead(step else panic("the search came to her from a neighbor"), hours)
}

// Searches back from the ends as far as her. Each cell that's nearer gets its hours from an end.
fn hours_left(cells: [Cell], her: Place) -> graph.ShortestPaths {
  var ends = List<graph.Step>()
  for index, cell in cells {
    if cell.is_end and cell.hours is not none { ends.push(graph.Step { to: index, cost: 0 }) }
  }

  var search = graph.Search.new(cell_count)
  search.start(ends)
  for _ in 0..cell_count {
    (index, _) = search.next() else break
    if index == land.index_of(her) { break }
    hours = cells[index].hours else panic("the search keeps to safe cells")
    for direction in Direction.all {
      from = land.spot_of(index).next(direction)
      if hours_onto(cells, from) is none { continue }
      _ = search.relax(graph.Step { to: land.index_of(from), cost: u32(hours) })
    }
  }

  search.paths
}

fn hours_onto(cells: [Cell], at: Spot) -> Size? {
  if land.is_inside(at) { cells[land.index_of(at)].hours } else { none }
}
