// Places on the floodplain. x runs east, and y runs south.

pub data Spot { x: Int, y: Int }

pub table Direction | dx: Int | dy: Int {
  north             | 0       | -1
  east              | 1       | 0
  south             | 0       | 1
  west              | -1      | 0
}

// This is far beyond any floodplain, and near enough that no distance overflows.
const far = 1_000_000

fn Spot.is_within(self, limit: Int) -> Bool { -limit <= @x <= limit and -limit <= @y <= limit }

pub spec fn squared_distance(a: Spot, b: Spot) -> Int {
  (b.x - a.x) * (b.x - a.x) + (b.y - a.y) * (b.y - a.y)
}

// What `distance` returns. The limit only gives it a value for spots that `distance` refuses.
pub spec fn cells_apart(a: Spot, b: Spot) -> Int {
  opaque

  squared_distance(a, b).clamp(0, 8 * far * far).isqrt()
}

// A step may be diagonal.
pub spec fn steps_apart(a: Spot, b: Spot) -> Int { max((a.x - b.x).abs(), (a.y - b.y).abs()) }

pub proof fn no_more_steps_than_cells(a: Spot, b: Spot, cells: Int) {
  require cells >= 0, squared_distance(a, b) < (cells + 1) * (cells + 1)

  claim steps_apart(a, b) <= cells
}

spec fn lies_between(n: Int, a: Int, b: Int) -> Bool { min(a, b) <= n <= max(a, b) }

pub fn Spot.next(self, direction: Direction) -> Spot {
  Spot { x: @x + direction.dx, y: @y + direction.dy }
}

// These take one step, which may be diagonal.
pub fn Spot.toward(self, other: Spot) -> Spot {
  Spot { x: @x + (other.x - @x).sign(), y: @y + (other.y - @y).sign() }
}

pub fn Spot.away_from(self, other: Spot) -> Spot {
  Spot { x: @x - (other.x - @x).sign(), y: @y - (other.y - @y).sign() }
}

// Returns the nearest of the eight points of the compass, such as "NE".
pub fn Spot.bearing(self, other: Spot) -> Text {
  (dx, dy) = (other.x - @x, other.y - @y)
  north_south = if 5 * dy.abs() <= 2 * dx.abs() { "" } else if dy < 0 { "N" } else { "S" }
  east_west = if 5 * dx.abs() <= 2 * dy.abs() { "" } else if dx < 0 { "W" } else { "E" }
  north_south + east_west
}

// The distance in a straight line, rounded down.
pub fn Spot.distance(self, other: Spot) -> Size {
  require @is_within(far), other.is_within(far)
  claim never panics
  claim result * result <= squared_distance(self, other) < (result + 1) * (result + 1)
  claim result == cells_apart(self, other)

  (dx, dy) = (other.x - @x, other.y - @y)
  (dx * dx + dy * dy).isqrt()
}

// Returns the cells that a straight line to `end` passes through, without either of its ends.
pub fn Spot.between(self, end: Spot) -> List<Spot> {
  require @is_within(far), end.is_within(far)
  claim never panics
  claim result.size <= max((end.x - @x).abs(), (end.y - @y).abs())
  claim every cell in result {
    lies_between(cell.x, @x, end.x) and lies_between(cell.y, @y, end.y)
  }

  (dx, dy) = (end.x - @x, end.y - @y)
  steps = max(dx.abs(), dy.abs())
  var cells = List<Spot>()
  for step in 1..steps {
    proof stays_between(dx, step, steps)
    proof stays_between(dy, step, steps)
    cells.push(Spot { x: @x + nearest(dx * step, steps), y: @y + nearest(dy * step, steps) })
  }

  cells
}

fn nearest(numerator: Int, denominator: Int) -> Int {
  (2 * numerator + denominator).floor_div(2 * denominator)
}

proof fn stays_between(length: Int, step: Int, steps: Int) {
  require 0 < step < steps

  claim lies_between((2 * (length * step) + steps).floor_div(2 * steps), 0, length)
}

// Returns the cells whose `distance` from here is at most `radius`.
pub fn Spot.around(self, radius: Size) -> List<Spot> {
  require @is_within(far - radius)
  claim never panics
  claim result.has(self)
  claim every cell in result {
    (cell.x - @x).abs() <= radius and (cell.y - @y).abs() <= radius
  }

  var cells = List<Spot>()
  for y in @y - radius..=@y + radius {
    for x in @x - radius..=@x + radius {
      invariant y < @y or (y == @y and x <= @x) or cells.has(self)

      if @distance(Spot { x, y }) <= radius { cells.push(Spot { x, y }) }
    }
  }

  cells
}
