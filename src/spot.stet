// Places on the floodplain. x runs east, and y runs south.

pub data Spot { x: Int, y: Int }

pub table Direction | dx: Int | dy: Int {
  north             | 0       | -1
  east              | 1       | 0
  south             | 0       | 1
  west              | -1      | 0
}

pub fn Spot.next(self, direction: Direction) -> Spot {
  Spot { x: @x + direction.dx, y: @y + direction.dy }
}

// The distance in a straight line, rounded down.
pub fn Spot.distance(self, other: Spot) -> Size {
  (dx, dy) = (other.x - @x, other.y - @y)
  (dx * dx + dy * dy).isqrt()
}

// Returns the cells that a straight line to `end` passes through, without either of its ends.
pub fn Spot.between(self, end: Spot) -> List<Spot> {
  (dx, dy) = (end.x - @x, end.y - @y)
  steps = max(dx.abs(), dy.abs())
  var cells = List<Spot>()
  for step in 1..steps {
    cells.push(Spot { x: @x + nearest(dx * step, steps), y: @y + nearest(dy * step, steps) })
  }

  cells
}

fn nearest(numerator: Int, denominator: Int) -> Int {
  (2 * numerator + denominator).floor_div(2 * denominator)
}

// Returns the cells whose `distance` from here is at most `radius`.
pub fn Spot.around(self, radius: Size) -> List<Spot> {
  var cells = List<Spot>()
  for y in @y - radius..=@y + radius {
    for x in @x - radius..=@x + radius {
      if @distance(Spot { x, y }) <= radius { cells.push(Spot { x, y }) }
    }
  }

  cells
}
