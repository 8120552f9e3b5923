// The floodplain: two rivers that run south through meadow and forest, and how sound crosses it.
import random { Rng }
import shading
import vectors { Vec2 }
import ./spot { Spot }
import ./voice { Depth, SoundPath }

pub const width = 72
pub const height = 40

// Where she hatches.
pub const nest = Spot { x: 36, y: 7 }

// Where the herd gathers in autumn, to leave for the south.
pub const pass = Spot { x: 36, y: 36 }

const river_width = 3

// Each river winds about one of these columns, and strays from it by at most `meander`.
const river_columns = [22, 48]
const meander = 5

// Each river has a ford within three rows of each of these.
const ford_rows = [7, 20, 33]

// `hours` is how long it takes to step onto it, and `sight` is how far she sees from it.
pub table Terrain | foliage: Size | hours: Size | sight: Size {
  meadow          | 0             | 1           | 6
  woods           | 1             | 1           | 4
  thicket         | 2             | 2           | 2
  river           | 0             | 3           | 6
}

// A shoal across a river, which she can wade once she has been shown it.
pub data Ford { middle: Place }

pub fn Ford.has(self, spot: Spot) -> Bool {
  claim result == (spot.y == @middle.y and @middle.x - 1 <= spot.x <= @middle.x + 1)

  spot.y == @middle.y and (spot.x - @middle.x).abs() <= river_width / 2
}

pub type Land { cells: List<Terrain>, pub readonly fords: List<Ford> = [] }
  where cells.size == width * height
  claim every ford in @fords { spans_a_river(@cells, ford.middle) }

// Three cells of river, with dry ground to the west and the east of them.
spec fn spans_a_river(cells: [Terrain], middle: Spot) -> Bool {
  at = middle.y * width + middle.x
  2 <= middle.x < width - 2
    and 2 <= at < cells.size - 2
    and cells[at - 2] is not :river
    and cells[at - 1] is :river
    and cells[at] is :river
    and cells[at + 1] is :river
    and cells[at + 2] is not :river
}

pub fn is_inside(spot: Spot) -> Bool { 0 <= spot.x < width and 0 <= spot.y < height }

// A spot that's on the floodplain.
pub type Place = Spot where is_inside(it)

// The cells are numbered row by row.
pub fn spot_of(index: Int) -> Spot { Spot { x: index % width, y: index / width } }
pub fn index_of(at: Place) -> Size { at.y * width + at.x }

pub fn Land.filled_by(terrain_at: fn(Spot) -> Terrain) -> Land {
  Land { cells: List.filled_by(width * height, index => terrain_at(spot_of(index))) }
}

// No river strays into these columns.
pub spec fn is_upland(x: Int) -> Bool {
  every column in river_columns { x < column - meander or x >= column + meander + river_width }
}

pub fn Land.generate(edit rng: Rng) -> Land {
  claim every at: Place {
    if is_upland(at.x) { result.is_dry(at) }
  }

  claim result.fords.size == 6

  shift = rng.below(4096)
  west_banks = river_columns.map(column => river_course(edit rng, column))
  bare = Land.filled_by(spot => {
    if west_banks.any(bank => 0 <= spot.x - bank[spot.y] < river_width) { return :river }
    if spot.distance(nest) <= 2 or spot.distance(pass) <= 3 {
      :meadow
    } else {
      vegetation(spot, shift)
    }
  })

  var fords = List<Ford>()
  for bank in west_banks {
    for row in ford_rows {
      y = row - 3 + rng.below(7)
      fords.push(Ford { middle: Spot { x: bank[y] + river_width / 2, y } })
    }
  }

  Land { ..bare, fords }
}

// Returns the river's westernmost column in each row.
fn river_course(edit rng: Rng, column: Int) -> List<Int> {
  claim result.size == height and every x in result { column - meander <= x <= column + meander }

  (long_phase, short_phase) = (rng.float() * 7.0, rng.float() * 7.0)
  List.filled_by(height, y => {
    bend = 0.7 * (F64(y) / 6.0 + long_phase).sin() + 0.3 * (F64(y) / 2.7 + short_phase).sin()
    column + (bend * F64(meander)).round().to_int_clamped(-meander, meander)
  })
}

// `shift` chooses which part of the endless noise this floodplain is cut from.
fn vegetation(spot: Spot, shift: Int) -> Terrain {
  at = Vec2 { x: F32(spot.x + shift), y: F32(spot.y + shift % 64 * height) }
  density = 0.7 * shading.noise(at.scale(0.14)) + 0.3 * shading.noise(at.scale(0.37))
  if density > 0.66 { :thicket } else if density > 0.49 { :woods } else { :meadow }
}

pub fn Land.at(self, spot: Spot) -> Terrain {
  require is_inside(spot)

  @cells[spot.y * width + spot.x]
}

pub fn Land.is_dry(self, spot: Spot) -> Bool { is_inside(spot) and @at(spot) is not :river }

pub fn Land.dry_spots(self) -> List<Spot> {
  List.filled_by(width * height, spot_of).filter(spot => @is_dry(spot))
}

pub fn Land.nearest_ford(self, near: Place) -> Ford? {
  claim (result is none) == @fords.is_empty()
  claim if result is some(ford) { @is_nearest_ford(ford, near) }

  @fords.min_by(ford => ford.middle.distance(near))
}

pub spec fn Land.is_nearest_ford(self, ford: Ford, near: Place) -> Bool {
  @fords.has(ford)
    and every other in @fords { ford.middle.distance(near) <= other.middle.distance(near) }
}

pub fn Land.sound_path(self, from: Place, to: Place) -> SoundPath {
  claim never panics
  claim result.distance == from.distance(to) and result.foliage <= 2 * width

  foliage = from.between(to).sum(cell => @at(cell).foliage)
  SoundPath { distance: from.distance(to), foliage }
}

pub fn Land.call_reaches(self, from: Place, to: Place, depth: Depth) -> Bool {
  voice.carries(depth, @sound_path(from, to))
}

// On any floodplain, a deeper call reaches every place that a higher one does.
pub proof fn deeper_reaches(land: Land, from: Place, to: Place, high: Depth, deep: Depth) {
  require high <= deep

  claim if land.call_reaches(from, to, high) { land.call_reaches(from, to, deep) }
}
