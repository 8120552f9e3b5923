// What there is to eat, and which of it she knows about. Food stays until she eats it.
import random { Rng }
import ./body { Food }
import ./calendar { Season }
import ./land { Land }
import ./spot { Spot }

// Fruit hides under leaves, so by herself she finds it only this close.
const scent_range = 2

// How many ferns and fruits sprout. Spring has the most, since nothing is left over from before.
table crop(season: Season) -> (Size, Size) {
  :spring            => (72, 16)
  :rains             => (24, 8)
  :summer or :autumn => (14, 8)
}

pub data Plant { food: Food, is_known: Bool = false }
pub data Forage { plants: Map<Spot, Plant> = Map() }

pub fn Forage.sprout(edit self, ground: Land, season: Season, edit rng: Rng) {
  (ferns, fruit) = crop(season)
  free = ground.dry_spots().filter(at => not @plants.has(at))
  for index, at in rng.sample(free, ferns + fruit) {
    @plants[at] = Plant { food: if index < ferns { :ferns } else { :fruit } }
  }
}

pub fn Forage.notice(edit self, from: Spot, sight: Size) {
  for at in from.around(sight) {
    edit plant = @plants.get(at) else continue
    if plant.food is :ferns or from.distance(at) <= scent_range { plant.is_known = true }
  }
}

pub fn Forage.known_at(self, at: Spot) -> Food? {
  plant = try @plants.get(at)
  if plant.is_known { plant.food } else { none }
}

// Makes known the fruit that's nearest to a relative. Returns where it is, if that's news to her.
pub fn Forage.reveal_fruit(edit self, near: Spot) -> Spot? {
  at = try @nearest(near, plant => plant.food is :fruit)
  if @known_at(at) is not none { return none }
  @plants[at] = Plant { food: :fruit, is_known: true }
  at
}

pub fn Forage.nearest(self, from: Spot, is_wanted: fn(Plant) -> Bool) -> Spot? {
  spots = @plants.filter_map((at, plant) => if is_wanted(plant) { at } else { none })
  spots.min_by(at => from.distance(at))
}
