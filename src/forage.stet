// What there is to eat, and which of it she knows about. Food stays until she eats it.
import random { Rng }
import ./body { Food }
import ./calendar { Season }
import ./land { Land }
import ./spot { Spot }

// Fruit hides under leaves, so by herself she finds it only this close.
const scent_range = 2

// How many ferns and fruits sprout. Spring has the most, since nothing is left over from before.
table crop(season: Season) -> (Size, Size) {
  :spring            => (72, 16)
  :rains             => (24, 8)
  :summer or :autumn => (14, 8)
}

pub data Plant { food: Food, is_known: Bool = false }
pub data Forage { plants: Map<Spot, Plant> = Map() }

pub spec fn Forage.food_at(self, at: Spot) -> Food? { @plants.get(at)?.food }

pub spec fn Forage.is_known(self, at: Spot) -> Bool {
  @plants.get(at) is some(plant) and plant.is_known
}

pub spec fn Forage.is_known_fruit(self, at: Spot) -> Bool {
  @is_known(at) and @food_at(at) == :fruit
}

pub spec fn Forage.has_no_fruit(self) -> Bool {
  every at: Spot { @food_at(at) != :fruit }
}

pub spec fn Forage.is_nearest_fruit(self, at: Spot, near: Spot) -> Bool {
  @food_at(at) == :fruit and every other: Spot {
    @food_at(other) != :fruit or spot.cells_apart(near, at) <= spot.cells_apart(near, other)
  }
}

// She knows the fruit that's nearest to this spot, if there's any fruit at all.
pub spec fn Forage.has_shown_fruit(self, near: Spot) -> Bool {
  @has_no_fruit() or any at: Spot { @is_known(at) and @is_nearest_fruit(at, near) }
}

// The same food is in the same places, and she has forgotten none of it.
pub spec fn is_only_learned(before: Forage, after: Forage) -> Bool {
  every at: Spot {
    after.food_at(at) == before.food_at(at) and (after.is_known(at) or not before.is_known(at))
  }
}

// Whatever has sprouted is in a new place, and she doesn't know of it yet.
pub spec fn is_only_grown(before: Forage, after: Forage) -> Bool {
  every at: Spot {
    if before.plants.has(at) {
      after.plants.get(at) == before.plants.get(at)
    } else {
      not after.is_known(at)
    }
  }
}

pub fn Forage.sprout(edit self, ground: Land, season: Season, edit rng: Rng) {
  claim is_only_grown(old self, self)

  (ferns, fruit) = crop(season)
  free = ground.dry_spots().filter(at => not @plants.has(at))
  for index, at in rng.sample(free, ferns + fruit) {
    @plants[at] = Plant { food: if index < ferns { :ferns } else { :fruit } }
  }
}

pub fn Forage.notice(edit self, from: Spot, sight: Size) {
  claim is_only_learned(old self, self)
  claim every at: Spot {
    if @is_known_fruit(at) and not (old self).is_known(at) {
      spot.squared_distance(from, at) < 3 * 3
    }
  }

  for at in from.around(sight) {
    edit plant = @plants.get(at) else continue
    if plant.food is :ferns or from.distance(at) <= scent_range { plant.is_known = true }
  }
}

pub fn Forage.known_at(self, at: Spot) -> Food? {
  plant = try @plants.get(at)
  if plant.is_known { plant.food } else { none }
}

pub fn Forage.known_fruit(self) -> List<Spot> {
  @plants.keys().filter(at => @known_at(at) == :fruit)
}

// Makes known the fruit that's nearest to a relative. Returns where it is, if that's news to her.
pub fn Forage.reveal_fruit(edit self, near: Spot) -> Spot? {
  claim is_only_learned(old self, self)
  claim every at: Spot {
    (@is_known(at) and not (old self).is_known(at)) == (result == at)
  }

  claim if result is some(at) { @is_nearest_fruit(at, near) }
  claim @has_shown_fruit(near)

  at = try @nearest(near, plant => plant.food is :fruit)
  if @known_at(at) is not none { return none }
  @plants[at] = Plant { food: :fruit, is_known: true }
  at
}

pub fn Forage.nearest(self, from: Spot, is_wanted: fn(Plant) -> Bool) -> Spot? {
  spots = @plants.filter_map((at, plant) => if is_wanted(plant) { at } else { none })
  spots.min_by(at => from.distance(at))
}
