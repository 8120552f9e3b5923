const plain = Land.filled_by(at => if 40 <= at.x <= 42 { :river } else { :meadow })
const start = Spot { x: 10, y: 10 }

fn Relative.roam_for(edit self, hours: Int, her: Spot, depth: Depth) {
  var rng = random.new(1)
  for _ in 0..hours { @roam(plain, her, depth, false, edit rng) }
}

test "a meeting needs her beside it, with a voice that it knows" {
  var aunt = Relative.new(:cora, start)
  aunt.meet(Spot { x: 12, y: 10 }, 3, is_introduced: false)
  aunt.meet(Spot { x: 11, y: 11 }, 4, is_introduced: false)
  expect aunt.remembered == 0 and aunt.notes_left(3) == 0
  aunt.meet(Spot { x: 11, y: 11 }, 3, is_introduced: false)
  expect aunt.remembered == 3 and aunt.notes_left(3) == 3
}

test "it comes to greet a changed voice, and backs away from a strange one" {
  her = Spot { x: 13, y: 10 }
  var friend = Relative.new(:cora, start), stranger = Relative.new(:cora, start)
  friend.roam_for(5, her, 3)
  stranger.roam_for(1, her, 4)
  expect friend.spot == Spot { x: 12, y: 10 } and stranger.spot == Spot { x: 9, y: 10 }
}

test "it wades a river to its feeding ground, and stays there" {
  var uncle = Relative { ..Relative.new(:dunn, start), feeding_ground: Spot { x: 43, y: 20 } }
  uncle.roam_for(each(35..60), Spot { x: 0, y: 0 }, 0)
  expect plain.is_dry(uncle.spot) and uncle.spot.distance(uncle.feeding_ground) <= 3
}

// Returns how many cells it moves east in an hour, for each of many seeds. She's `gap` cells east.
fn steps_east(gap: Int, depth: Depth, has_escort: Bool = false) -> List<Int> {
  List.filled_by(100, seed => {
    var kin = Relative.new(:cora, start), rng = random.new(seed)
    kin.roam(plain, Spot { x: start.x + gap, y: start.y }, depth, has_escort, edit rng)
    kin.spot.x - start.x
  })
}

// One that's grazing stays put for most hours, and otherwise strays either way.
fn is_grazing(steps: [Int]) -> Bool {
  steps.count(step => step == 0) > 70 and steps.has(1) and steps.has(-1)
}

test "it greets her from four cells and no farther, and only if her voice has changed" {
  expect steps_east(4, depth: 1).all(step => step == 1)
  expect is_grazing(steps_east(5, depth: 1)) and is_grazing(steps_east(4, depth: 0))
}

test "a stranger backs away from three cells and no farther, unless she has an escort" {
  expect steps_east(3, depth: 4).all(step => step == -1)
  expect is_grazing(steps_east(4, depth: 4))
    and is_grazing(steps_east(3, depth: 4, has_escort: true))
}

test "a stranger that's wading when she comes near doesn't stay in the river" {
  var uncle = Relative {
    ..Relative.new(:dunn, Spot { x: 40, y: 10 }),
    feeding_ground: Spot { x: 20, y: 20 },
  }

  uncle.roam_for(3, Spot { x: 38, y: 10 }, 4)
  expect plain.is_dry(uncle.spot)
}

test "a new season sends it to a dry feeding ground in its range, and clears its mark" (seed: u32) {
  var kin = Relative.new(each(Name.all), Spot { x: 71, y: 39 }), rng = random.new(seed)
  kin.mark = kin.spot
  kin.move_on(plain, edit rng)
  expect kin.mark is none
  expect plain.is_dry(kin.feeding_ground) and kin.feeding_ground.distance(kin.name.range) <= 7
}

// Returns the cells just west and east of each river, in one row.
fn banks(ground: Land, y: Int) -> List<Spot> {
  row = List.filled_by(land.width, x => Spot { x, y })
  row.filter(
    at => ground.is_dry(at) and [-1, 1].any(dx => {
      0 <= at.x + dx < land.width and not ground.is_dry(Spot { x: at.x + dx, y })
    })
  )
}

fn check_gathering(seed: u32) {
  var rng = random.new(seed)
  ground = Land.generate(edit rng)
  for name in Name.all {
    home = choose_feeding_ground(name, ground, edit rng)
    for her in banks(ground, rng.below(land.height)) {
      var kin = Relative.new(name, home), has_arrived = false
      kin.set_out()
      for _ in 0..48 {
        kin.roam(ground, her, 1, false, edit rng)
        kin.meet(her, 1, is_introduced: false)

        // Once it's there, it leaves only to greet her.
        is_there = kin.spot.distance(land.pass) <= 5
        expect is_there or not has_arrived or kin.spot.distance(her) <= 4
        has_arrived = has_arrived or is_there
      }

      expect has_arrived
    }
  }
}

test "one that knows her reaches the pass in two days, whichever bank she waits on" (seed: u32) {
  check_gathering(seed)
}

test "one that has reached the pass may step out of it to greet her" { check_gathering(64296) }
