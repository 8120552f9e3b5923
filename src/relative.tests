const plain = Land.filled_by(at => if 40 <= at.x <= 42 { :river } else { :meadow })
const start = Spot { x: 10, y: 10 }

fn Relative.roam_for(edit self, hours: Int, her: Spot, call: Depth) {
  var rng = random.new(1)
  for _ in 0..hours { @roam(plain, her, call, false, edit rng) }
}

test "a meeting needs her beside it, with a voice that it knows" {
  var aunt = Relative.new(:cora, start)
  aunt.meet(Spot { x: 12, y: 10 }, 3, is_introduced: false)
  aunt.meet(Spot { x: 11, y: 11 }, 4, is_introduced: false)
  expect aunt.remembered == 0 and aunt.notes_left(3) == 0
  aunt.meet(Spot { x: 11, y: 11 }, 3, is_introduced: false)
  expect aunt.remembered == 3 and aunt.notes_left(3) == 3
}

test "it comes to greet a changed voice, and backs away from a strange one" {
  her = Spot { x: 13, y: 10 }
  var friend = Relative.new(:cora, start), stranger = Relative.new(:cora, start)
  friend.roam_for(5, her, 3)
  stranger.roam_for(1, her, 4)
  expect friend.spot == Spot { x: 12, y: 10 } and stranger.spot == Spot { x: 9, y: 10 }
}

test "it wades a river to its feeding ground, and stays there" {
  var uncle = Relative { ..Relative.new(:dunn, start), feeding_ground: Spot { x: 43, y: 20 } }
  uncle.roam_for(each(35..60), Spot { x: 0, y: 0 }, 0)
  expect plain.is_dry(uncle.spot) and uncle.spot.distance(uncle.feeding_ground) <= 3
}
