// Takes turns of staged games. game.fakes has the staging that other modules' tests share.

// Returns a game on empty ground, with a thicket north of the nest and a river from column 40
// to 42.
fn clearing() -> Game {
  on_ground(meadow(), at => {
    if 40 <= at.x <= 42 {
      :river
    } else if at == land.nest.next(:north) {
      :thicket
    } else {
      :meadow
    }
  })
}

fn Game.repeat(edit self, action: Action, times: Int) {
  for _ in 0..times { @play(action) }
}

fn Game.add(edit self, name: Name, x: Int, y: Int) { @herd.push(Relative.new(name, Spot { x, y })) }

// ## Walking, swimming and seeing

test "a step takes an hour, or two into a thicket" {
  var game = clearing()
  game.play(:walk(:north))
  expect game.spot == Spot { x: 36, y: 6 } and game.hour == 2
  game.play(:walk(:west))
  expect game.spot == Spot { x: 35, y: 6 } and game.hour == 3
}

test "she stops at a river and at the floodplain's edge, and loses no time there" {
  var game = clearing()
  game.repeat(:walk(:east), 9)
  game.repeat(:walk(:north), 9)
  expect game.spot == Spot { x: 39, y: 0 } and game.hour == 10
}

// Returns the hearts that she has left after swimming the river.
fn hearts_after_swimming(seed: Int) -> Int {
  var game = Game { ..clearing(), rng: random.new(seed), spot: Spot { x: 39, y: 7 } }
  game.repeat(:swim(:east), 4)
  expect if game.body.hearts == 0 {
    game.ending == :taken
  } else {
    game.hour == 10 and game.spot.x == 43
  }

  game.body.hearts
}

test "swimming is slow, often hurts, and now and then kills" {
  hearts = List.filled_by(300, hearts_after_swimming)
  expect 100 < hearts.count(left => left == 3) < 155 and 0 < hearts.count(left => left == 0) < 15
}

test "she sees less from a thicket" {
  var game = clearing()
  there = Spot { x: 36, y: 3 }
  expect game.can_see(there)
  game.play(:walk(:north))
  expect not game.can_see(there)
}

test "she sees six cells from open ground, four from woods and two from a thicket" {
  (terrain, cells) =
    each((land.Terrain.meadow, 6), (land.Terrain.woods, 4), (land.Terrain.thicket, 2))
  game = on_ground(meadow(), _ => terrain)
  expect game.can_see(Spot { x: 36 + cells, y: 7 })
    and not game.can_see(Spot { x: 37 + cells, y: 7 })
}

// ## Food and hunger

test "she sees ferns from afar, and finds fruit only from close by" {
  var game = clearing()
  (ferns, fruit) = (Spot { x: 31, y: 7 }, Spot { x: 36, y: 10 })
  game = with_plant(game, ferns, :ferns, is_known: false)
  game = with_plant(game, fruit, :fruit, is_known: false)
  game = with_plant(game, game.spot, :fruit, is_known: false)
  game.look_around()
  expect game.forage.known_at(game.spot) == :fruit
  expect game.forage.known_at(ferns) == :ferns and game.forage.known_at(fruit) is none
  game.play(:walk(:south))
  expect game.forage.known_at(fruit) == :fruit
}

test "a meal is eaten once, and waits while she's full" {
  var game = clearing()
  game = with_plant(game, game.spot, :fruit)
  game.play(:eat)
  expect game.news == [:ate(:fruit)] and game.body.belly == 142
  game.play(:eat)
  expect game.news == [:nothing_to_eat]

  game = with_plant(game, game.spot, :fruit)
  game.play(:eat)
  expect game.news == [:too_full] and game.hour == 2
  game.repeat(:rest, 46)
  game.play(:eat)
  expect game.news == [:ate(:fruit), :deepened(1)]
}

test "the forecast for a meal counts a season that turns during it" {
  var game = Game { ..clearing(), hour: each(237..=240) }
  game = with_plant(game, game.spot, :ferns)
  forecast = game.voice_after_eating(:ferns)
  game.play(:eat)
  expect game.voice() == forecast
}

test "she's warned when a day's food is left, and when none is" {
  var game = clearing(), warnings = List<(Int, News)>()
  for _ in 0..120 {
    game.play(:rest)
    for item in game.news { warnings.push((game.hour, item)) }
  }

  expect warnings == [(72, :hungry), (96, :starving), (120, :hunger_took_a_heart(2))]
}

test "she starves after three days on an empty belly, and then nothing more happens" {
  var game = clearing()
  game.repeat(:rest, 200)
  expect game.ending == :starved and game.hour == 96 + 72
}

// She starts on the river's bank, a few hours from a new season or from winter, so that a lost
// heart can share its turn with a bite, a thicket, a healed heart or the year's end.
test "whatever she's doing, she's told just when hunger takes a heart, and what's left" (
  season: Season,
  hours_before: u8,
  days_starved: u8,
  actions: List<Action>,
) {
  hour = 240 * (Int(season) + 1) - 1 - hours_before % 6
  for hours_starved in 16..24 {
    var game = Game { ..clearing(), hour, spot: Spot { x: 39, y: 7 } }
    game = on_ground(game, at => if at.x < 39 { :thicket } else { game.land.at(at) })
    game = with_belly(game, -24 * Int(days_starved % 3) - hours_starved)
    for action in actions.first_items(8) + [Action.call, :call, :call, :call] {
      before = copy game
      game.play(action)
      if before.ending is not none or game.ending is some(:starved | :taken) { break }
      var her = copy before.body
      if game.news.first() is some(:ate(food)) { her.eat(food) }
      for _ in before.hour..game.hour { her.digest_an_hour() }
      expect game.news.filter(item => item is :hunger_took_a_heart(_))
        == if her.hearts < before.body.hearts {
          [:hunger_took_a_heart(game.body.hearts)]
        } else {
          []
        }
    }
  }
}

// ## The seasons

test "she has three days' warning of a season's end" {
  var game = Game { ..clearing(), hour: 167 }
  game.play(:rest)
  expect game.news == [:season_ending(:spring)]
}

test "a new season deepens her voice and brings more food" {
  var game = Game { ..clearing(), hour: 239 }
  game.play(:rest)
  expect game.news == [:new_season(:rains), :deepened(1)] and game.forage.plants.size == 32
}

test "she's warned a note before she's forgotten, and told when she is" {
  var game = Game { ..clearing(), hour: 239 }
  game.add(:bram, 5, 30)
  deepen(edit game, 2)
  game.play(:rest)
  expect game.news.last() == :fading([:bram])
  game.hour = 479
  game.play(:rest)
  expect game.news.last() == :forgot([:bram])
}

test "winter ends the year, even in the middle of a step" {
  var game = Game { ..clearing(), hour: 959 }
  game.play(:walk(:north))
  expect game.ending == :left_behind(:far_from_pass) and game.hour == 960
}

// ## Calls and answers

test "a call is answered from the edge of its range, and not from beyond" {
  var game = clearing()
  game.add(:amma, 14, 7)
  game.add(:bram, 13, 7)
  game.play(:call)
  expect game.news == [:answered([:amma])]
  expect game.herd.map(kin => kin.mark) == [Spot { x: 14, y: 7 }, none]
}

test "answers stop at the fourth note, however often she has called" {
  var game = clearing()
  game.add(:amma, 20, 7)
  for notes in 0..=4 {
    game.play(:call)
    expect game.news == [:answered(if notes < 4 { [:amma] } else { [] })]
    expect game.herd[0].remembered == 0
    deepen(edit game, 1)
  }
}

test "an answer leads to the fruit nearest to that relative, and to no more till it's gone" {
  var game = clearing()
  game.add(:amma, 20, 7)
  (near, far) = (Spot { x: 15, y: 7 }, Spot { x: 30, y: 15 })
  game = with_plant(game, far, :fruit, is_known: false)
  game = with_plant(game, near, :fruit, is_known: false)
  game.play(:call)
  expect game.news == [:answered([:amma]), :led_to_fruit([near])]
  game.play(:call)
  expect game.forage.known_at(near) == :fruit and game.forage.known_at(far) is none
}

test "an answer shows a ford, which she then wades unharmed" (seed: u32) {
  var game = Game.new(seed)
  game.herd = [Relative.new(:amma, game.spot)]
  game.play(:call)
  [ford] = game.known_fords else panic("one answer shows one ford")
  game.spot = Spot { ..ford.middle, x: ford.middle.x - 2 }
  game.repeat(:walk(:east), 3)
  expect game.hour == 2 + 3
  game.play(:walk(:east))
  expect game.spot.x == ford.middle.x + 2 and game.body.hearts == 3
}

test "a call shows the ford nearest to the one that answers, and nothing of a silent one" {
  var game = Game { ..Game.new(1), forage: Forage {}, herd: [], hour: 480 }
  [north_west, _, south_west, _, _, south_east] = copy game.land.fords else panic("six fords")

  // Her call reaches both, but only Amma knows it. Amma's ford is far from her.
  game.add(:amma, north_west.middle.x + 2, north_west.middle.y)
  game.add(:bram, south_east.middle.x - 2, south_east.middle.y)
  deepen(edit game, 20)
  game.herd[0].meet(game.herd[0].spot, 20, is_introduced: true)
  game = with_plant(game, game.herd[1].spot, :fruit, is_known: false)
  game = with_plant(game, game.herd[0].spot, :fruit, is_known: false)
  game.spot = Spot { x: 36, y: south_west.middle.y }
  expect game.herd.all(kin => game.land.call_reaches(game.spot, kin.spot, 20))

  (amma, bram) = (game.herd[0].spot, game.herd[1].spot)
  game.play(:call)
  expect game.news
    == [:answered([:amma]), :led_to_fruit([amma]), :led_to_fords([north_west.middle])]
  expect game.known_fords == [north_west] and game.forage.known_at(bram) is none
  expect game.herd.map(kin => kin.mark) == [amma, none]
}

test "a mark stays until she comes to it and finds nobody there" {
  var game = clearing()
  game.add(:amma, 10, 30)
  game.herd[0].mark = Spot { x: 33, y: 7 }
  game.play(:walk(:west))
  expect game.herd[0].mark == Spot { x: 33, y: 7 }
  game.play(:walk(:west))
  expect game.herd[0].mark is none
}

// ## Meetings

test "a visit brings one relative's memory up to date, and nobody else's" {
  var game = clearing()
  game.add(:amma, 36, 12)
  game.add(:bram, 36, 30)
  deepen(edit game, 2)
  game.repeat(:walk(:south), 4)
  expect game.herd.map(kin => kin.remembered) == [2, 0]
  expect game.herd.map(kin => kin.mark is not none) == [true, false]
}

test "chasing one who has forgotten her does no good" {
  var game = clearing()
  game.add(:amma, 39, 7)
  deepen(edit game, 4)
  game.repeat(:walk(:east), 3)
  expect game.herd[0].is_beside(game.spot) and game.herd[0].remembered == 0
  expect game.news == [:shunned(:amma)]
}

// Returns a game in which she has a new voice, and Amma is four cells away, across the river.
fn across_the_river(hour: Hour) -> Game {
  var game = Game { ..clearing(), hour, spot: Spot { x: 39, y: 7 } }
  game.add(:amma, 43, 7)
  deepen(edit game, 1)
  game
}

test "one that's across a river comes to greet her" {
  var game = across_the_river(hour: 0)
  game.repeat(:rest, 3)
  expect game.news == [:met([:amma])]
}

// ## Escorts

// Returns a game in which Amma is beside her and knows her, and Bram, to the south, has forgotten.
fn half_forgotten() -> Game {
  var game = clearing()
  game.add(:amma, 35, 7)
  game.add(:bram, 36, 25)
  deepen(edit game, 3)
  game.play(:rest)
  deepen(edit game, 2)
  game.play(:rest)
  game
}

// Returns a game in which Amma, who knows her, and Bram, who doesn't, are both beside her. Bram has
// the river at his back, so he stays.
fn between_friend_and_stranger() -> Game {
  var game = Game { ..clearing(), spot: Spot { x: 38, y: 7 } }
  game.add(:amma, 37, 7)
  game.add(:bram, 39, 7)
  deepen(edit game, 4)
  for notes in [3, 4] { game.herd[0].meet(game.spot, notes, is_introduced: false) }
  game
}

test "an escort shows her where a stranger is, introduces her once, and leaves" {
  var game = half_forgotten()
  expect game.herd[1].mark is none
  game.play(:ask_along)
  expect game.news == [:escorting(:amma)] and game.herd[1].mark == game.herd[1].spot
  while game.escort() is not none {
    goal = game.herd[1].spot
    expect game.herd[1].remembered == 0 and game.herd[0].is_beside(game.spot)
    game.play(
      :walk(
        if goal.x < game.spot.x { :west } else if goal.x > game.spot.x { :east } else { :south }
      )
    )
  }

  expect game.news == [:introduced(:amma, :bram), :escort_left(:amma)]
  expect game.herd[1].remembered == 5 and game.herd.all(kin => not kin.is_willing)
}

test "an escort doesn't show her where those who still know her are" {
  var game = clearing()
  game.add(:amma, 35, 7)
  game.add(:bram, 10, 30)
  game.play(:ask_along)
  expect game.escort() == :amma and game.herd[1].mark is none
}

test "an escort stays four days, and won't come again until the next season" {
  var game = half_forgotten()
  game.play(:ask_along)
  game.play(:ask_along)
  expect game.news == [:already_escorting(:amma)]
  game.repeat(:rest, 94)
  expect game.escort() == :amma
  game.play(:rest)
  expect game.news == [:escort_left(:amma)]
  game.play(:ask_along)
  expect game.news == [:unwilling(:amma)]

  game.hour = 239
  game.play(:rest)
  game.play(:ask_along)
  expect game.escort() == :amma
}

test "she has one escort at a time, and a stranger won't be it" {
  var game = clearing()
  game.add(:amma, 35, 7)
  game.add(:bram, 37, 7)
  game.repeat(:ask_along, 2)
  expect game.news == [:escort_left(:amma), :escorting(:bram)]

  game.herd = [Relative.new(:cora, game.spot)]
  deepen(edit game, 4)
  game.play(:ask_along)
  expect game.news.first() == :nobody_to_ask
}

test "one who only happens to be beside her introduces nobody, until it's asked along" {
  var game = between_friend_and_stranger()
  game.play(:rest)
  expect game.herd.all(kin => kin.is_beside(game.spot)) and game.herd[0].knows(game.voice())
  expect game.news == [:shunned(:bram)] and game.herd[1].remembered == 0
  game.play(:ask_along)
  expect game.news == [:escorting(:amma), :introduced(:amma, :bram), :escort_left(:amma)]
  expect game.herd[1].remembered == 4
}

test "an escort whose four days end in this turn introduces nobody" {
  (hours, remembered) = each((94, 4), (95, 0))
  var game = between_friend_and_stranger()
  game.herd[0].start_escort()
  for _ in 0..hours {
    game.herd[0].roam(game.land, game.spot, 4, true, edit game.rng)
  }

  game.play(:rest)
  expect game.herd[1].remembered == remembered
}

test "one that agrees introduces a stranger beside her at once, at any hour of the year" {
  start = between_friend_and_stranger()
  for hour in 0..year_end {
    var game = Game { ..start, hour }
    if hour > 720 { game.herd[0].set_out() }
    game.play(:ask_along)
    expect game.news.has(:escorting(:amma)) and game.news.has(:introduced(:amma, :bram))
    expect game.herd[1].remembered == game.voice()
  }
}

// ## The migration

test "meeting a relative sends it to the pass in autumn, and not before" {
  (hour, sets_out) = each((718, false), (720, true))
  var game = Game { ..clearing(), hour }
  game.add(:amma, 35, 7)
  game.add(:bram, 33, 7)
  game.play(:rest)
  expect game.herd.map(kin => kin.is_migrating) == [sets_out, false]
}

test "an autumn call leaves behind one that it doesn't reach, and one that has forgotten her" {
  var game = Game { ..clearing(), hour: 720, spot: Spot { x: 2, y: 7 } }
  game.add(:amma, 20, 7)
  game.add(:bram, 70, 7)
  game.add(:cora, 20, 9)
  deepen(edit game, 4)
  for edit kin in game.herd[..2] { kin.meet(kin.spot, 4, is_introduced: true) }
  game.play(:call)
  expect game.news == [:answered([:amma]), :set_out([:amma])]
  expect game.herd.map(kin => kin.is_migrating) == [true, false, false]

  // Amma is on her way, so the place that she answered from isn't marked.
  expect game.herd[0].mark is none
}

test "one that sets out for the pass gets there, though she waits across the river from it" {
  var game = across_the_river(hour: 720)
  game.play(:call)
  expect game.news.has(:set_out([:amma]))
  game.repeat(:rest, 48)
  expect migration.is_at_pass(game.herd[0].spot)
}

// Returns the hours that Cora takes to reach the pass while she rests, or none after two days.
fn hours_to_the_pass(seed: u32, her: Place, from: Place, notes: Int) -> Int? {
  var game = Game { ..Game.new(seed), hour: 730, spot: her, herd: [Relative.new(:cora, from)] }
  game.herd[0].set_out()
  deepen(edit game, notes)
  for hours in 0..=48 {
    if game.herd[0].spot.distance(land.pass) <= 5 { return hours }
    game.play(:rest)
  }

  none
}

test "one that sets out from 44 cells away reaches the pass, where she rests" {
  expect hours_to_the_pass(1, her: land.pass, from: Spot { x: 6, y: 3 }, notes: each(0..=3)) == 28
}

test "one that knows her reaches the pass in two days, wherever they both are" (seed: u32) {
  var rng = random.new(seed)
  [her, from] = List.filled_by(2, _ => Spot { x: rng.below(land.width), y: rng.below(land.height) })
    else panic("two spots")
  expect hours_to_the_pass(seed, her, from, notes: rng.below(4)) is not none
}

// Returns a game at the pass on the first day of autumn, in which this many relatives know her
// voice, and graze twenty cells to the north.
fn autumn_with(relatives: Size, notes: Size) -> Game {
  var game = Game { ..clearing(), hour: 720, spot: land.pass }
  deepen(edit game, notes)
  for name in Name.all[..relatives] {
    var kin = Relative.new(name, Spot { x: 30 + Int(name), y: 16 })
    kin.meet(kin.spot, notes, is_introduced: true)
    game.herd.push(kin)
  }

  game
}

fn Game.gather(edit self) {
  @play(:call)
  @repeat(:rest, 30)
}

test "an autumn call gathers the herd, and she leaves with them" {
  var game = autumn_with(5, notes: 12)
  game.repeat(:rest, 30)
  game.play(:migrate)
  expect game.news == [:cannot_leave(:too_few(0))]
  game.gather()
  game.play(:migrate)
  expect game.ending == :migrated([:amma, :bram, :cora, :dunn, :edda])
}

test "she can't leave early, small, or with too few" {
  (relatives, notes, hour, reason) = each(
    (5, 12, 600, migration.Shortfall.too_early),
    (5, 11, 720, migration.Shortfall.too_small(1)),
    (4, 12, 720, migration.Shortfall.too_few(4)),
  )

  var game = Game { ..autumn_with(relatives, notes), hour }
  game.gather()
  game.play(:migrate)
  expect game.news == [:cannot_leave(reason)] and game.ending is none
  expect game.herd.all(kin => kin.is_migrating == (hour == 720))
}

test "those who gathered and then forgot her don't count" {
  var game = autumn_with(5, notes: 12)
  game.gather()
  deepen(edit game, 4)
  game.play(:migrate)
  expect game.news.last() == :cannot_leave(:too_few(0))
}

test "if she's ready at the first snow, she leaves without being told to" {
  var game = Game { ..autumn_with(6, notes: 12), hour: 928 }
  game.gather()
  expect game.ending is some(:migrated(names)) and names.size == 6
}
