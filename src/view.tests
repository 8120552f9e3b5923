import ./game { staged, with_belly, with_plant }
import ./player { Plan, Player }
import ./relative { Name, Relative }

test "the screen shows her, the date and the keys" {
  var me = on_floodplain(1)
  screen = me.type_keys("")
  expect screen.contains("@)")
    and screen.contains("Spring, day 1 of 10")
    and screen.contains("quit")
}

test "the arrows and hjkl walk" {
  var me = on_floodplain(1)
  _ = me.type_keys(each("\x1b[A\x1b[D\x1b[D\x1b[B\x1b[B\x1b[C", "khhjjl"))
  expect me.game().spot.x == 35 and me.game().spot.y == 8
}

test "it draws at any size, and play is paused while that's too small" {
  (size, hours) = each(((1, 1), 0), ((20, 5), 0), ((81, 25), 1), ((250, 70), 1))
  var me = playing(Game.new(1), size)
  _ = me.type_keys("")
  _ = me.type_keys(each("j", "mj"))
  expect me.game().hour == hours
}

test "Space calls, and its ripple spreads and stops while no game time passes" {
  var me = on_floodplain(1)
  expect me.type_keys(" ").contains("You call, and Amma")
  me.let_ripple_spread()
  expect me.ripple() == 27 and me.game().hour == 2 and me.session.next_timeout() is none
}

test "a deep call's ripple starts again from her, and spreads to the end of its longer range" {
  var me = on_floodplain(1), player = Player.new(Plan { keeps: [] })
  while me.game().voice() < 8 { me.take_turn(player.choose(me.game())) }
  for _ in 0..2 {
    _ = me.type_keys(" ")
    expect me.ripple() == 0
    me.let_ripple_spread(steps: 60)
    expect me.ripple() == 22 + 2 * 8 + 5
  }
}

test "she swims only after Enter, and then by the arrows" {
  var me = on_floodplain(1)
  expect me.type_keys("\r" + "l".repeat(30)).contains("press Enter to swim")
  bank = me.game().spot
  expect me.game().land.is_dry(bank)
  _ = me.type_keys("\rl")
  expect me.game().spot.x == bank.x + 2
}

test "an arrow never takes her off the side of a ford into deep water" {
  var me = on_floodplain(1), player = Player.new(Plan { keeps: Name.all[..5] })
  while not me.game().known_fords.any(ford => ford.middle == me.game().spot) {
    me.take_turn(player.choose(me.game()))
  }

  for (key, way) in [("k", spot.Direction.north), ("j", :south)] {
    on_ford = me.game().spot
    expect me.game().is_deep(on_ford.next(way))
    expect me.type_keys(key).contains("Deep water") and me.game().spot == on_ford
  }
}

test "Enter says why she can't migrate yet" {
  var me = on_floodplain(1)
  expect me.type_keys("\r").contains("The herd doesn't migrate until autumn.")
}

test "after the end, r plays the same floodplain again and n plays the next" {
  (key, seed) = each(("r", 1), ("n", 2))
  var me = on_floodplain(1)
  _ = me.type_keys(".".repeat(168) + key)
  expect me.game().seed == seed and me.game().hour == 0
}

test "m shows the whole plain, with a guess at where the silent ones are" {
  var me = on_floodplain(1)
  screen = me.type_keys(" m")
  expect screen.contains("▼ pass ▼") and screen.contains("Huld?") and not screen.contains("Amma?")
  expect me.type_keys("m").contains("Belly")
}

test "it opens on the guide, which any key closes without taking a turn" {
  var me = Tester { ..on_floodplain(1), app: App.new(1) }
  page = me.type_keys("")
  expect page.contains("A VOICE THAT KEEPS CHANGING") and page.contains("Press any key.")
  expect me.type_keys("j").contains("Spring") and me.game().hour == 0
  expect me.type_keys("?") == page
}

test "quitting takes a second q, and no turns are taken while it asks" {
  var me = on_floodplain(1)
  expect me.type_keys("qj").contains("Quit?") and me.game().hour == 0
  expect not me.escape().contains("Quit?") and not me.session.has_quit()
  _ = me.type_keys("qq")
  expect me.session.has_quit()
}

test "a terminal that's too small is asked to grow" {
  var me = playing(Game.new(1), each((79, 24), (80, 23)))
  expect me.type_keys("").contains("at least 80 by 24")
}

test "through a whole year, each turn's news is on the screen in full" {
  var me = on_floodplain(1), player = Player.new(Plan { keeps: Name.all[..5] })
  var screen = Text()
  while me.game().ending is none {
    for line in me.game().news.map(happened => words.tell(happened, me.game().spot)) {
      expect on_one_line(screen).contains(line.text)
    }

    screen = me.watch(edit player)
  }

  expect screen.contains("You call once more")
}

test "a lead in the log points from where she is, after she has walked past it" {
  var me = on_floodplain(1)
  expect log_of(me.type_keys(" ")).contains("The reply leads to fruit: 4 S.")
  screen = me.type_keys("jjjjjjjjhhhh")
  expect screen.contains("●● 5 NE") and log_of(screen).contains("The reply leads to fruit: 5 NE.")
}

// Returns the distances and directions that follow each of these headings in the log.
fn pointers_after(log: Str, heading: Str) -> List<Text> {
  log.split_text(heading).list()[1..].flat_map(rest => {
    sentence = rest.cut('.').0.replace(" and ", ", ")
    sentence.split_text(", ").map(pointer => "{pointer}")
  })
}

// Whatever the log tells her to do works now. Returns how many leads it gives.
fn check_directions(log: Str, me: Tester) -> Int {
  (game, her) = (me.game(), me.game().spot)
  to_fruit = pointers_after(log, "leads to fruit: ")
  fruit = game.forage.plants.keys().filter(at => game.forage.known_at(at) == :fruit)
  expect to_fruit.all(pointer => fruit.any(at => words.place(at, her) == pointer))

  to_fords = pointers_after(log, "cross safely: ")
  expect to_fords.all(pointer => {
    game.known_fords.any(ford => words.place(ford.middle, her) == pointer)
  })

  expect not log.contains("press Enter to swim") or me.would_enter_swim()
  to_fruit.size + to_fords.size
}

// Takes each action a few times, and passes on the game and the log from before each turn, and the
// tester and the log from after it.
fn wander(seed: u32, moves: [(Action, u8)], check: fn(Game, Str, Tester, Str)) {
  var me = on_floodplain(seed)
  var log = log_of(me.type_keys(""))
  for (action, times) in moves.first_items(12) {
    for _ in 0..=times % 12 {
      (before, earlier_log) = (copy me.game(), copy log)
      me.take_turn(action)
      if me.game().ending is not none { return }
      log = log_of(me.type_keys(""))
      check(before, earlier_log, me, log)
    }
  }
}

test "the log's directions are right at every turn of a year" {
  var me = on_floodplain(u32(each(1..=2))), player = Player.new(Plan { keeps: Name.all })
  var leads = 0
  while me.game().ending is none {
    log = log_of(me.watch(edit player))
    leads += check_directions(log, me)
  }

  expect leads > 20
}

test "the log's directions are right whatever she does" (seed: u32, moves: List<(Action, u8)>) {
  wander(seed, moves, (_, _, me, log) => { _ = check_directions(log, me) })
}

test "the log offers a swim only while Enter would swim" {
  var me = on_floodplain(1)
  _ = me.type_keys("l".repeat(30))
  log = log_of(me.type_keys(each("", ".", "h", "m.m")))
  expect log.contains("press Enter to swim") == me.would_enter_swim()
}

test "a second bite in a row is told" {
  var me = on_floodplain(7)
  log = log_of(me.type_keys("l".repeat(22) + "\rll"))
  expect me.game().body.hearts == 1
  expect log.ends_with("Jaws close on your tail! You tear free, and lose a heart. (2 times)")
}

// A turn that's refused takes no time, and changes nothing that she needs to hear of.
fn check_told(before: Game, earlier_log: Str, me: Tester, log: Str) {
  has_happened = me.game().hour > before.hour and not me.game().news.is_empty()
  expect not has_happened or log != earlier_log
}

test "whatever happens to her changes the log" (seed: u32, moves: List<(Action, u8)>) {
  wander(seed, moves, check_told)
}

test "whatever happens to her in a river changes the log" {
  wander(u32(each(0..20)), [(:swim(:east), 11), (:swim(:east), 11)], check_told)
}

test "the herd's list is whole after a call as the season turns, which crowds the log" {
  var me = on_floodplain(3), player = Player.new(Plan { keeps: [] })
  while me.game().hour < 236 { me.take_turn(player.choose(me.game())) }
  while me.game().hour < 239 { me.take_turn(:rest) }
  screen = me.type_keys(" ")
  expect screen.lines()[19].starts_with("You call, and")
  expect screen.contains("Huld  C5")
}

test "however crowded the log is, the panel has her condition, her leads and the whole herd" {
  var me = on_floodplain(1)
  me.crowd_the_log(strangers: each(1..=8))
  screen = me.type_keys("")
  expect ["Voice C5", "Size", "Belly", "♥♥♥", "== ?", "Knows you"].all(
    part => screen.contains(part)
  )
  expect Name.all.all(name => screen.contains("{name.title}  C5"))
}

test "however crowded the log is, the whole map has her, the pass and the whole herd" {
  (key, edge) = each(("k", 0), ("j", 39))
  var me = on_floodplain(1)
  _ = me.type_keys("lllll" + key.repeat(40))
  me.crowd_the_log(strangers: each(1..=8))
  screen = me.type_keys("m")
  expect me.game().spot.y == edge and screen.contains("@") and screen.contains("▼ pass ▼")

  // The log names them too, so only the rows above it count.
  chart = screen.cut_text("Amma shies").0
  expect Name.all.all(name => chart.contains(name.title))
}

test "the whole herd's answers and a new season's news are whole at 80 by 24, in either view" {
  her = Spot { x: 36, y: 24 }
  var herd = Name.all.map(name => {
    Relative.new(name, Spot { x: 22 + 4 * Int(name), y: 32 - 16 * (Int(name) % 2) })
  })

  herd[1].mark = her.next(:east)
  var year = staged(hour: 238, her, herd, notes: 3)
  for kin in herd {
    year = with_plant(year, kin.spot.next(:east), :fruit, is_known: false)
  }

  var me = playing(with_belly(year, 25))
  screen = me.type_keys(each("g2", "mg2"))
  entry = me.app.log.last() else panic("the journey is in the log")
  trip = entry.trip else panic("it's a journey")
  expect trip.replies[0] == :answered(Name.all) and entry.news.size == 4
  told = words.recount(trip, me.game()) + entry.news.map(item => words.tell(item, me.game().spot))
  expect log_of(screen, may_grow: true).ends_with(told.map(line => line.text).join(" "))
  expect Name.all.all(name => screen.cut_text("Your call takes").0.contains(name.title))
}

test "an offer to swim stays in view through journeys that take no time" {
  var me = on_floodplain(1)
  screen = me.type_keys("l".repeat(30) + each("", "m") + "g3g4g5gf")
  expect on_one_line(screen).contains("press Enter to swim")
  expect me.would_enter_swim()
}

test "a journey that takes no time doesn't tell the last turn's news again, or put out a call" {
  var me = on_floodplain(7)
  _ = me.type_keys(" g3g3")
  expect me.app.log.last()?.news == [] and me.game().call is not none
  expect log_of(me.type_keys("")).ends_with("You know no safe way to Cora. (2 times)")
}

test "the guide and the line of keys give g and w, and are whole at 80 by 24" {
  var me = on_floodplain(1)
  keys = me.type_keys(each("", "m")).lines()[23]
  expect keys == key_line and keys.contains("g go") and keys.contains("w wait")
  page = me.type_keys("?")
  expect page.contains("g       choose a place, and go")
    and page.contains("w       wait for up to a day")
  expect page.contains("Press any key.") and not page.contains("…")
}
