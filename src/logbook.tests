// Reads the log from the screen.
import ./game { Action, staged, with_belly, with_plant }
import ./player { Plan, Player }
import ./relative { Name, Relative }
import ./spot { Spot }
import ./view { Tester, log_of, on_floodplain, on_one_line, playing }

// ## All the news is told

test "through a whole year, each turn's news is on the screen in full" {
  var me = on_floodplain(1), player = Player.new(Plan { keeps: Name.all[..5] })
  var screen = Text()
  while me.game().ending is none {
    for line in me.game().news.map(happened => words.tell(happened, me.game().spot)) {
      expect on_one_line(screen).contains(line.text)
    }

    screen = me.watch(edit player)
  }

  expect screen.contains("You call once more")
}

test "a second bite in a row is told" {
  var me = on_floodplain(7)
  log = log_of(me.type_keys("l".repeat(22) + "\rll"))
  expect me.game().body.hearts == 1
  expect log.ends_with("Jaws close on your tail! You tear free, and lose a heart. (2 times)")
}

test "a journey that takes no time doesn't tell the last turn's news again, or put out a call" {
  var me = on_floodplain(7)
  _ = me.type_keys(" g3g3")
  expect me.log().entries.last()?.news == [] and me.game().call_outcome is not none
  expect log_of(me.type_keys("")).ends_with("You know no safe way to Cora. (2 times)")
}

// Takes each action a few times, and passes on the game and the log from before each turn, and the
// tester and the log from after it.
fn wander(seed: u32, moves: [(Action, u8)], check: fn(Game, Str, Tester, Str)) {
  var me = on_floodplain(seed)
  var log = log_of(me.type_keys(""))
  for (action, times) in moves.first_items(12) {
    for _ in 0..=times % 12 {
      (before, earlier_log) = (copy me.game(), copy log)
      me.take_turn(action)
      if me.game().ending is not none { return }
      log = log_of(me.type_keys(""))
      check(before, earlier_log, me, log)
    }
  }
}

// A turn that's refused takes no time, and changes nothing that she needs to hear of.
fn check_told(before: Game, earlier_log: Str, me: Tester, log: Str) {
  has_happened = me.game().hour > before.hour and not me.game().news.is_empty()
  expect not has_happened or log != earlier_log
}

test "whatever happens to her changes the log" (seed: u32, moves: List<(Action, u8)>) {
  wander(seed, moves, check_told)
}

test "whatever happens to her in a river changes the log" {
  wander(u32(each(0..20)), [(:swim(:east), 11), (:swim(:east), 11)], check_told)
}

// ## What it tells her to do still works

test "a lead in the log points from where she is, after she has walked past it" {
  var me = on_floodplain(1)
  expect log_of(me.type_keys(" ")).contains("The reply leads to fruit: 4 S.")
  screen = me.type_keys("jjjjjjjjhhhh")
  expect screen.contains("●● 5 NE") and log_of(screen).contains("The reply leads to fruit: 5 NE.")
}

// Returns the distances and directions that follow each of these headings in the log.
fn pointers_after(log: Str, heading: Str) -> List<Text> {
  log.split_text(heading).list()[1..].flat_map(rest => {
    sentence = rest.cut('.').0.replace(" and ", ", ")
    sentence.split_text(", ").map(pointer => "{pointer}")
  })
}

// Whatever the log tells her to do works now. Returns how many leads it gives.
fn check_directions(log: Str, me: Tester) -> Int {
  (game, her) = (me.game(), me.game().spot)
  to_fruit = pointers_after(log, "leads to fruit: ")
  fruit = game.forage.plants.keys().filter(at => game.forage.known_at(at) == :fruit)
  expect to_fruit.all(pointer => fruit.any(at => words.place(at, her) == pointer))

  to_fords = pointers_after(log, "cross safely: ")
  expect to_fords.all(pointer => {
    game.known_fords.any(ford => words.place(ford.middle, her) == pointer)
  })

  expect not log.contains("press Enter to swim") or me.would_enter_swim()
  to_fruit.size + to_fords.size
}

test "the log's directions are right at every turn of a year" {
  var me = on_floodplain(u32(each(1..=2))), player = Player.new(Plan { keeps: Name.all })
  var leads = 0
  while me.game().ending is none {
    log = log_of(me.watch(edit player))
    leads += check_directions(log, me)
  }

  expect leads > 20
}

test "the log's directions are right whatever she does" (seed: u32, moves: List<(Action, u8)>) {
  wander(seed, moves, (_, _, me, log) => { _ = check_directions(log, me) })
}

test "the log offers a swim only while Enter would swim" {
  var me = on_floodplain(1)
  _ = me.type_keys("l".repeat(30))
  log = log_of(me.type_keys(each("", ".", "h", "m.m")))
  expect log.contains("press Enter to swim") == me.would_enter_swim()
}

test "an offer to swim stays in view through journeys that take no time" {
  var me = on_floodplain(1)
  screen = me.type_keys("l".repeat(30) + each("", "m") + "g3g4g5gf")
  expect on_one_line(screen).contains("press Enter to swim")
  expect me.would_enter_swim()
}

// ## A crowded log

test "the herd's list is whole after a call as the season turns, which crowds the log" {
  var me = on_floodplain(3), player = Player.new(Plan { keeps: [] })
  while me.game().hour < 236 { me.take_turn(player.choose(me.game())) }
  while me.game().hour < 239 { me.take_turn(:rest) }
  screen = me.type_keys(" ")
  expect screen.lines()[19].starts_with("You call, and")
  expect screen.contains("Huld  C5")
}

test "however crowded the log is, the panel has her condition, her leads and the whole herd" {
  var me = on_floodplain(1)
  me.crowd_the_log(strangers: each(1..=8))
  screen = me.type_keys("")
  expect ["Voice C5", "Size", "Belly", "♥♥♥", "== ?", "Knows you"].all(
    part => screen.contains(part)
  )
  expect Name.all.all(name => screen.contains("{name.title}  C5"))
}

test "however crowded the log is, the whole map has her, the pass and the whole herd" {
  (key, edge) = each(("k", 0), ("j", 39))
  var me = on_floodplain(1)
  _ = me.type_keys("lllll" + key.repeat(40))
  me.crowd_the_log(strangers: each(1..=8))
  screen = me.type_keys("m")
  expect me.game().spot.y == edge and screen.contains("@") and screen.contains("▼ pass ▼")

  // The log names them too, so only the rows above it count.
  chart = screen.cut_text("Amma shies").0
  expect Name.all.all(name => chart.contains(name.title))
}

test "the whole herd's answers and a new season's news are whole at 80 by 24, in either view" {
  her = Spot { x: 36, y: 24 }
  var herd = Name.all.map(name => {
    Relative.new(name, Spot { x: 22 + 4 * Int(name), y: 32 - 16 * (Int(name) % 2) })
  })

  herd[1].mark = her.next(:east)
  var year = staged(hour: 238, her, herd, notes: 3)
  for kin in herd {
    year = with_plant(year, kin.spot.next(:east), :fruit, is_known: false)
  }

  var me = playing(with_belly(year, 25))
  screen = me.type_keys(each("g2", "mg2"))
  entry = me.log().entries.last() else panic("the journey is in the log")
  trip = entry.trip else panic("it's a journey")
  expect trip.replies[0] == :answered(Name.all) and entry.news.size == 4
  told = words.recount(trip, me.game()) + entry.news.map(item => words.tell(item, me.game().spot))
  expect log_of(screen, may_grow: true).ends_with(told.map(line => line.text).join(" "))
  expect Name.all.all(name => screen.cut_text("Your call takes").0.contains(name.title))
}
