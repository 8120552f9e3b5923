// Presses the keys of the view, and reads the screen. view.fakes has the Tester that does so.
import ./player { Plan, Player }
import ./relative { Name }

// ## The pages and the dialogs

test "it opens on the guide, which any key closes without taking a turn" {
  var me = Tester { ..on_floodplain(1), app: App.new(1) }
  page = me.type_keys("")
  expect page.contains("A VOICE THAT KEEPS CHANGING") and page.contains("Press any key.")
  expect me.type_keys("j").contains("Spring") and me.game().hour == 0
  expect me.type_keys("?") == page
}

test "the screen shows her, the date and the keys" {
  var me = on_floodplain(1)
  screen = me.type_keys("")
  expect screen.contains("@)")
    and screen.contains("Spring, day 1 of 10")
    and screen.contains("quit")
}

test "the guide and the line of keys give g and w, and are whole at 80 by 24" {
  var me = on_floodplain(1)
  keys = me.type_keys(each("", "m")).lines()[23]
  expect keys == key_line and keys.contains("g go") and keys.contains("w wait")
  page = me.type_keys("?")
  expect page.contains("g       choose a place, and go")
    and page.contains("w       wait for up to a day")
  expect page.contains("Press any key.") and not page.contains("…")
}

test "m shows the whole plain, with a guess at where the silent ones are" {
  var me = on_floodplain(1)
  screen = me.type_keys(" m")
  expect screen.contains("▼ pass ▼") and screen.contains("Huld?") and not screen.contains("Amma?")
  expect me.type_keys("m").contains("Belly")
}

test "quitting takes a second q, and no turns are taken while it asks" {
  var me = on_floodplain(1)
  expect me.type_keys("qj").contains("Quit?") and me.game().hour == 0
  expect not me.escape().contains("Quit?") and not me.session.has_quit()
  _ = me.type_keys("qq")
  expect me.session.has_quit()
}

test "after the end, r plays the same floodplain again and n plays the next" {
  (key, seed) = each(("r", 1), ("n", 2))
  var me = on_floodplain(1)
  _ = me.type_keys(".".repeat(168) + key)
  expect me.game().seed == seed and me.game().hour == 0
}

test "the floodplain after the last is the first" {
  var me = on_floodplain(4294967295)
  expect me.type_keys(".".repeat(168)).contains("Too weak to call")
  screen = me.type_keys("n" + ".".repeat(168))
  expect screen.contains("Too weak to call") and screen.contains("This was floodplain 0.")
}

// ## The terminal's size

test "it draws at any size, and play is paused while that's too small" {
  (size, hours) = each(((1, 1), 0), ((20, 5), 0), ((81, 25), 1), ((250, 70), 1))
  var me = playing(Game.new(1), size)
  _ = me.type_keys("")
  _ = me.type_keys(each("j", "mj"))
  expect me.game().hour == hours
}

test "a terminal that's too small is asked to grow" {
  var me = playing(Game.new(1), each((79, 24), (80, 23)))
  expect me.type_keys("").contains("at least 80 by 24")
}

// ## The keys that take a turn

test "the arrows and hjkl walk" {
  var me = on_floodplain(1)
  _ = me.type_keys(each("\x1b[A\x1b[D\x1b[D\x1b[B\x1b[B\x1b[C", "khhjjl"))
  expect me.game().spot.x == 35 and me.game().spot.y == 8
}

test "she swims only after Enter, and then by the arrows" {
  var me = on_floodplain(1)
  expect me.type_keys("\r" + "l".repeat(30)).contains("press Enter to swim")
  bank = me.game().spot
  expect me.game().land.is_dry(bank)
  _ = me.type_keys("\rl")
  expect me.game().spot.x == bank.x + 2
}

test "an offer to swim outlasts the guide, the map and both dialogs, where Enter doesn't swim" {
  var me = on_floodplain(1)
  expect me.type_keys("l".repeat(30)).contains("press Enter to swim")
  bank = me.game().spot
  expect me.type_keys("?xmg").contains("Go where?")
  _ = me.escape()
  expect me.type_keys("q\r").contains("Quit?")
  expect log_of(me.escape()).contains("press Enter to swim") and me.game().spot == bank
  expect log_of(me.type_keys("\r")).contains("Jaws close on your tail!")
  expect me.game().spot == bank.next(:east) and me.game().is_deep(me.game().spot)
}

test "an arrow never takes her off the side of a ford into deep water" {
  var me = on_floodplain(1), player = Player.new(Plan { keeps: Name.all[..5] })
  while not me.game().known_fords.any(ford => ford.middle == me.game().spot) {
    me.take_turn(player.choose(me.game()))
  }

  for (key, way) in [("k", spot.Direction.north), ("j", :south)] {
    on_ford = me.game().spot
    expect me.game().is_deep(on_ford.next(way))
    expect me.type_keys(key).contains("Deep water") and me.game().spot == on_ford
  }
}

test "Space calls, and its ripple spreads and stops while no game time passes" {
  var me = on_floodplain(1)
  expect me.type_keys(" ").contains("You call, and Amma")
  me.let_ripple_spread()
  expect me.ripple() == 27 and me.game().hour == 2 and me.session.next_timeout() is none
}

test "a deep call's ripple starts again from her, and spreads to the end of its longer range" {
  var me = on_floodplain(1), player = Player.new(Plan { keeps: [] })
  while me.game().voice() < 8 { me.take_turn(player.choose(me.game())) }
  for _ in 0..2 {
    _ = me.type_keys(" ")
    expect me.ripple() == 0
    me.let_ripple_spread(steps: 60)
    expect me.ripple() == 22 + 2 * 8 + 5
  }
}

test "Enter says why she can't migrate yet" {
  var me = on_floodplain(1)
  expect me.type_keys("\r").contains("The herd doesn't migrate until autumn.")
}
