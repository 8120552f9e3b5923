// Reads what the screen says of meals and of hunger.
import ./game { meadow, with_belly }
import ./player { Plan, Player }
import ./view { log_of, on_floodplain, playing }

test "it says when there's nothing to eat, and when she has starved" {
  var me = on_floodplain(1)
  expect me.type_keys("e").contains("There's nothing to eat here.")
  expect me.type_keys(".".repeat(168)).contains("Too weak to call")
}

// Plays a year without visiting anyone, and returns how many meals lost her a relative.
fn costly_meals(seed: u32) -> Int {
  var me = on_floodplain(seed), player = Player.new(Plan { keeps: [] })
  var screen = Text(), count = 0
  while me.game().ending is none {
    was_warned = screen.contains("will forget you.")
    screen = me.watch(edit player)
    told = me.game().news
    if told.first() is some(:ate(_)) {
      expect was_warned == told.any(item => item is :forgot(_))
      if was_warned { count += 1 }
    }
  }

  count
}

test "a meal that would lose her relatives says so first, and no other meal does" {
  expect costly_meals(1) + costly_meals(2) + costly_meals(3) > 0
}

test "the log tells of each heart that hunger takes, under the whole map" {
  var me = on_floodplain(7)
  _ = me.type_keys("m")
  for _ in 0..119 { expect not me.type_keys(".").contains("has cost") }
  expect log_of(me.type_keys("."), may_grow: true)
    .ends_with("Hunger has cost you a heart, and you have two.")
  expect log_of(me.type_keys(".".repeat(24)), may_grow: true)
    .ends_with("Hunger has cost you a heart, and you have one.")
  expect me.type_keys(".".repeat(24)).contains("Too weak to call")
  expect me.game().hour == 168 and me.game().news == [:season_ending(:spring)]
}

test "the log tells of a heart that hunger takes as a new season heals one, on either map" {
  var me = on_floodplain(7)
  _ = me.type_keys(each("", "m") + "geegewe")
  for (hour, told) in [
    (192, "Hunger has cost you a heart, and you have two."),
    (216, "Hunger has cost you a heart, and you have one."),
    (
      240,
      "The rains come, and the herd moves to new feeding grounds. "
        + "Hunger has cost you a heart, and you have one. Your voice drops to B4.",
    ),
  ] {
    expect log_of(me.type_keys(".".repeat(hour - me.game().hour)), may_grow: true).ends_with(told)
  }

  expect me.game().body.hearts == 1 and me.game().ending is none
}

test "the log tells of a heart that hunger takes as winter comes, under the ending" {
  var me = playing(with_belly(meadow(hour: 959), -23))
  expect me.game().body.hearts == 3
  screen = me.type_keys(".")
  expect screen.contains("Snow falls")
  expect log_of(screen).ends_with("Hunger has cost you a heart, and you have two.")
}
