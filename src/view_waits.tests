// Presses w, and reads what the log says of the wait. journey.tests has the rules of waits.
import ./game { is_same_year, staged }
import ./land
import ./relative { Name, Relative }
import ./spot { Spot }
import ./view { Tester, log_of, on_floodplain, playing, rows_of }

test "w waits until the fern that she's standing on fits" {
  var me = on_floodplain(7)
  expect me.type_keys("geege").contains("You'll have room for the ferns in 15 hours.")
  expect me.game().hour == 9 and me.game().body.growth == 1
  expect log_of(me.type_keys("w"))
    .ends_with("You wait for 15 hours. You have room for the ferns now.")
  expect me.game().hour == 24
}

test "w waits a day at a time, and stops for her belly and before hunger costs a heart" {
  var me = on_floodplain(7)
  expect log_of(me.type_keys("w")).ends_with("You wait for 24 hours. A whole day has passed.")
  expect log_of(me.type_keys("w")).ends_with("(2 times)") and me.game().hour == 48
  expect log_of(me.type_keys("w")).contains("Your belly rumbles.") and me.game().hour == 72
  rows = rows_of(me.type_keys("g"))
  expect rows[1] == "2 Bram 20 hours" and rows[10] == "p pass 29 hours empties your belly"
  _ = me.escape()
  expect log_of(me.type_keys("w")).contains("You're starving.") and me.game().hour == 96
  expect log_of(me.type_keys("w"))
    .contains("You wait for 23 hours. Hunger is about to cost a heart.")
  expect log_of(me.type_keys("wge")).ends_with("The arrows and . still work. (2 times)")
  expect me.game().hour == 119 and me.game().body.hearts == 3
  _ = me.type_keys(".")
  expect me.game().body.hearts == 2
}

test "late in the year too, w stops before hunger costs a heart, and then takes no time" {
  var me = on_floodplain(1)
  _ = me.type_keys("gewe".repeat(26) + "w".repeat(8))
  expect me.game().hour == 648 and me.game().body.belly == 0
  expect log_of(me.type_keys("w"))
    .contains("You wait for 11 hours. Hunger is about to cost a heart.")
  _ = me.type_keys("w")
  expect me.game().hour == 659 and me.game().body.hearts == 3
}

test "w waits until the herd is ready, and leaves it to her to migrate" {
  herd = Name.all[..5].map(name => {
    var kin = Relative.new(name, Spot { x: if name is :edda { 25 } else { 38 }, y: 36 })
    for notes in 1..=12 { kin.meet(kin.spot, notes, is_introduced: false) }
    kin.set_out()
    kin
  })

  var me = playing(staged(hour: 800, her: land.pass, herd, notes: 12))
  screen = me.type_keys("w")
  expect screen.contains("The herd is ready. Press Enter to migrate.")
  expect log_of(screen).ends_with("You wait for 6 hours. The herd is ready to migrate.")
  expect me.game().hour == 806 and me.game().ending is none

  // Being ready already doesn't cut the next wait short.
  expect log_of(me.type_keys("w")).ends_with("You wait for 24 hours. A whole day has passed.")
  expect me.type_keys("\r").contains("You call once more")
}

fn in_deep_water() -> Tester {
  var me = on_floodplain(1)
  _ = me.type_keys("l".repeat(30) + "\r")
  expect me.game().is_deep(me.game().spot)
  me
}

test "g and w are refused in deep water" {
  var me = in_deep_water()
  before = copy me.game()
  screen = me.type_keys(each("g", "w"))
  expect rows_of(screen).is_empty() and screen.contains("You can't go or wait in deep water.")
  expect is_same_year(me.game(), before)
}
