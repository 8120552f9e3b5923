// Asks a relative along with f, and reads what the screen says of her escort.
import ./game { staged }
import ./land
import ./player { Plan, Player }
import ./relative { Relative }
import ./spot { Spot }
import ./view { Tester, on_floodplain, playing, where_is }

test "f asks the relative beside her along" {
  var me = on_floodplain(1), player = Player.new(Plan { keeps: [:amma] })
  expect me.type_keys("f").contains("Stand beside a relative who knows you")
  while not me.game().herd[0].is_beside(me.game().spot) { me.take_turn(player.choose(me.game())) }

  expect me.type_keys("f").contains("Amma will walk with you") and me.game().escort() == :amma
}

fn beside_bram(hour: Int) -> Tester {
  playing(staged(hour, her: land.nest, [Relative.new(:bram, land.nest.next(:west))]))
}

test "one that agrees in the last hour of spring is her escort for four days" {
  var me = beside_bram(hour: 239)
  screen = me.type_keys("f")
  expect screen.contains("Bram will walk with you") and screen.contains("The rains come")
  expect where_is(:bram, screen) == "escort"
  expect where_is(:bram, me.type_keys(".".repeat(94))) == "escort"
  expect me.type_keys(".").contains("Bram leaves your side") and me.game().hour == 335
}

test "an escort that runs into a new season doesn't use up that season's" {
  var me = beside_bram(hour: each(145, 200, 239))
  expect me.type_keys("f" + ".".repeat(95)).contains("Bram leaves your side")
  expect where_is(:bram, me.type_keys("f")) == "escort"

  // The second escort is this season's own.
  expect not me.game().herd[0].is_willing
}

test "one that has set out for the pass still walks with her, and introduces her" {
  var amma = Relative.new(:amma, land.nest.next(:west))
  for notes in [3, 4] { amma.meet(land.nest, notes, is_introduced: false) }
  amma.set_out()
  bram = Relative.new(:bram, Spot { x: 36, y: 15 })
  var me = playing(staged(hour: 810, her: land.nest, [amma, bram], notes: 4))
  expect where_is(:amma, me.type_keys("f")) == "escort"

  var screen = Text()
  while not me.game().herd[1].is_beside(me.game().spot) {
    expect me.game().herd[1].remembered == 0 and me.game().escort() == :amma
    (her, him) = (me.game().spot, me.game().herd[1].spot)
    screen = me.type_keys(if him.x < her.x { "h" } else if him.x > her.x { "l" } else { "j" })
  }

  expect screen.contains("Amma introduces you") and me.game().herd[1].remembered == 4
}
