// Goes somewhere with g, and reads what the screen says of it. journey.tests has the rules.
import random
import ./game { is_same_year, staged }
import ./land
import ./relative { Name, Relative }
import ./spot { Spot }
import ./view { Tester, log_of, on_floodplain, playing, rows_of, where_is }

// Chooses a row of the open list, and expects the year to be as it is after Esc and these keys.
// Returns the screen.
fn choose_as_by_hand(edit me: Tester, row: Str, keys: Str) -> Text {
  var by_hand = playing(me.game())
  _ = by_hand.type_keys(keys)
  screen = me.type_keys(row)
  expect me.game().hour == by_hand.game().hour and is_same_year(me.game(), by_hand.game())
  screen
}

// ## Arriving, and finding fruit

test "she walks onto the fruit without eating it, and keys typed meanwhile come after" {
  var me = on_floodplain(7), by_hand = on_floodplain(7), hasty = on_floodplain(7)
  expect log_of(me.type_keys(" gf")).ends_with("You walk for 24 hours. You reach the fruit.")
  _ = by_hand.type_keys(" " + "j".repeat(17) + "h".repeat(7))
  expect is_same_year(me.game(), by_hand.game()) and me.game().hour == 26
  expect me.game().forage.known_at(me.game().spot) == :fruit
  expect hasty.type_keys(" gfe") == me.type_keys("e") and me.game().hour == 28
}

test "she stops beside Gale, as the same keys would by hand" {
  var me = on_floodplain(7), by_hand = on_floodplain(7)
  expect log_of(me.type_keys(" g7")).ends_with("You walk for 37 hours. You reach Gale.")
  _ = by_hand.type_keys(" lllljjjjjjjjjjljlllllllllljlllll")
  expect is_same_year(me.game(), by_hand.game())
  expect me.game().hour == 39 and me.game().body.hearts == 3
  expect log_of(me.type_keys("g7")).ends_with("You're already beside Gale.")
}

test "she stops for fruit that she finds, and the log points to it until it's eaten" {
  var me = on_floodplain(7)
  expect log_of(me.type_keys("gp"))
    .ends_with("You walk for 26 hours. You stop at the scent of fruit. You've found fruit 2 S.")
  expect me.game().hour == 26 and me.game().spot == Spot { x: 36, y: 33 }
  expect log_of(me.type_keys("j")).ends_with("You've found fruit 1 S.")
  expect not log_of(me.type_keys("je")).contains("You've found")
}

// ## Calling on the way

// A call starts the count of hours afresh, so each of these may run more than 8 over its row.
test "she calls for a relative that isn't at the place, and goes on as the same keys would by hand" {
  (seed, first_steps, row, name, same_keys, hour) = each(
    (13, "", "2 Bram 21 hours", Name.bram, "j".repeat(20) + " jjjj", 31),
    (4, "", "1 Amma 5 hours", :amma, "jjjjj jljjjjjjj", 16),
    (4, "jjjjj", "1 Amma 0 hours", :amma, " jljjjjjjj", 16),
  )

  var me = on_floodplain(u32(seed))
  expect rows_of(me.type_keys("{first_steps}g")).has(row)
  screen = choose_as_by_hand(edit me, row[..1], same_keys)
  expect log_of(screen, may_grow: true).ends_with("You reach {name.title}.")
  expect me.game().hour == hour and me.game().relative(name).is_beside(me.game().spot)
}

test "the log tells a journey's call from where she ends, and her tracks cover both parts" {
  var me = on_floodplain(13)
  expect rows_of(me.type_keys("g"))[1] == "2 Bram 21 hours"
  screen = me.type_keys("2")
  expect log_of(screen, may_grow: true).ends_with(
    "Your journey takes 31 hours, with a call. You call, and Amma and Bram answer. "
      + "The reply leads to fruit: 17 NW and 6 S. You learn where to cross safely: 16 NW and 12 E. "
      + "You reach Bram."
  )
  expect me.tracks() == List.filled_by(24, steps => Spot { x: 36, y: 7 + steps })
  expect screen.count("::") > 4 and me.game().call_outcome is none and not me.is_rippling()
}

test "a row of 0 hours calls at once, and the log counts from there" {
  var me = on_floodplain(4)
  expect rows_of(me.type_keys("jjjjjg"))[0] == "1 Amma 0 hours"
  expect log_of(me.type_keys("1"), may_grow: true)
    .contains("Your journey takes 11 hours, with a call.")
}

test "a call that isn't answered ends the journey in its light, and the next journey calls again" {
  var me = on_floodplain(17)
  _ = me.type_keys(" ")
  me.let_ripple_spread()
  silence = "You call, and only the frogs reply. You stop, since Edda didn't answer."
  expect log_of(me.type_keys("g5"), may_grow: true)
    .ends_with("Your journey takes 61 hours, with a call. {silence}")
  expect me.game().hour == 63 and me.ripple() == 0 and me.is_rippling()

  me.let_ripple_spread()
  place = me.game().spot
  log = log_of(me.type_keys("g5"))
  expect log.ends_with("Your call takes 2 hours. {silence}")
  expect not log.contains("walk") and not log.contains("wait")
  expect me.game().hour == 65 and me.game().spot == place and me.tracks().is_empty()
  expect me.ripple() == 0 and me.is_rippling()
}

test "the log names the one that didn't answer, even when another did" {
  cora = Relative.new(:cora, Spot { x: 50, y: 7 })
  dunn = Relative.new(:dunn, Name.dunn.range)
  var me = playing(staged(hour: 0, her: Name.cora.range, [cora, dunn]))
  expect log_of(me.type_keys("g3"))
    .ends_with("You call, and Dunn answers. You stop, since Cora didn't answer.")
}

test "a journey of only a call names all five that answer, and the one that doesn't" {
  herd = Name.all.map(name => Relative.new(name, match name {
    :amma => Spot { x: 11, y: 17 }
    :bram => Spot { x: 11, y: 18 }
    :dunn => Spot { x: 11, y: 20 }
    :edda => Spot { x: 11, y: 21 }
    :fenn => Spot { x: 11, y: 22 }
    :cora | :gale | :huld => Spot { x: 70, y: 39 }
  }))

  her = Spot { x: 11, y: 7 }
  var me = playing(staged(hour: 0, her, herd))
  expect log_of(me.type_keys("g3")).ends_with(
    "Your call takes 2 hours. You call, and Amma, Bram, Dunn, Edda and Fenn answer. "
      + "You stop, since Cora didn't answer."
  )
  expect me.game().spot == her
}

test "other news in the call's turn stops her, and the log tells the answers once" {
  var me = on_floodplain(13)
  screen = me.type_keys("ww.g2")
  text = log_of(screen, may_grow: true)
  expect text.contains(
    "Your journey takes 23 hours, with a call. You call, and Amma and Bram answer."
  )
  expect text.ends_with("You stop for news: Your belly rumbles. You have a day's food left in it.")
  expect ["You call", "leads to fruit", "cross safely"].all(part => text.count(part) == 1)
  expect me.game().hour == 72 and where_is(:bram, screen) == "4 S" and me.is_rippling()
}

test "a call can carry a journey into the next season, though its row gave no warning" {
  var me = on_floodplain(1308)
  list = me.type_keys("g1 g3geegeegeegeegeeg5geegeeg")
  expect list.contains("Spring, day 9 of 10") and rows_of(list)[6] == "7 Gale 38 hours"
  screen = me.type_keys("7")
  log = log_of(screen, may_grow: true)
  expect log.contains(
    "Your journey takes 40 hours, with a call. You call, and Fenn and Gale answer."
  )
  expect log.contains("You stop for news: The rains come")
  expect screen.contains("Voice B4") and where_is(:gale, screen) == "?"
}

test "she doesn't call a second time for one that has moved on since it answered" {
  // Bram is on his way to his range, which is farther from her.
  var bram = Relative.new(:bram, Spot { x: 15, y: 15 })
  var rng = random.new(1)
  bram.move_on(land.Land.filled_by(_ => :meadow), edit rng)
  bram.mark = Spot { x: 5, y: 10 }
  var me = playing(staged(hour: 0, her: Spot { x: 5, y: 5 }, [bram]))
  text = log_of(me.type_keys("g2"), may_grow: true)
  expect text.contains("with a call. You call, and Bram answers.") and text.count("You call") == 1
  expect text.ends_with("You reach the place, but can't see Bram there.")
  expect me.game().hour == me.tracks().size + 2 and me.game().call_outcome is none
}

test "she doesn't call when her belly rumbles on the step that reaches the place" {
  var me = on_floodplain(13)
  expect log_of(me.type_keys("ww...g2")).contains(
    "You walk for 21 hours. You reach the place, but can't see Bram there. Your belly rumbles."
  )
  expect me.game().hour == 72 and me.game().spot.distance(Name.bram.range) == 1
  expect me.game().call_outcome is none and me.game().relative(:bram).mark is none
}

test "she doesn't call for one who has forgotten her, or in autumn" {
  (hour, notes) = each((500, 4), (730, 0))
  cora = Relative.new(:cora, Spot { x: 11, y: 16 })
  var me = playing(staged(hour, her: Spot { x: 17, y: 7 }, [cora], notes))
  expect log_of(me.type_keys("g3"))
    .ends_with("You walk for 5 hours. You reach the place, but can't see Cora there.")
  expect me.game().call_outcome is none and me.game().spot == Spot { x: 12, y: 7 }
  expect log_of(me.type_keys("g3")).ends_with("already at the place, but can't see Cora there.")
  expect me.game().hour == hour + 5 and not me.game().herd[0].is_migrating
}

// ## Taking too long

test "she stops pacing after one who has forgotten her, and the log says why" {
  var me = on_floodplain(6859)
  list = me.type_keys("g2 gfe  g5g5gfeg3 g4gfeg5g2gfgfe   g2gfeg8g")
  expect rows_of(list)[7] == "8 Huld 8 hours" and me.game().hour == 240
  screen = choose_as_by_hand(edit me, "8", keys: "llllllljj")
  expect log_of(screen).ends_with(
    "You walk for 9 hours. You stop, since reaching Huld is taking longer than expected."
  )
  expect me.game().hour == 249 and where_is(:huld, screen) == "4 SE"
  expect rows_of(me.type_keys("g"))[7] == "8 Huld 8 hours"
}

test "she goes on at 8 hours over her row and stops at 9, and the next journey counts afresh" {
  var me = on_floodplain(653)
  expect rows_of(me.type_keys("g1gfffg1g2 g5geeg4geeg"))[0] == "1 Amma 1 hour"
  expect me.game().hour == 109
  why = "You stop, since reaching Amma is taking longer than expected."
  expect log_of(choose_as_by_hand(edit me, "1", keys: "lkkkk")).ends_with("for 5 hours. {why}")
  expect me.game().hour == 114 and rows_of(me.type_keys("g"))[0] == "1 Amma 5 hours"
  expect log_of(choose_as_by_hand(edit me, "1", keys: "llll")).ends_with("for 4 hours. {why}")
  expect me.game().hour == 118 and rows_of(me.type_keys("g"))[0].starts_with("1 Amma 59 hours")
}

// ## Tracks

test "her tracks stay until her next turn, which a list or a journey that takes no time isn't" {
  (keys, is_turn) =
    each(("mm?x", false), ("gf", false), ("g3", false), (".", true), ("w", true), ("f", true))
  var me = on_floodplain(7)
  expect me.type_keys(" gf").contains("::")
  expect me.type_keys(keys).contains("::") != is_turn
}

test "a second journey leaves only its own tracks" {
  var me = on_floodplain(7)
  _ = me.type_keys("gp")
  expect me.type_keys("gf").count("::") == 2
}
