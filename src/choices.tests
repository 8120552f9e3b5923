// Opens the list of places with g, and reads its rows.
import ./game { is_same_year, moved, staged, with_belly, with_plant, without_secrets }
import ./land
import ./player { played_to }
import ./relative { Name, Relative }
import ./spot { Spot }
import ./view { Tester, log_of, on_floodplain, playing, rows_of }

test "g lists each place with its hours, and a call opens more ways" {
  var me = on_floodplain(7)
  screen = me.type_keys(each("g", "mg"))
  expect rows_of(screen) == [
    "1 Amma 5 hours", "2 Bram 20 hours", "3 Cora no safe way", "4 Dunn no safe way",
    "5 Edda no safe way", "6 Fenn no safe way", "7 Gale no safe way", "8 Huld no safe way",
    "f fruit none known", "e ferns 6 hours", "p pass 29 hours",
  ]

  closed = me.type_keys("3")
  expect rows_of(closed).is_empty() and closed.contains("You know no safe way to Cora.")
  expect is_same_year(me.game(), Game.new(7))
  rows = rows_of(me.type_keys(" g"))
  expect ["1 Amma 8 hours", "6 Fenn 52 hours", "7 Gale 44 hours", "8 Huld 53 hours"].all(
    row => rows.has(row)
  )
  expect rows[8] == "f fruit 24 hours" and rows[2..5].all(row => row.ends_with("no safe way"))
}

test "an answer may lead to fruit that she has no safe way to" {
  var me = on_floodplain(276)
  log = log_of(me.type_keys(" "))
  expect log.contains("The reply leads to fruit: 13 W.")
  expect log.contains("You learn where to cross safely: 12 E.")
  expect rows_of(me.type_keys("g"))[8] == "f fruit no safe way"
  expect log_of(me.type_keys("f")).ends_with("You know no safe way to the fruit.")
  expect me.game().hour == 2
}

test "the list doesn't depend on what's hidden from her" {
  year = played_to(each(0, 3, 241, 760))
  var me = playing(year), other = playing(without_secrets(year))
  rows = rows_of(me.type_keys("g"))
  expect rows.size == 11 and rows == rows_of(other.type_keys("g"))
}

test "other keys do nothing in the list, and Esc closes it" {
  var me = on_floodplain(7)
  before = me.type_keys("")
  list = me.type_keys("g")
  expect me.type_keys("09gwqm?hjkl. \r\t\x1b[A\x1b[6~FP") == list
  expect me.escape() == before and is_same_year(me.game(), Game.new(7))
}

test "the list is put by while the terminal is too small" {
  var me = on_floodplain(7)
  list = me.type_keys("g")
  me.resize((79, 24))
  _ = me.type_keys("")
  expect rows_of(me.type_keys("1")).is_empty() and me.game().hour == 0
  me.resize((80, 24))
  expect me.type_keys("") == list
}

// Amma is 9 hours away, Bram 10, the pass 29 and the ferns 30.
fn late_in_season(hour: Int, belly: Int) -> Tester {
  herd = [(Name.amma, 10), (:bram, 11)].map(((name, cells)) => {
    var kin = Relative.new(name, Spot { x: 0, y: 39 })
    kin.mark = Spot { x: 36 - cells, y: 7 }
    kin
  })

  year = with_plant(staged(hour, her: land.nest, herd), Spot { x: 66, y: 7 }, :ferns)
  playing(with_belly(year, belly))
}

test "a row warns of her belly and of the season, and can still be chosen" {
  var me = late_in_season(hour: 230, belly: 30)
  screen = me.type_keys("g")
  expect rows_of(screen) == [
    "1 Amma 9 hours",
    "2 Bram 10 hours reaches the next season",
    "f fruit none known",
    "e ferns 30 hours empties your belly, reaches the next season",
    "p pass 29 hours reaches the next season",
  ]

  expect log_of(me.type_keys("e"))
    .contains("You walk for 6 hours. You stop for news: Your belly rumbles.")
  expect me.game().hour == 236
  expect log_of(me.type_keys("ge"))
    .contains("You walk for 4 hours. You stop for news: The rains come")
  expect me.game().hour == 240
}

test "in autumn a row warns of winter, and a journey into it ends the year" {
  var me = late_in_season(hour: 950, belly: 90)
  expect rows_of(me.type_keys("g"))[..2] == ["1 Amma 9 hours", "2 Bram 10 hours reaches winter"]
  screen = me.type_keys("p")
  expect screen.contains("Snow falls")
    and screen.contains("You walk for 10 hours. The year is over.")
}

test "on an empty belly, only a row of an hour or more warns" {
  var me = playing(moved(late_in_season(hour: 0, belly: 0).game(), land.pass))
  expect rows_of(me.type_keys("g"))[2..]
    == ["f fruit none known", "e ferns 59 hours empties your belly", "p pass 0 hours"]
}
