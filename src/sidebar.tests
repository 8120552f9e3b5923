// Reads the panel, and compares it with the game.
import ./game { staged }
import ./player { Plan, Player }
import ./relative { Name }
import ./view { on_floodplain, playing, where_is }

// ## The panel by itself

// Returns the words in these columns of a row.
fn read(panel: Str, row: Int, from: Size, to: Size) -> Text {
  characters = panel.lines()[row].pad_end(width).char_list()
  text = characters[from..to].map(each => "{each}").join("")
  text.trim()
}

// Returns whether the pointer is to one of the nearest of these spots, or is a ? if there's none.
fn points_to_nearest(pointer: Str, spots: [Spot], her: Spot) -> Bool {
  least = spots.map(at => her.distance(at)).min() else return pointer == "?"
  spots.any(at => her.distance(at) == least and pointer == words.place(at, her))
}

fn known(game: Game, food: body.Food) -> List<Spot> {
  game.forage.plants.keys().filter(at => game.forage.known_at(at) == food)
}

fn check_relative(panel: Str, row: Int, kin: Relative, game: Game) {
  expect read(panel, row, 1, 7) == kin.name.title
  expect read(panel, row, 7, 14) == voice.note_name(kin.remembered)
  notes = ["♪ ♪ ♪ ♪", "♪ ♪ ♪", "♪ ♪", "♪"].get(game.voice() - kin.remembered) else "no more"
  expect read(panel, row, 14, 24) == notes

  place = read(panel, row, 24, width)
  if kin.is_escort() {
    expect place == "escort"
  } else if kin.is_beside(game.spot) {
    expect place == "here"
  } else if kin.is_migrating and not game.can_see(kin.spot) {
    (dx, dy) = (kin.spot.x - 36, kin.spot.y - 36)
    expect place == if dx * dx + dy * dy < 6 * 6 { "pass" } else { "to pass" }
  } else {
    expect place == (kin.mark.map(at => words.place(at, game.spot)) else "?")
  }
}

fn check_panel(game: Game) {
  var frame = Frame.new((width, 19))
  draw(edit frame, game, :true_color)
  panel = frame.text()
  expect read(panel, 4, 1, 10) == "Voice {voice.note_name(game.voice())}"
  expect read(panel, 6, 23, width) == ["···", "♥··", "♥♥·", "♥♥♥"][game.body.hearts]
  expect points_to_nearest(read(panel, 8, 4, 11), known(game, :ferns), game.spot)
  expect points_to_nearest(read(panel, 8, 14, 21), known(game, :fruit), game.spot)
  fords = game.known_fords.map(ford => ford.middle)
  expect points_to_nearest(read(panel, 8, 24, width), fords, game.spot)
  for index, kin in game.herd { check_relative(panel, 11 + index, kin, game) }
}

test "the panel points to what she knows of, and says what each relative remembers" {
  var game = Game.new(1), player = Player.new(Plan { keeps: Name.all }), had_escort = false
  while game.ending is none {
    check_panel(game)
    had_escort = had_escort or game.escort() is not none
    game.play(player.choose(game))
  }

  expect had_escort
}

test "the panel shows her hearts going as she starves" {
  var game = Game.new(1)
  while game.ending is none {
    game.play(:rest)
    check_panel(game)
  }
}

test "wherever one that has set out is, the list says whether it has reached the pass" {
  game = staged(hour: 730, her: each(land.nest, land.pass), [])
  for at in land.pass.around(40).filter(land.is_inside) {
    var kin = Relative.new(:edda, at), frame = Frame.new((width, 1))
    kin.set_out()
    if game.can_see(at) { kin.mark = at }
    herd_row(edit frame, 0, kin, game, :true_color)
    check_relative(frame.text(), 0, kin, game)
  }
}

// ## The herd's list on the whole screen

test "the herd's list shows what each one remembers" {
  var me = on_floodplain(1)
  expect me.type_keys("").contains("Huld  C5     ♪ ♪ ♪ ♪   ?")
}

test "those who have only just set out are listed as on their way" {
  var me = on_floodplain(301), player = Player.new(Plan { keeps: Name.all[..5] })
  while me.game().hour < 720 { me.take_turn(player.choose(me.game())) }
  screen = me.type_keys(" ")
  expect screen.contains("Amma, Bram, Cora, Dunn and Edda set out for the pass.")
  expect Name.all[..5].map(name => where_is(name, screen))
    == ["to pass", "to pass", "here", "to pass", "to pass"]
}

test "one that answers from afar is listed as on its way, until the turn that it gets there" {
  edda = Relative.new(:edda, Spot { x: 12, y: 36 })
  var me = playing(staged(hour: 720, her: Spot { x: 12, y: 20 }, [edda]))
  expect where_is(:edda, me.type_keys(" ")) == "to pass"

  // Edda walked two of the 24 cells during the call, and walks one more each hour.
  for cells_left in reverse 3..22 {
    expect where_is(:edda, me.type_keys(".")) == if cells_left <= 5 { "pass" } else { "to pass" }
    expect me.game().herd[0].spot == Spot { x: 36 - cells_left, y: 36 }
  }
}

test "five cells from the pass is there and six isn't, however crowded the log is" {
  var herd = Name.all.map(name => Relative.new(name, name.range))
  for (index, cells) in [(0, 5), (7, 6)] {
    herd[index] = Relative.new(herd[index].name, Spot { x: land.pass.x, y: land.pass.y - cells })
    herd[index].set_out()
  }

  var me = playing(staged(hour: 730, her: land.nest, herd))
  me.crowd_the_log(strangers: each(0..=8))
  screen = me.type_keys("")
  expect where_is(:amma, screen) == "pass" and where_is(:huld, screen) == "to pass"
}
