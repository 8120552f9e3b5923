// A Session runs the view with no terminal.

type Player { app: App, session: ui.Session }

fn player(size: (Int, Int) = (80, 24)) -> Player {
  Player { app: App.new(1), session: ui.Session.new(size) }
}

// Returns the text on the screen after these keys are typed.
fn Player.type_keys(edit self, keys: Str) -> Text {
  @session.send_keys(keys)
  frame = @session.render((edit provider) => with ui.View = edit provider { show(edit @app) })
  frame.text()
}

test "the screen shows her, the date and the keys" {
  var me = player()
  screen = me.type_keys("")
  expect screen.contains("@)")
    and screen.contains("Spring, day 1 of 10")
    and screen.contains("quit")
}

test "the arrows and hjkl walk" {
  var me = player()
  _ = me.type_keys(each("\x1b[A\x1b[D\x1b[D\x1b[B\x1b[B\x1b[C", "khhjjl"))
  expect me.app.game.spot.x == 35 and me.app.game.spot.y == 8
}

test "it draws at any size" {
  var me = player(each((1, 1), (20, 5), (81, 25), (250, 70)))
  _ = me.type_keys(each("j", "mj"))
  expect me.app.game.hour == 1
}

test "it says when there's nothing to eat, and when she has starved" {
  var me = player()
  expect me.type_keys("e").contains("There's nothing to eat here.")
  expect me.type_keys(".".repeat(168)).contains("Too weak to call")
}

test "the herd's list shows what each one remembers" {
  var me = player()
  expect me.type_keys("").contains("Huld  C5     ♪ ♪ ♪ ♪    ?")
}

test "Space calls, and its ripple spreads and stops while no game time passes" {
  var me = player()
  expect me.type_keys(" ").contains("You call, and Amma")
  for _ in 0..40 {
    me.session.advance(ripple_step)
    _ = me.type_keys("")
  }

  expect me.app.ripple == 27 and me.app.game.hour == 2 and me.session.next_timeout() is none
}

test "she swims only after Enter, and then by the arrows" {
  var me = player()
  expect me.type_keys("\r" + "l".repeat(30)).contains("press Enter to swim")
  bank = me.app.game.spot
  expect me.app.game.land.is_dry(bank)
  _ = me.type_keys("\rl")
  expect me.app.game.spot.x == bank.x + 2
}

test "Enter says why she can't migrate yet" {
  var me = player()
  expect me.type_keys("\r").contains("The herd doesn't migrate until autumn.")
}

test "after the end, r plays the same floodplain again and n plays the next" {
  (key, seed) = each(("r", 1), ("n", 2))
  var me = player()
  _ = me.type_keys(".".repeat(168) + key)
  expect me.app.game.seed == seed and me.app.game.hour == 0
}

test "m shows the whole plain, with a guess at where the silent ones are" {
  var me = player()
  screen = me.type_keys(" m")
  expect screen.contains("▼ pass ▼") and screen.contains("Huld?") and not screen.contains("Amma?")
  expect me.type_keys("m").contains("Belly")
}
