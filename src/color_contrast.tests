// Text has to be readable on a white terminal and on a black one, with any number of colors.
import colors { ColorSupport }
import ./main { Move, screen_after, wander_and_call }
import ./screen { Character, locate, text_of }
import ./xterm { hard_to_read }

with main

const color_terminals = [ColorSupport.ansi16, :ansi256, :true_color]

test "the guide, the log, the panel and the list can be read on white and on black" {
  support = each(color_terminals)
  expect hard_to_read(screen_after(1, "?", support).join([])) == ""

  hungry = screen_after(1, "www", support)
  expect locate(hungry, "Your belly rumbles.").1 >= 20 and hard_to_read(hungry[20..].join([])) == ""
  expect hard_to_read(hungry[5..20].flat_map(row => copy row[49..])) == ""

  list = screen_after(1, "wwwg", support)
  (x, y) = locate(list, "empties your belly")
  expect hard_to_read(list[y][x..x + 18]) == ""
}

// Checks all that these keys leave on the screen, but for a map and the portrait.
fn check_contrast(seed: u32, keys: Str, support: ColorSupport) {
  screen = screen_after(seed, keys, support)
  is_guide = text_of(screen[0]).contains("A VOICE")
  map_width = if is_guide { 0 } else if keys.contains("m") { 80 } else { 48 }
  for y, row in screen {
    var outside = List<Character>()
    for x, each in row {
      is_map = 1 <= y <= 20 and x < map_width and each.style.background is not :usual
      is_portrait = 1 <= y <= 4 and each.glyph is '▄' | '▀' | '█'
      if not is_map and not is_portrait { outside.push(each) }
    }

    expect hard_to_read(outside) == ""
  }
}

table Page  | keys: Str {
  close_up  | ""
  whole_map | "m"
  list      | "g"
  guide     | "?"
}

test "whatever she does, all but the maps and the portrait can be read on white and on black" (
  seed: u32,
  moves: List<(Move, u8)>,
  page: Page,
  terminal: u8,
) {
  set_time_limit(120s)
  (keys, _) = wander_and_call(seed, moves)
  check_contrast(seed, keys + page.keys, color_terminals[terminal % 3])
}

// The meals take the herd's names through each of their colors.
test "so can each dialog, the advice on a meal, and a herd that's forgetting her" {
  set_time_limit(120s)
  keys = each("q", "wwwg", ".".repeat(168), "ge", "gewe".repeat(each(12, 20, 24, 38)) + "ge")
  check_contrast(1, keys, each(color_terminals))
}

test "plain news, good news, a warning and bad news each look different" {
  (support, terminal) = (each(color_terminals), each(xterm.white, xterm.black))
  looks = [
    ("e", "There's nothing to eat"),
    ("", "You stand in the broken shell"),
    ("www", "Your belly rumbles"),
    ("wwww", "You're starving"),
  ].map(((keys, told)) => {
    screen = screen_after(1, keys, support)
    (x, y) = locate(screen, told)
    xterm.ink_and_paper(screen[y][x].style, terminal)
  })

  expect looks.all(look => looks.count(other => other == look) == 1)
}
