// The list of places to go, with what each would cost.
import colors { ColorSupport }
import extra/term_ui as ui
import extra/tui { Key, Run, Style }
import ./calendar { hours_per_season }
import ./game { Game }
import ./palette { Hue }
import ./way { Goal }
import ./words

data Choice { key: Char, title: Str, goal: Goal }

fn all(game: Game) -> List<Choice> {
  relatives = game.herd.map(kin => Choice {
    key: Char(u8(Int('1') + Int(kin.name))),
    title: kin.name.title,
    goal: :relative(kin.name),
  })

  relatives + [
    Choice { key: 'f', title: "fruit", goal: :food(:fruit) },
    Choice { key: 'e', title: "ferns", goal: :food(:ferns) },
    Choice { key: 'p', title: "pass", goal: :pass },
  ]
}

pub fn goal_for(key: Key, game: Game) -> Goal? {
  all(game).first_where(choice => key == :char(choice.key))?.goal
}

pub fn show(game: Game, support: ColorSupport) {
  ui.dialog("choices", "Go where?", width: :fixed(70), gap: 1, () => {
    ui.column(() => for choice in all(game) { show_row(choice, game, support) })
    ui.label("Press a row's key to go, or Esc to stay.", style: Style { dim: true })
  })
}

fn show_row(choice: Choice, game: Game, support: ColorSupport) {
  (cost, hours) = match way.find(game, choice.goal) {
    :here => (words.duration(0), 0)
    :ahead(_, total) => (words.duration(total), total)
    :no_safe_way => ("no safe way", 0)
    :none_known => ("none known", 0)
  }

  ui.styled_text(
    [
      Run { text: "{choice.key}  ", style: Style { bold: true } },
      Run {
        text: "{choice.title.pad_end(6)}{cost.pad_start(11)}  ",
        style: Style { dim: hours == 0 },
      },
      Run { text: warnings(game, hours).join(", "), style: Hue.amber.text(support) },
    ],
    wraps: false,
  )
}

fn warnings(game: Game, hours: Size) -> List<Text> {
  var found = List<Text>()
  if hours == 0 { return found }
  if hours >= game.body.belly { found.push("empties your belly") }
  if game.hour % hours_per_season + hours >= hours_per_season {
    found.push(if game.season() is :autumn { "reaches winter" } else { "reaches the next season" })
  }

  found
}
