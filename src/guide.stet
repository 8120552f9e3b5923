// The page that explains the game. It fits a terminal of 80 by 24.
import extra/term_ui as ui
import extra/tui { Run, Style }
import ./migration
import ./palette { Rgb }
import ./scene
import ./voice

pub fn show() {
  ui.column(gap: 1, padding: (2, 0), () => {
    ui.label("A VOICE THAT KEEPS CHANGING", style: Style {
      color: palette.coral.color(),
      bold: true,
    })

    ui.text(
      "You call through a hollow crest, and your call drops a note each season, or sooner if you eat well. "
        + "A relative answers only if it hears you, and you're within {voice.tolerance} notes of the voice that it last heard face to face. "
        + "Answers lead to fruit and fords. Trees muffle a call, but a deep one carries farther."
    )
    ui.text(
      "Visit each one before its last ♪ is gone. One that has forgotten you shies away, until you bring another to introduce you."
    )
    ui.text(
      "By the end of autumn, grow {migration.grown_voice} notes, call {migration.herd_needed} who still know you to the pass in the south, and leave with them.",
      style: Style { color: palette.gold.color() },
    )
    ui.row(() => {
      ui.column(width: :fill, () => keys())
      ui.column(width: :fill, () => legend())
    })

    ui.label("Time passes only when you act. Press any key.", style: Style { dim: true })
  })
}

fn keys() {
  entry("arrows", palette.snow, "walk (or h j k l)")
  entry("g     ", palette.snow, "choose a place, and go")
  entry("space ", palette.snow, "call")
  entry("e     ", palette.snow, "eat what you stand on")
  entry("f     ", palette.snow, "ask a relative to follow")
  entry(".     ", palette.snow, "rest for an hour")
  entry("w     ", palette.snow, "wait for up to a day")
  entry("m     ", palette.snow, "map of the whole plain")
  entry("enter ", palette.snow, "migrate, or dare to swim")
}

fn legend() {
  (ferns, fruit) = (scene.food_look(:ferns), scene.food_look(:fruit))
  entry("@)", palette.gold, "you")
  entry("Am", palette.leaf, "a relative: step beside it")
  entry(ferns.0, ferns.1, "ferns: you hardly grow")
  entry(fruit.0, fruit.1, "fruit: you grow most of a note")
  entry("♣♠", palette.leaf, "woods, and slow thickets")
  entry(scene.ford_look.0, scene.ford_look.1, "a ford, safe from crocodiles")
  entry(scene.pass_look.0, scene.pass_look.1, "the pass")
  entry(scene.track_look.0, scene.track_look.1, "the way that you came")
}

fn entry(sign: Str, ink: Rgb, meaning: Str) {
  ui.styled_text(
    [
      Run { text: sign, style: Style { color: ink.color(), bold: true } },
      Run { text: "  {meaning}" },
    ],
    wraps: false,
  )
}
