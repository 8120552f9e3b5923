// The page that explains the game. It fits a terminal of 80 by 24.
import colors { ColorSupport }
import extra/term_ui as ui
import extra/tui { Run, Style }
import ./migration
import ./palette { Hue }
import ./signs { Sign }
import ./voice

pub fn show(support: ColorSupport) {
  ui.column(gap: 1, padding: (2, 0), () => {
    ui.label("A VOICE THAT KEEPS CHANGING", style: Style { ..Hue.orange.text(support), bold: true })

    ui.text(
      "You call through a hollow crest, and your call drops a note each season, or sooner if you eat well. "
        + "A relative answers only if it hears you, and you're within {voice.tolerance} notes of the voice that it last heard face to face. "
        + "Answers lead to fruit and fords. Trees muffle a call, but a deep one carries farther."
    )
    ui.text(
      "Visit each one before its last ♪ is gone. One that has forgotten you shies away, until you bring another to introduce you."
    )
    ui.text(
      "By the end of autumn, grow {migration.grown_voice} notes, call {migration.herd_needed} who still know you to the pass in the south, and leave with them.",
      style: Hue.amber.text(support),
    )
    ui.row(() => {
      ui.column(width: :fill, () => keys())
      ui.column(width: :fill, () => legend())
    })

    ui.label("Time passes only when you act. Press any key.", style: Style { dim: true })
  })
}

fn keys() {
  entry("arrows", "walk (or h j k l)")
  entry("g     ", "choose a place, and go")
  entry("space ", "call")
  entry("e     ", "eat what you stand on")
  entry("f     ", "ask a relative to follow")
  entry(".     ", "rest for an hour")
  entry("w     ", "wait for up to a day")
  entry("m     ", "map of the whole plain")
  entry("enter ", "migrate, or dare to swim")
}

fn legend() {
  trees = signs.of_terrain(:woods) + signs.of_terrain(:thicket)
  sign_entry(:her, "you")
  entry(signs.of_relative(:amma), "a relative: step beside it", palette.on_night(Hue.green.bright))
  sign_entry(:ferns, "ferns: you hardly grow")
  sign_entry(:fruit, "fruit: you grow most of a note")
  entry(trees, "woods, and slow thickets", palette.on_night(Hue.green.bright))
  sign_entry(:ford, "a ford, safe from crocodiles")
  sign_entry(:pass, "the pass")
  sign_entry(:tracks, "the way that you came")
}

fn sign_entry(sign: Sign, meaning: Str) { entry(sign.glyphs, meaning, palette.on_night(sign.ink)) }

fn entry(term: Str, meaning: Str, style: Style = Style {}) {
  ui.styled_text(
    [Run { text: term, style: Style { ..style, bold: true } }, Run { text: "  {meaning}" }],
    wraps: false,
  )
}
