// The panel beside the map, which shows how she's growing and who still knows her.
import colors { ColorSupport }
import extra/tui { Frame, Style }
import ./body { Body }
import ./calendar
import ./game { Game }
import ./land
import ./migration
import ./palette { Hue }
import ./relative { Relative }
import ./signs { Sign }
import ./spot { Spot }
import ./voice { Depth }
import ./words

pub const width = 31

const full_height = 19
const gauge_width = 12
const faint = Style { dim: true }

// When a crowded log takes some of its rows, it does without the portrait and the gaps.
pub fn draw(edit frame: Frame, game: Game, support: ColorSupport) {
  is_roomy = frame.rows >= full_height
  (condition_top, leads_top, herd_top) = if is_roomy { (4, 8, 10) } else { (0, 3, 4) }
  if is_roomy { portrait(edit frame, game.voice()) }
  condition(edit frame, condition_top, game.body, support)
  leads_row(edit frame, leads_top, game)
  frame.put(1, herd_top, "Herd  Heard  Knows you Where", faint)
  for index, kin in game.herd {
    herd_row(edit frame, herd_top + 1 + index, kin, game, support)
  }
}

// Her crest sweeps back by a column for each note.
fn portrait(edit frame: Frame, depth: Depth) {
  skin = Style { color: Hue.amber.bright.color() }
  for row, line in ["▄▄▄▄", "██▀███▄▄▄▄", "███▀▀▀▀▀▀"] { frame.put(19, row + 1, line, skin) }
  length = min(depth + 1, 19)
  crest = Style { color: Hue.orange.bright.color() }
  raised = length / 2
  frame.put(20 - length, 0, "▄".repeat(raised), crest)
  frame.put(20 - length + raised, 1, "▀".repeat(length - raised), crest)
  frame.put(20, 1, "█▄", crest)
}

fn condition(edit frame: Frame, top: Int, her: Body, support: ColorSupport) {
  frame.put(1, top, "Voice {voice.note_name(her.voice())}", Style { bold: true })
  progress = her.growth % body.growth_per_note
  gauge(edit frame, top, progress, body.growth_per_note, Hue.orange.text(support))
  frame.put(23, top, "to {voice.note_name(her.voice() + 1)}", faint)

  frame.put(1, top + 1, "Size", Style { bold: true })
  gauge(edit frame, top + 1, her.voice(), migration.grown_voice, Hue.amber.text(support))
  size = if her.voice() < migration.grown_voice {
    "{her.voice()} of {migration.grown_voice}"
  } else {
    "grown"
  }

  frame.put(23, top + 1, size, faint)

  frame.put(1, top + 2, "Belly", Style { bold: true })
  hue = if her.belly <= calendar.hours_per_day { Hue.red } else { Hue.green }
  gauge(edit frame, top + 2, her.belly, body.max_belly, hue.text(support))
  frame.put(23, top + 2, "·".repeat(body.max_hearts), faint)
  frame.put(23, top + 2, "♥".repeat(her.hearts), Hue.red.text(support))
}

fn gauge(edit frame: Frame, row: Int, amount: Int, full: Int, style: Style) {
  filled = (min(amount, full) * gauge_width).ceil_div(full)
  frame.put(10, row, "·".repeat(gauge_width), faint)
  frame.put(10, row, "■".repeat(filled), style)
}

// There's a ♪ for each note that it would still answer to, counting the one that she has now.
fn herd_row(edit frame: Frame, row: Int, kin: Relative, game: Game, support: ColorSupport) {
  left = kin.notes_left(game.voice())
  style = palette.of_bond(left).text(support)
  frame.put(1, row, kin.name.title, Style { ..style, bold: true })
  frame.put(7, row, voice.note_name(kin.remembered), style)
  frame.put(14, row, if left < 0 { "no more" } else { "♪ ".repeat(left + 1) }, style)
  frame.put(24, row, whereabouts(kin, game), Style { dim: kin.mark is none })
}

fn whereabouts(kin: Relative, game: Game) -> Text {
  // It says "pass" only of one that's within five cells of the pass.
  claim if result == "pass" { spot.squared_distance(kin.spot, land.pass) < 6 * 6 }

  if kin.is_escort() { return "escort" }
  if kin.is_migrating and not game.can_see(kin.spot) {
    return if migration.is_at_pass(kin.spot) { "pass" } else { "to pass" }
  }

  mark = kin.mark else return "?"
  if kin.is_beside(game.spot) { "here" } else { words.place(mark, game.spot) }
}

// Points to the nearest ferns, fruit and ford that she knows about.
fn leads_row(edit frame: Frame, row: Int, game: Game) {
  for column, food in [body.Food.ferns, :fruit] {
    at = game.forage.nearest(game.spot, plant => plant.is_known and plant.food == food)
    lead(edit frame, 1 + 10 * column, row, signs.of_food(food), at, game.spot)
  }

  ford = game.known_fords.map(each => each.middle).min_by(at => game.spot.distance(at))
  lead(edit frame, 21, row, :ford, ford, game.spot)
}

fn lead(edit frame: Frame, column: Int, row: Int, sign: Sign, at: Spot?, her: Spot) {
  frame.put(column, row, sign.glyphs, palette.on_night(sign.ink))
  pointer = at.map(there => words.place(there, her)) else "?"
  frame.put(column + 3, row, pointer, Style { dim: at is none })
}
