// The panel beside the map, which shows how she's growing.
import extra/tui { Frame, Style }
import ./body { Body }
import ./calendar
import ./game { Game }
import ./palette
import ./voice { Depth }

pub const width = 31

const gauge_width = 12
const faint = Style { dim: true }

pub fn draw(edit frame: Frame, game: Game) {
  portrait(edit frame, game.voice())
  condition(edit frame, 4, game.body)
}

// Her crest sweeps back by a column for each note.
fn portrait(edit frame: Frame, depth: Depth) {
  skin = Style { color: palette.gold.color() }
  for row, line in ["▄▄▄▄", "██▀███▄▄▄▄", "███▀▀▀▀▀▀"] { frame.put(19, row + 1, line, skin) }
  length = min(depth + 1, 19)
  crest = Style { color: palette.coral.color() }
  raised = length / 2
  frame.put(20 - length, 0, "▄".repeat(raised), crest)
  frame.put(20 - length + raised, 1, "▀".repeat(length - raised), crest)
  frame.put(20, 1, "█▄", crest)
}

fn condition(edit frame: Frame, top: Int, her: Body) {
  frame.put(1, top, "Voice {voice.note_name(her.voice())}", Style { bold: true })
  gauge(edit frame, top, her.growth % body.growth_per_note, body.growth_per_note, palette.coral)
  frame.put(23, top, "to {voice.note_name(her.voice() + 1)}", faint)

  frame.put(1, top + 1, "Belly", Style { bold: true })
  is_low = her.belly <= calendar.hours_per_day
  gauge(
    edit frame,
    top + 1,
    her.belly,
    body.max_belly,
    if is_low { palette.red } else { palette.leaf },
  )
  frame.put(23, top + 1, "·".repeat(body.max_hearts), faint)
  frame.put(23, top + 1, "♥".repeat(her.hearts), Style { color: palette.red.color() })
}

fn gauge(edit frame: Frame, row: Int, amount: Int, full: Int, ink: palette.Rgb) {
  filled = (min(amount, full) * gauge_width).ceil_div(full)
  frame.put(10, row, "·".repeat(gauge_width), faint)
  frame.put(10, row, "■".repeat(filled), Style { color: ink.color() })
}
