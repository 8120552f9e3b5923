// A screen as its characters and their styles, for the tests of the maps and of color.
import extra/tui { Frame, Style }

pub data Character { glyph: Char, style: Style }
pub type Screen = List<List<Character>>

// Returns the characters by row and column.
pub fn cells(picture: Frame) -> Screen {
  var frame = Frame.new((picture.columns + 1, picture.rows))
  frame.put_frame(0, 0, picture)

  // Without this edge, `runs` would leave out the blank cells at the end of a row.
  for row in 0..picture.rows { frame.put(picture.columns, row, "|", Style {}) }
  frame.runs().map(runs => runs.flat_map(run => {
    run.text.char_list().map(glyph => Character { glyph, style: run.style })
  }))
}

pub fn painted(columns: Size, rows: Size, paint: fn(edit Frame)) -> Screen {
  var picture = Frame.new((columns, rows))
  paint(edit picture)
  cells(picture)
}

pub fn text_of(row: [Character]) -> Text { row.map(each => "{each.glyph}").join("") }

// Returns the column and row at which this text begins.
pub fn locate(screen: Screen, text: Str) -> (Int, Int) {
  row = screen.find_where(each => text_of(each).contains(text)) else panic("{text} isn't shown")
  (text_of(screen[row]).cut_text(text).0.char_count(), row)
}
