// The log under the map, which tells what has happened lately.
import colors { ColorSupport }
import extra/term_ui as ui
import extra/tui { Run, Style }
import ./game { Game }
import ./journey { Trip }
import ./news { News }
import ./palette
import ./words { Line }

const entries_kept = 3

// A turn's news, and how many times in a row it has come. It's put into words only as it's drawn,
// so that its directions are from where she is. `trip` is the one that ended with that turn.
type Entry { news: List<News>, trip: Trip? = none, times: Int = 1 }

// The last few trips, and turns that had any news, from the oldest to the latest.
pub type Logbook { entries: List<Entry> }

pub fn Logbook.new(take first_news: List<News>) -> Logbook {
  Logbook { entries: [Entry { news: first_news }] }
}

// Records the turn that the game has just taken.
pub fn Logbook.add_turn(edit self, game: Game) {
  if not game.news.is_empty() { @add(Entry { news: game.news }) }
}

// Records a journey or a wait that has just ended.
pub fn Logbook.add_trip(edit self, trip: Trip, game: Game) {
  told: List<News> = if trip.kind is not :no_turn {
    // A trip tells its own call's replies, even if that call was the last turn.
    game.news.filter(item => not trip.replies.has(item))
  } else if game.swim_offer() is some(direction) {
    // The offer still stands, and could otherwise scroll away while Enter swims.
    [:swim_offered(direction)]
  } else {
    []
  }

  @add(Entry { news: told, trip })
}

fn Logbook.add(edit self, take latest: Entry) {
  if edit @entries.last() is some(entry)
      and entry.news == latest.news
      and entry.trip == latest.trip {
    entry.times += 1
  } else {
    @entries.push(latest)
  }

  if @entries.size > entries_kept { _ = @entries.remove(0) }
}

// Each entry is a paragraph, and the older ones are faint. The log grows if the latest needs it to.
pub fn Logbook.show(self, game: Game, columns: Size, usual_rows: Size, support: ColorSupport) {
  var rows = List<List<Run>>(), height = usual_rows
  for index, entry in @entries {
    is_latest = index == @entries.size - 1
    lines = entry.lines(game)
    if lines.is_empty() { continue }
    runs = lines.map(line => Run {
      text: "{line.text} ",
      style: Style { ..palette.of_tone(line.tone, support), dim: not is_latest },
    })

    paragraph = tui.wrap(runs, columns)
    if is_latest { height = max(height, paragraph.size) }
    rows += paragraph
  }

  ui.canvas(height: :fixed(height), (edit frame) => {
    for row, runs in rows.last_items(height) { frame.put_row(0, row, runs) }
  })
}

// Returns no lines if she can no longer act on any of its news.
fn Entry.lines(self, game: Game) -> List<Line> {
  var lines = @trip.map(trip => words.recount(trip, game)) else []
  lines += @news.filter_map(happened => words.recall(happened, game))
  if @times > 1 and not lines.is_empty() { lines.push(Line { text: "({@times} times)" }) }
  lines
}
