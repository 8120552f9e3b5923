// The story as the player reads it.
import ./body
import ./calendar { Season }
import ./game { Game }
import ./journey { Stop, Trip }
import ./land
import ./migration { Shortfall }
import ./news { Ending, News }
import ./relative { Name }
import ./spot { Spot }
import ./voice
import ./way { Goal }

pub type Tone = plain | good | warning | bad
pub data Line { text: Text, tone: Tone = :plain }

fn good(text: Str) -> Line { Line { text, tone: :good } }
fn warning(text: Str) -> Line { Line { text, tone: :warning } }
fn bad(text: Str) -> Line { Line { text, tone: :bad } }

// Directions are given from `her`.
pub fn tell(happened: News, her: Spot) -> Line {
  match happened {
    :ate(:ferns) => Line { text: "You crop the ferns. They're filling, but you hardly grow." }
    :ate(:fruit) => good("You feast on the fruit, and feel your crest stretch.")
    :nothing_to_eat => Line { text: "There's nothing to eat here." }
    :too_full => Line { text: "You're too full for that. It will keep." }
    :hungry => warning("Your belly rumbles. You have a day's food left in it.")
    :starving => bad("You're starving. Each day without food costs a heart.")
    :hunger_took_a_heart(left) =>
      bad("Hunger has cost you a heart, and you have {["none", "one", "two", "three"][left]}.")
    :deepened(depth) => warning("Your voice drops to {voice.note_name(depth)}.")
    :season_ending(:autumn) => bad("The air smells of snow. You have three days to reach the pass.")
    :season_ending(_) => warning("The season turns in three days, and your voice will drop a note.")
    :new_season(season) => good(arrival(season))
    :answered([]) => Line { text: "You call, and only the frogs reply." }
    :answered([name]) => good("You call, and {name.title} answers.")
    :answered(names) => good("You call, and {titles(names)} answer.")
    :led_to_fruit(spots) => good("The reply leads to fruit: {places(spots, her)}.")
    :led_to_fords(spots) => good("You learn where to cross safely: {places(spots, her)}.")
    :swim_offered(_) =>
      warning("Deep water, and crocodiles. Call to learn a ford, or press Enter to swim.")
    :bitten => bad("Jaws close on your tail! You tear free, and lose a heart.")
    :met([name]) =>
      good("You touch snouts with your {name.kinship} {name.title}, who learns your voice.")
    :met(names) => good("{titles(names)} crowd around you, and learn your voice.")
    :shunned(name) =>
      warning("{name.title} shies from you. Bring one who knows you, to introduce you.")
    :nobody_to_ask => Line { text: "Stand beside a relative who knows you, and ask again." }
    :unwilling(name) => Line { text: "{name.title} won't set out with you before next season." }
    :escorting(name) => good("{name.title} will walk with you for four days, or one introduction.")
    :already_escorting(name) => Line { text: "{name.title} is already walking with you." }
    :escort_left(name) => Line { text: "{name.title} leaves your side." }
    :introduced(escort, stranger) =>
      good("{escort.title} introduces you, and {stranger.title} learns your voice anew.")
    :set_out([name]) => good("{name.title} sets out for the pass.")
    :set_out(names) => good("{titles(names)} set out for the pass.")
    :cannot_leave(reason) => warning(explain(reason))
    :fading(names) => warning("One more note, and {titles(names)} won't know you.")
    :forgot(names) => bad("Your voice is now a stranger's to {titles(names)}.")
  }
}

// Tells news of this turn or an earlier one, and leaves out what she can no longer act on: a fruit
// that she has eaten, and an offer to swim that has passed.
pub fn recall(happened: News, game: Game) -> Line? {
  match happened {
    :led_to_fruit(spots) => {
      left = uneaten(spots, game)
      if left.is_empty() { none } else { tell(:led_to_fruit(left), game.spot) }
    }
    :swim_offered(direction) if game.swim_offer() != direction => none
    else => tell(happened, game.spot)
  }
}

fn uneaten(fruit: [Spot], game: Game) -> List<Spot> {
  fruit.filter(at => game.forage.known_at(at) == :fruit)
}

// Tells how long a trip took, what its call brought and why it ended, and points to the fruit that
// it found.
pub fn recount(trip: Trip, game: Game) -> List<Line> {
  var lines = List<Line>()
  if how_long(trip) is some(text) { lines.push(Line { text }) }
  lines += trip.replies.filter_map(reply => recall(reply, game))
  lines.push(why(trip.stop, has_started: trip.kind is not :no_turn))
  fruit = uneaten(trip.fruit, game)
  if not fruit.is_empty() {
    lines.push(good("You've found fruit {places(fruit, game.spot)}."))
  }

  lines
}

fn how_long(trip: Trip) -> Text? {
  hours = duration(trip.hours)
  match trip.kind {
    :no_turn => none
    :wait => "You wait for {hours}."
    :walk => "You walk for {hours}."
    :call => "Your call takes {hours}."
    :walk_and_call => "Your journey takes {hours}, with a call."
  }
}

fn why(stop: Stop, has_started: Bool) -> Line {
  reach = if has_started { "You reach" } else { "You're already at" }
  match stop {
    :arrived(:relative(name)) if not has_started => good("You're already beside {name.title}.")
    :arrived(end) => good("{reach} {destination(end)}.")
    :out_of_sight(end) => warning("{reach} the place, but can't see {destination(end)} there.")
    :no_answer(name) => warning("You stop, since {name.title} didn't answer.")
    :no_safe_way(end) => warning("You know no safe way to {destination(end)}.")
    :none_known(end) => Line { text: "You don't know where to find {destination(end)}." }
    :news => Line { text: "You stop for news:" }
    :found_fruit => Line { text: "You stop at the scent of fruit." }
    :hunger => bad("Hunger is about to cost a heart. The arrows and . still work.")
    :overdue(end) =>
      warning("You stop, since reaching {destination(end)} is taking longer than expected.")
    :year_over => Line { text: "The year is over." }
    :in_deep_water => warning("You can't go or wait in deep water. Swim to a bank first.")
    :room_for(food) => good("You have room for the {food.name} now.")
    :ready_to_migrate => good("The herd is ready to migrate.")
    :day_over => Line { text: "A whole day has passed." }
  }
}

fn destination(end: Goal) -> Text {
  match end {
    :relative(name) => name.title
    :food(food) => "the {food.name}"
    :pass => "the pass"
  }
}

pub fn duration(hours: Int) -> Text { hours.with_noun("hour", "hours") }

// Returns a distance and a direction, such as "12 NE".
pub fn place(there: Spot, her: Spot) -> Text {
  if there == her { "here" } else { "{her.distance(there)} {her.bearing(there)}" }
}

fn places(spots: [Spot], her: Spot) -> Text { listed(spots.map(there => place(there, her))) }
fn titles(names: [Name]) -> Text { listed(names.map(name => "{name.title}")) }

fn listed(items: [Text]) -> Text {
  if items.size < 2 { return items.join("") }
  "{items[..items.size - 1].join(", ")} and {items[items.size - 1]}"
}

table arrival(season: Season) -> Str {
  :spring => "You stand in the broken shell of your egg, and the herd has scattered to feed."
  :rains  => "The rains come, and the herd moves to new feeding grounds."
  :summer => "Summer settles on the plain, and the herd moves again."
  :autumn => "The leaves turn. Call to send the herd to the pass, and join them there."
}

// Says how she stands for the migration.
pub fn goal(game: Game) -> Line {
  (depth, needed) = (game.voice(), migration.herd_needed)
  known = game.herd.count(kin => kin.knows(depth))
  standing = "Known to {known}, and the migration needs {needed}"
  if game.ending is not none { return Line { text: "" } }
  if known < needed { return bad(standing) }
  pointer = place(land.pass, game.spot)
  match migration.shortfall(game.season(), game.spot, depth, game.herd) {
    none => good("The herd is ready. Press Enter to migrate.")
    some(:too_early) => Line { text: standing }
    some(:far_from_pass) if depth < migration.grown_voice =>
      warning("Eat fruit, and gather the herd at the pass, {pointer}")
    some(:far_from_pass) => warning("Gather {needed} of the herd at the pass, {pointer}")
    some(:too_small(_)) => warning("You're too small to migrate. Find fruit.")
    some(:too_few(gathered)) => warning("Known to {gathered} at the pass, and it takes {needed}")
  }
}

// If she's standing on food, says what eating it would do to her voice.
pub fn meal_advice(game: Game) -> Line? {
  food = try game.forage.known_at(game.spot)
  if not game.body.has_room_for(food) {
    wait = game.body.belly + food.fills - body.max_belly
    return Line { text: " You'll have room for the {food.name} in {duration(wait)}." }
  }

  (now, later) = (game.voice(), game.voice_after_eating(food))
  offer = " Press e to eat the {food.name}"
  if later == now { return good("{offer}. Your voice will hold.") }
  lost = game.herd.filter(kin => kin.knows(now) and not kin.knows(later)).map(kin => kin.name)
  if lost.is_empty() {
    return warning("{offer}. Your voice will drop to {voice.note_name(later)}.")
  }

  who = if lost.size > 4 { "{lost.size} of the herd" } else { titles(lost) }
  bad("{offer}, and {who} will forget you.")
}

fn explain(reason: Shortfall) -> Text {
  match reason {
    :too_early => "The herd doesn't migrate until autumn."
    :far_from_pass => "The herd leaves from the pass, in the south between the rivers."
    :too_small(notes) =>
      "You're {notes.with_noun("note", "notes")} short of being big enough to keep up."
    :too_few(gathered) =>
      "It takes {migration.herd_needed} at the pass who know you, and you have {gathered}."
  }
}

pub fn epilogue(ending: Ending) -> Text {
  match ending {
    :starved => "Too weak to call, you lie down among the horsetails."
    :taken => "The brown water closes over your crest."
    :left_behind(reason) => "Snow falls, and you're still on the plain. {explain(reason)}"
    :migrated(names) => farewell(names)
  }
}

fn farewell(names: [Name]) -> Text {
  missing = Name.all.filter(name => not names.has(name))
  if missing.is_empty() {
    return "You call once more, and the whole herd answers. Nothing is left of the voice that "
      + "you hatched with, and not one of them has lost you. You all go south together."
  }

  "You call once more, and {titles(names)} fall in around you. "
    + "You go south together, and leave the plain to {titles(missing)}."
}
