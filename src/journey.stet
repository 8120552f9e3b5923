// Many turns in one move. Each is an ordinary turn of the game, so a journey or a wait leaves the
// year just as the same steps, rests and call would.
import ./body { Food }
import ./calendar
import ./game { Game, hours_to_call, is_safe, keeps_her_hearts }
import ./migration
import ./news { News }
import ./relative { Name }
import ./spot { Direction, Spot }
import ./way { Goal, Way }

const longest_wait = calendar.hours_per_day

// How many hours a journey may run over its row in the list.
const longest_overrun = 8

// Why a trip ended, or didn't start. `Journey.next_move` and `stop_after_rest` choose among these.
pub type Stop =
  | year_over
  | in_deep_water
  | arrived(Goal)
  | no_answer(Name)
  | out_of_sight(Goal)
  | news
  | found_fruit
  | no_safe_way(Goal)
  | none_known(Goal)
  | hunger
  | overdue(Goal)
  // Only a wait ends for these.
  | ready_to_migrate
  | room_for(Food)
  | day_over

// Which turns a trip took.
pub table Kind  | has_steps: Bool | has_call: Bool {
  no_turn       | false           | false
  wait          | false           | false
  walk          | true            | false
  call          | false           | true
  walk_and_call | true            | true
}

// A journey or a wait.
pub data Trip {
  kind: Kind = :no_turn,
  stop: Stop,
  hours: Size = 0,
  // Each cell that she stepped off, in order.
  crossed: List<Spot> = [],
  // If she called, the news of who answered and of what they led to.
  replies: List<News> = [],
  // The fruit that she found in the last turn, even if she stopped for something else too.
  fruit: List<Spot> = [],
}

// Returns why she can neither go nor wait.
pub fn refusal(game: Game) -> Stop? {
  if game.ending is not none { return :year_over }
  if game.is_deep(game.spot) { :in_deep_water } else { none }
}

fn fruit_found(before: Game, after: Game) -> List<Spot> {
  after.forage.known_fruit().filter(at => before.forage.known_at(at) is none)
}

// ## Journeys

// A journey that's under way.
type Journey {
  goal: Goal,
  kind: Kind = :no_turn,
  crossed: List<Spot> = [],
  replies: List<News> = [],
  // The hour by which she has to arrive. Her first step sets it, and so does the first after a
  // call.
  deadline: Int? = none,
  last_turn: Findings = Findings {},
}

// What a turn of a journey brought that may end it.
data Findings {
  has_arrived: Bool = false,
  // The one that she called for, if it didn't answer.
  silent: Name? = none,
  // She stepped beside a relative's place, and can't see it from there.
  is_place_empty: Bool = false,
  // A call's replies don't count.
  has_news: Bool = false,
  has_found_fruit: Bool = false,
}

type Move = step(Direction, hours_left: Size) | call(Name) | stop(Stop)

pub fn go(edit game: Game, goal: Goal) -> Trip {
  claim terminates
  claim keeps_her_hearts(old game, game)

  // The trip's kind agrees with what it lists, and with whether she called.
  claim is_true_kind(result.kind, result.crossed, result.replies)
  claim result.kind.has_call == Game.play(action: :call) called

  // She keeps to dry ground and to fords that she knows. Unless she calls, those are the ones that
  // she knew when she set out.
  claim every at in result.crossed { is_safe(game, at) }
  claim game.spot == old game.spot or is_safe(game, game.spot)
  claim if not result.kind.has_call {
    every at in result.crossed { is_safe(old game, at) }
      and (game.spot == old game.spot or is_safe(old game, game.spot))
  }

  // The only turns that it takes are safe steps on foot and a call, and if it takes none, nothing
  // changes.
  claim before Game.play(year, action) {
    action is :call or (action is :walk(step) and is_safe(year, year.spot.next(step)))
  }

  claim if result.kind is :no_turn { identical(game, old game) }

  // She calls at most once, before autumn, and only for a relative who still knows her voice.
  claim Game.play(action: :call).calls.size <= 1
  claim before Game.play(year, action) {
    if action is :call {
      year.hour < 720
        and goal is :relative(name)
        and any kin in year.herd { kin.name == name and year.voice() - kin.remembered <= 3 }
    }
  }

  // Unless she calls, it takes at most 8 hours longer than its row in the list said.
  claim result.hours == game.hour - old game.hour
  claim if not result.kind.has_call and way.find(old game, goal) returns row {
    result.hours <= hours_listed(row) + 8
  }

  start = copy game
  var journey = Journey { goal }

  // The year as it was when she set out, or else just after her call.
  spec var counted_from = game
  loop {
    invariant journey.goal == goal and is_true_kind(journey.kind, journey.crossed, journey.replies)
    invariant Game.play(action: :call).calls.size == if journey.kind.has_call { 1 } else { 0 }
    invariant journey.kind.has_call or identical(counted_from, old game)
    invariant journey.deadline is none or journey.kind.has_steps
    invariant keeps_her_hearts(old game, game) and game.hour >= old game.hour
    invariant keeps_her_ground(old game, game) and has_same_ground(counted_from, game)
    invariant every at in journey.crossed { is_safe(game, at) }
    invariant game.spot == old game.spot or is_safe(game, game.spot)

    // The limit of 8 hours holds after a call too, from the hours to the new mark.
    invariant if journey.deadline is some(hour) {
      if way.find(counted_from, goal) returns row {
        game.hour <= hour == counted_from.hour + hours_listed(row) + 8
      }
    } else {
      identical(game, counted_from)
    }

    decreases if game.ending is none { calendar.year_end + 1 - game.hour } else { 0 }

    match journey.next_move(game) {
      :step(direction, hours_left) => journey.step(edit game, direction, hours_left)
      :call(name) => {
        journey.call(edit game, name)
        spec counted_from = game
      }
      :stop(stop) => return journey.finish(stop, start, game)
    }
  }
}

// These are all the reasons that a journey ends, and the first that applies is the one that's told.
fn Journey.next_move(self, game: Game) -> Move {
  if refusal(game) is some(reason) { return :stop(reason) }
  if @last_turn.has_arrived { return :stop(:arrived(@goal)) }
  if @last_turn.silent is some(name) { return :stop(:no_answer(name)) }
  if @last_turn.is_place_empty { return @call_or_stop(game) }
  if @last_turn.has_news { return :stop(:news) }
  if @last_turn.has_found_fruit { return :stop(:found_fruit) }
  match way.find(game, @goal) {
    :here if has_arrived(game, @goal) => :stop(:arrived(@goal))
    :here => @call_or_stop(game)
    :no_safe_way => :stop(:no_safe_way(@goal))
    :none_known => :stop(:none_known(@goal))
    :ahead(step, _) if not can_last_step(game, step) => :stop(:hunger)
    :ahead(_, hours_left) if @is_overdue(game.hour + hours_left) => :stop(:overdue(@goal))
    :ahead(step, hours_left) => :step(step, hours_left)
  }
}

// She's at a relative's place, and it isn't there.
fn Journey.call_or_stop(self, game: Game) -> Move {
  match @goal {
    :relative(name) if @may_call(game, name) => if game.can_last(hours_to_call) {
      :call(name)
    } else {
      :stop(:hunger)
    }
    else => :stop(:out_of_sight(@goal))
  }
}

// In autumn a call would send the herd to the pass, so that's left to the player.
fn Journey.may_call(self, game: Game, name: Name) -> Bool {
  not (@kind.has_call or @last_turn.has_news or @last_turn.has_found_fruit)
    and game.season() is not :autumn
    and game.relative(name).knows(game.voice())
}

fn can_last_step(game: Game, step: Direction) -> Bool {
  game.can_last(game.hours_onto(game.spot.next(step)) else panic("the way is safe"))
}

fn Journey.is_overdue(self, arrival: Int) -> Bool { @deadline is some(hour) and arrival > hour }

fn Journey.step(edit self, edit game: Game, direction: Direction, hours_left: Size) {
  proved require game.ending is none
  proved require game.hours_onto(game.spot.next(direction)) is some(hours)
    and hours <= hours_left
    and game.can_last(hours)
  claim keeps_her_hearts(old game, game) and has_same_ground(old game, game)
  claim is_safe(game, game.spot) and has_taken_time(old game, game, at_most: hours_left)

  if @deadline is none { @deadline = game.hour + hours_left + longest_overrun }
  before = copy game
  @crossed.push(game.spot)
  game.play(:walk(direction))
  @kind = if @kind.has_call { :walk_and_call } else { :walk }
  @last_turn = Findings {
    has_arrived: has_arrived(game, @goal),
    is_place_empty: is_place_empty(before, game, @goal),
    has_news: not game.news.is_empty(),
    has_found_fruit: not fruit_found(before, game).is_empty(),
  }
}

fn Journey.call(edit self, edit game: Game, name: Name) {
  proved require game.ending is none and game.can_last(hours_to_call)
  claim keeps_her_hearts(old game, game) and keeps_her_ground(old game, game)
  claim game.spot == old game.spot and has_taken_time(old game, game, at_most: hours_to_call)
  claim not @replies.is_empty()

  game.play(:call)
  @kind = if @kind.has_steps { :walk_and_call } else { :call }
  @replies = game.news.filter(is_reply)
  @deadline = none
  has_answered = @replies.any(item => item is :answered(names) and names.has(name))
  @last_turn = Findings {
    has_arrived: has_arrived(game, @goal),
    silent: if has_answered { none } else { name },
    has_news: not game.news.all(is_reply),
  }
}

fn Journey.finish(self, stop: Stop, start: Game, game: Game) -> Trip {
  fruit = fruit_found(start, game).filter(at => not leads_to(@replies, at))
  Trip {
    kind: @kind,
    stop,
    hours: game.hour - start.hour,
    crossed: @crossed,
    replies: @replies,
    fruit,
  }
}

fn has_arrived(game: Game, goal: Goal) -> Bool {
  match goal {
    :relative(name) => game.relative(name).is_beside(game.spot)
    :food(_) | :pass => way.is_end(game, goal, game.spot)
  }
}

// The step that brings her beside an empty mark also clears it, so the place is the earlier one.
fn is_place_empty(before: Game, after: Game, goal: Goal) -> Bool {
  goal is :relative(name)
    and way.is_end(before, goal, after.spot)
    and not after.can_see(after.relative(name).spot)
}

fn is_reply(item: News) -> Bool { item is :answered(_) | :led_to_fruit(_) | :led_to_fords(_) }

fn leads_to(replies: [News], fruit: Spot) -> Bool {
  replies.any(item => item is :led_to_fruit(spots) and spots.has(fruit))
}

spec fn is_true_kind(kind: Kind, crossed: [Spot], replies: [News]) -> Bool {
  kind is not :wait
    and kind.has_steps == not crossed.is_empty()
    and kind.has_call == not replies.is_empty()
}

spec fn hours_listed(row: Way) -> Int {
  if row is :ahead(_, hours) { hours } else { 0 }
}

// Time has passed, unless the year ended first, and no more than this many hours of it.
spec fn has_taken_time(before: Game, after: Game, at_most: Int) -> Bool {
  before.hour <= after.hour <= before.hour + at_most
    and (after.hour > before.hour or after.ending is not none)
}

spec fn has_same_ground(before: Game, after: Game) -> Bool {
  keeps_her_ground(before, after)
    and every ford in after.known_fords { before.known_fords.has(ford) }
}

// All that was safe still is.
spec fn keeps_her_ground(before: Game, after: Game) -> Bool {
  identical(after.land, before.land)
    and every ford in before.known_fords { after.known_fords.has(ford) }
}

// ## Waits

pub fn wait(edit game: Game) -> Trip {
  claim terminates
  claim keeps_her_hearts(old game, game) and game.spot == old game.spot
  claim before Game.play(_, action) { action is :rest }

  if refusal(game) is some(reason) { return Trip { stop: reason } }
  start = copy game
  stop = rest_until_stopped(edit game)
  hours = game.hour - start.hour
  Trip {
    kind: if hours > 0 { :wait } else { :no_turn },
    stop,
    hours,
    fruit: fruit_found(start, game),
  }
}

fn rest_until_stopped(edit game: Game) -> Stop {
  proved require game.ending is none

  for _ in 0..longest_wait {
    invariant game.ending is none and game.spot == old game.spot
    invariant keeps_her_hearts(old game, game)

    if not game.can_last(1) { return :hunger }
    before = copy game
    game.play(:rest)
    if stop_after_rest(before, game) is some(stop) { return stop }
  }

  :day_over
}

fn stop_after_rest(before: Game, after: Game) -> Stop? {
  if after.ending is not none { return :year_over }
  if can_migrate(after) and not can_migrate(before) { return :ready_to_migrate }
  if after.forage.known_at(after.spot) is some(food)
      and after.body.has_room_for(food)
      and not before.body.has_room_for(food) {
    return :room_for(food)
  }

  if after.news.is_empty() { none } else { :news }
}

fn can_migrate(game: Game) -> Bool {
  migration.shortfall(game.season(), game.spot, game.voice(), game.herd) is none
}
