// Many turns in one move. Each is an ordinary turn of the game, so a journey or a wait leaves the
// year just as the same steps, rests and call would.
import ./body { Food }
import ./calendar
import ./game { Game, hours_to_call, is_safe, keeps_her_hearts }
import ./migration
import ./news { News }
import ./relative { Name }
import ./spot { Spot }
import ./way { Goal, Way }

const longest_wait = calendar.hours_per_day

// How many hours a journey may run over its row in the list.
const longest_overrun = 8

// Why a trip ended, or didn't start.
pub type Stop =
  | arrived(Goal)
  | out_of_sight(Goal)
  | no_answer(Name)
  | no_safe_way(Goal)
  | none_known(Goal)
  | news
  | found_fruit
  | hunger
  | overdue(Goal)
  | year_over
  | in_deep_water
  | room_for(Food)
  | ready_to_migrate
  | day_over

// A journey or a wait.
pub data Trip {
  stop: Stop,
  hours: Size = 0,
  // Each cell that she stepped off, in order.
  crossed: List<Spot> = [],
  // If she called, the news of who answered and of what they led to.
  replies: List<News> = [],
  // The fruit that she found in the last turn, even if she stopped for something else too.
  fruit: List<Spot> = [],
}

// Returns why she can neither go nor wait.
pub fn refusal(game: Game) -> Stop? {
  if game.ending is not none { return :year_over }
  if game.is_deep(game.spot) { :in_deep_water } else { none }
}

pub fn go(edit game: Game, goal: Goal) -> Trip {
  claim terminates
  claim keeps_her_hearts(old game, game)

  // She keeps to dry ground and to fords that she knows. Unless she calls, those are the ones that
  // she knew when she set out.
  claim every at in result.crossed { is_safe(game, at) }
  claim game.spot == old game.spot or is_safe(game, game.spot)
  claim if result.replies.is_empty() {
    every at in result.crossed { is_safe(old game, at) }
      and (game.spot == old game.spot or is_safe(old game, game.spot))
  }

  // The only turns that it takes are safe steps on foot and a call, and if it takes none, nothing
  // changes.
  claim before Game.play(year, action) {
    action is :call or (action is :walk(step) and is_safe(year, year.spot.next(step)))
  }

  claim if result.crossed.is_empty() and result.replies.is_empty() { identical(game, old game) }

  // She calls at most once, before autumn, and only for a relative who still knows her voice.
  claim Game.play(action: :call).calls.size <= 1
  claim before Game.play(year, action) {
    if action is :call {
      year.hour < 720
        and goal is :relative(name)
        and any kin in year.herd { kin.name == name and year.voice() - kin.remembered <= 3 }
    }
  }

  // Unless she calls, it takes at most 8 hours longer than its row in the list said.
  claim result.hours == game.hour - old game.hour
  claim if result.replies.is_empty() and way.find(old game, goal) returns row {
    result.hours <= hours_listed(row) + 8
  }

  if refusal(game) is some(reason) { return Trip { stop: reason } }
  start = copy game
  var crossed = List<Spot>(), replies = List<News>()
  var stop = walk_until_stopped(edit game, goal, edit crossed)
  was_eventful =
    not crossed.is_empty() and not (game.news.is_empty() and fruit_found(start, game).is_empty())
  if stop is :out_of_sight(:relative(name)) and not was_eventful and is_worth_calling(game, name) {
    stop =
      call_for(edit game, name, edit replies) else walk_until_stopped(edit game, goal, edit crossed)
  }

  fruit = fruit_found(start, game).filter(at => not leads_to(replies, at))
  Trip { stop, hours: game.hour - start.hour, crossed, replies, fruit }
}

spec fn hours_listed(row: Way) -> Int {
  if row is :ahead(_, hours) { hours } else { 0 }
}

pub fn wait(edit game: Game) -> Trip {
  claim terminates
  claim keeps_her_hearts(old game, game) and game.spot == old game.spot
  claim before Game.play(_, action) { action is :rest }

  if refusal(game) is some(reason) { return Trip { stop: reason } }
  start = copy game
  stop = rest_until_stopped(edit game)
  Trip { stop, hours: game.hour - start.hour, fruit: fruit_found(start, game) }
}

fn fruit_found(before: Game, after: Game) -> List<Spot> {
  after.forage.known_fruit().filter(at => before.forage.known_at(at) is none)
}

fn leads_to(replies: [News], fruit: Spot) -> Bool {
  replies.any(item => item is :led_to_fruit(spots) and spots.has(fruit))
}

// Each walk has its own count of hours, so the one after a call starts afresh.
fn walk_until_stopped(edit game: Game, goal: Goal, edit crossed: List<Spot>) -> Stop {
  proved require game.ending is none and is_safe(game, game.spot)
  proved require every at in crossed { is_safe(game, at) }
  claim terminates
  claim keeps_her_hearts(old game, game) and has_same_ground(old game, game)
  claim is_safe(game, game.spot) and every at in crossed { is_safe(game, at) }
  claim if result is :out_of_sight(_) { game.ending is none }
  claim crossed.size > (old crossed).size or (crossed == old crossed and identical(game, old game))
  claim if way.find(old game, goal) returns row {
    game.hour - old game.hour <= hours_listed(row) + 8
  }

  expected = if way.find(game, goal) is :ahead(_, hours) { hours } else { 0 }
  deadline = game.hour + expected + longest_overrun
  loop {
    invariant game.ending is none and old game.hour <= game.hour <= deadline
    invariant keeps_her_hearts(old game, game)
    invariant has_same_ground(old game, game) and is_safe(old game, game.spot)
    invariant every at in crossed { is_safe(old game, at) }
    invariant crossed.size > (old crossed).size
      or (crossed == old crossed and identical(game, old game))
    decreases calendar.year_end - game.hour

    if step_toward(edit game, goal, deadline, edit crossed) is some(stop) { return stop }
  }
}

spec fn has_same_ground(before: Game, after: Game) -> Bool {
  keeps_her_ground(before, after)
    and every ford in after.known_fords { before.known_fords.has(ford) }
}

// All that was safe still is.
spec fn keeps_her_ground(before: Game, after: Game) -> Bool {
  identical(after.land, before.land)
    and every ford in before.known_fords { after.known_fords.has(ford) }
}

// Takes the next step if she can. Returns why the journey ends, if it does.
fn step_toward(edit game: Game, goal: Goal, deadline: Int, edit crossed: List<Spot>) -> Stop? {
  (step, hours_left) = match way.find(game, goal) {
    :ahead(direction, total) => (direction, total)
    :here => return if has_arrived(game, goal) { :arrived(goal) } else { :out_of_sight(goal) }
    :no_safe_way => return :no_safe_way(goal)
    :none_known => return :none_known(goal)
  }

  hours = game.hours_onto(game.spot.next(step)) else panic("the way is safe")
  if not game.can_last(hours) { return :hunger }
  if game.hour + hours_left > deadline { return :overdue(goal) }
  before = copy game
  crossed.push(game.spot)
  game.play(:walk(step))
  stop_after_step(before, game, goal)
}

fn stop_after_step(before: Game, after: Game, goal: Goal) -> Stop? {
  if after.ending is not none { return :year_over }
  if has_arrived(after, goal) { return :arrived(goal) }

  // The step that brings her beside an empty mark also clears it, so the place is the earlier one.
  if goal is :relative(name)
      and way.is_end(before, goal, after.spot)
      and not after.can_see(after.relative(name).spot) {
    return :out_of_sight(goal)
  }

  if not after.news.is_empty() { return :news }
  if fruit_found(before, after).is_empty() { none } else { :found_fruit }
}

// In autumn a call would send the herd to the pass, so that's left to the player.
fn is_worth_calling(game: Game, name: Name) -> Bool {
  game.season() is not :autumn and game.relative(name).knows(game.voice())
}

// Calls if she can last that long. Returns why the journey ends, if it does.
fn call_for(edit game: Game, name: Name, edit replies: List<News>) -> Stop? {
  proved require game.ending is none
  claim keeps_her_hearts(old game, game) and keeps_her_ground(old game, game)
  claim game.spot == old game.spot and (result is not none or game.ending is none)
  claim not replies.is_empty() or (result is some(:hunger) and identical(game, old game))

  if not game.can_last(hours_to_call) { return :hunger }
  game.play(:call)
  replies = game.news.filter(is_reply)
  if game.ending is not none { return :year_over }
  if has_arrived(game, :relative(name)) { return :arrived(:relative(name)) }
  if not replies.any(item => item is :answered(names) and names.has(name)) {
    return :no_answer(name)
  }

  if game.news.all(is_reply) { none } else { :news }
}

fn is_reply(item: News) -> Bool { item is :answered(_) | :led_to_fruit(_) | :led_to_fords(_) }

fn has_arrived(game: Game, goal: Goal) -> Bool {
  match goal {
    :relative(name) => game.relative(name).is_beside(game.spot)
    :food(_) | :pass => way.is_end(game, goal, game.spot)
  }
}

fn rest_until_stopped(edit game: Game) -> Stop {
  proved require game.ending is none

  for _ in 0..longest_wait {
    invariant game.ending is none and game.spot == old game.spot
    invariant keeps_her_hearts(old game, game)

    if not game.can_last(1) { return :hunger }
    before = copy game
    game.play(:rest)
    if stop_after_rest(before, game) is some(stop) { return stop }
  }

  :day_over
}

fn stop_after_rest(before: Game, after: Game) -> Stop? {
  if after.ending is not none { return :year_over }
  if can_migrate(after) and not can_migrate(before) { return :ready_to_migrate }
  if after.forage.known_at(after.spot) is some(food)
      and after.body.has_room_for(food)
      and not before.body.has_room_for(food) {
    return :room_for(food)
  }

  if after.news.is_empty() { none } else { :news }
}

fn can_migrate(game: Game) -> Bool {
  migration.shortfall(game.season(), game.spot, game.voice(), game.herd) is none
}
