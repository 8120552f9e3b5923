// One year on the floodplain. This module knows nothing about the screen. Time passes only when
// she acts, and the same seed and actions always give the same year.
part rules

import random { Rng }
import ./body { Body, Food }
import ./calendar { Hour, Season, hours_per_day, hours_per_season, year_end }
import ./forage { Forage }
import ./land { Ford, Land, Place }
import ./migration
import ./news { Ending, News }
import ./relative { Name, Relative }
import ./spot { Direction, Spot, steps_apart }
import ./voice { Depth }

const hours_to_eat = 2
pub const hours_to_call = 2
const season_warning = 3 * hours_per_day

// A crocodile bites at one in this many strokes through deep water.
const bite_odds = 4

// Walking never takes her into deep water, and swimming may.
pub type Action = walk(Direction) | swim(Direction) | eat | rest | call | ask_along | migrate

// How deep a call was, and each relative that answered it, as it was at that moment.
pub data CallOutcome { depth: Depth, answers: List<Relative> }

pub type Game {
  pub readonly seed: u32,
  pub readonly land: Land,
  pub readonly forage: Forage = Forage {},
  pub readonly known_fords: List<Ford> = [],
  pub readonly hour: Hour = 0,
  pub readonly spot: Place = land.nest,
  pub readonly body: Body = Body.new(),
  pub readonly herd: List<Relative>,
  // What happened in the last turn.
  pub readonly news: List<News> = [],
  pub readonly call_outcome: CallOutcome? = none,
  pub readonly ending: Ending? = none,
  rng: Rng,
}
  // Each relative has somewhere to feed, and all food is on dry ground.
  claim every name in Name.all { @land.is_dry(name.range) }
  claim every at, _ in @forage.plants { @land.is_dry(at) }
  // The fords that she knows are real, and so is each lead that she has just been given.
  claim every ford in @known_fords { @land.fords.has(ford) }
  claim every item in @news { is_true_lead(item, @known_fords, @forage) }
  // No two relatives share a name, and she has one escort at a time.
  claim every j in 0..@herd.size {
    every i in 0..j {
      @herd[i].name != @herd[j].name and not (@herd[i].is_escort() and @herd[j].is_escort())
    }
  }
  // One that has set out stays bound for the pass.
  claim every kin in @herd {
    if kin.is_migrating { @hour >= 720 and kin.feeding_ground == land.pass }
  }
  claim @body.growth <= growth_limit(@body, @hour)
  // Within a turn, no news is lost.
  claim every method except [play] { (old @news).is_prefix_of(@news) }
  // Only asking brings the news that a relative will walk with her.
  claim every method except [play, act, ask_along] { same_promises(old @news, @news) }
  // Only a swim and the passing hours bring the news of a lost heart.
  claim every method except [play, act, swim, pass_hours] { same_losses(old @news, @news) }

pub fn Game.new(seed: u32) -> Game {
  claim never panics
  claim terminates
  claim result.herd.map(kin => kin.name) == Name.all
  claim every kin in result.herd { kin.remembered == 0 } and result.voice() == 0

  var rng = random.new(seed)
  ground = Land.generate(edit rng)
  herd = Name.all.map(name => {
    Relative.new(name, relative.choose_feeding_ground(name, ground, edit rng))
  })

  var game = Game { seed, land: ground, herd, rng }
  game.forage.sprout(game.land, :spring, edit game.rng)
  game.look_around()
  game
}

pub fn Game.season(self) -> Season { calendar.season_at(@hour) }

pub fn Game.voice(self) -> Depth {
  // The claims about her voice all read it from here, and those about her growth are in tenths.
  claim result == @body.growth / 10

  @body.voice()
}

// The season may turn while she eats.
pub fn Game.voice_after_eating(self, food: Food) -> Depth {
  later = calendar.season_at(min(@hour + hours_to_eat, year_end))
  @body.voice_after(food) + Int(later) - Int(@season())
}

fn Game.sight(self) -> Size { @land.at(@spot).sight }
pub fn Game.can_see(self, there: Spot) -> Bool { @spot.distance(there) <= @sight() }

pub fn Game.is_ford(self, at: Spot) -> Bool { @known_fords.any(ford => ford.has(at)) }
pub fn Game.is_deep(self, at: Spot) -> Bool { @land.at(at) is :river and not @is_ford(at) }

// Returns the hours that a step onto this cell takes, or none if she can't walk there.
pub fn Game.hours_onto(self, at: Spot) -> Size? {
  if not land.is_inside(at) or @is_deep(at) { return none }
  if @is_ford(at) { 1 } else { @land.at(at).hours }
}

// Returns whether hunger would spare her hearts in a turn this long, which winter may cut short.
pub fn Game.can_last(self, hours: Size) -> Bool {
  min(hours, year_end - @hour) <= @body.hours_to_spare()
}

pub fn Game.relative(self, name: Name) -> Relative {
  @herd.first_where(kin => kin.name == name) else panic("nobody leaves the herd")
}

// Returns the relative that's walking with her.
pub fn Game.escort(self) -> Name? { (try @herd.first_where(kin => kin.is_escort())).name }

// Returns the way that she tried to walk, if deep water stopped her in her last turn.
pub fn Game.swim_offer(self) -> Direction? {
  if @news.first() is some(:swim_offered(direction)) { direction } else { none }
}

// Takes one turn. Its claims are the rules of the game, and rules.stet defines their terms under
// the same headings.
pub fn Game.play(edit self, action: Action) {
  claim never panics
  claim terminates

  // ## Her voice

  // Her voice never rises, and a new season always deepens it.
  claim @voice() >= (old self).voice()
  claim if @season() != (old self).season() { @voice() > (old self).voice() }

  // She grows by just her meals and the seasons.
  claim @body.growth - old @body.growth
    == growth_from(meal(old self, action)) + 10 * (Int(@season()) - Int((old self).season()))

  // ## Food

  // Food stays where it is, and known, until she eats it. She can whenever she stands on it and has
  // room.
  claim every at: Spot {
    stays(old @forage, @forage, at) or (at == old @spot and meal(old self, action) is not none)
  }

  claim if meal(old self, action) is not none {
    @forage.food_at(old @spot) is none or @season() != (old self).season()
  }

  // ## Calls and answers

  // Only a call is answered, and by exactly its `answerers`, whom the news names.
  claim if action is :call and old @ending is none {
    is_call_of(old self, self)
  } else {
    @call_outcome is none
  }

  // She learns the ford nearest to each that answers and no other, and never forgets one.
  claim identical(@land, old @land)
  claim are_fords_revealed(@land, answers_heard(self), old @known_fords, @known_fords)

  // She learns the fruit nearest to each that answers. She finds any other only from close by.
  claim is_fruit_revealed(answers_heard(self), old @forage, @forage)
  claim is_fruit_accounted_for(answers_heard(self), @spot, old @forage, @forage)

  // ## Steps and hearts

  // A step onto dry ground or a known ford is always taken, and a rest or a call doesn't move her.
  claim if old @ending is none and action is :walk(way) | :swim(way) {
    if is_safe(old self, (old @spot).next(way)) { @spot == (old @spot).next(way) }
  }

  claim if action is :rest | :call { @spot == old @spot }

  // A rest, a call or a safe step takes time, though no more than its hours, and costs no heart if
  // she can last that long.
  claim if old @ending is none and calm_hours(old self, action) is some(hours) {
    (@hour > old @hour or @ending is not none)
      and @hour <= old @hour + hours
      and if (old self).can_last(hours) { keeps_her_hearts(old self, self) }
  }

  // Only hunger or a swim through deep water costs her a heart, and only that swim gets her taken.
  claim if @body.hearts < old @body.hearts {
    @body.belly == 0 or (action is :swim(_) and not is_safe(self, @spot))
  }

  claim if old @ending is none and @ending is some(:taken) {
    action is :swim(_) and not is_safe(self, @spot)
  }

  // She loses no heart without being told, unless that ends her year. Hunger's is told exactly when
  // the turn outlasts her, even if a new season heals it, with the hearts that she ends the turn
  // with.
  claim if old @ending is none and @ending is not some(:starved | :taken) {
    tells_of_hunger(self)
      == (meal(old self, action) is none and @hour - old @hour > (old @body).hours_to_spare())
  }

  claim if @ending is not some(:starved | :taken) and not tells_of_hunger(self) {
    @body.hearts
      == min(old @body.hearts - bites(@news) + Int(@season()) - Int((old self).season()), 3)
  }

  claim every left: Size {
    if @news.has(:hunger_took_a_heart(left)) { left == @body.hearts }
  }

  // ## Meetings

  // A memory changes only beside her, and to the voice that she has now. It always does if that
  // relative still knows her, and otherwise exactly when her escort introduces her, even one that
  // agreed in this turn. A year that's over changes none.
  claim if old @ending is not none {
    same_memories(old @herd, @herd)
  } else {
    are_meetings_fair(old @herd, @herd, @spot, @voice(), is_escorted(old self, self))
  }

  // ## Escorts

  // A relative agrees to walk with her only when she asks, and one does if any is free to.
  claim is_request_answered(old self, action is :ask_along and old @ending is none, @news)

  // It's her escort from that turn, for four days, or until an introduction or her next escort.
  claim if old @ending is none {
    every i, kin in old @herd {
      @herd[i].escort_hours_left
        == if is_any_won_back(old @herd, @herd, @voice()) {
          0
        } else {
          max(hours_promised(kin, @news, old @herd) - (@hour - old @hour), 0)
        }
    }
  }

  // Agreeing uses up a relative's escort for that season, and so does being won back. Each new
  // season gives it another, even while it's walking with her.
  claim every i, kin in old @herd {
    @herd[i].is_willing
      == (not is_won_back(kin, @herd[i], @voice())
        and (@season() != (old self).season() or (kin.is_willing and not has_agreed(@news, kin))))
  }

  // As the hours pass, her escort stays at her side.
  claim every i, kin in old @herd {
    if @hour > old @hour and @herd[i].is_escort() and touches(kin.spot, old @spot) {
      touches(@herd[i].spot, @spot)
    }
  }

  // She never loses an introduction that she was promised: if one that has her present voice
  // agrees, all who end that turn beside her have her voice.
  claim if any kin in old @herd {
    has_agreed(@news, kin) and kin.remembered == (old self).voice()
  } {
    every kin in @herd {
      if touches(kin.spot, @spot) { kin.remembered == @voice() }
    }
  }

  // ## The migration

  // A relative sets out for the pass exactly when it answers her or meets her in autumn.
  claim if old @ending is none {
    every i, kin in old @herd {
      @herd[i].is_migrating
        == (kin.is_migrating
          or is_called_south(old self, self, kin)
          or is_met_in_autumn(self, @herd[i]))
    }
  }

  // From then on it heads there, however far it is from her, unless she asks it along.
  claim if old @ending is none {
    every i, kin in old @herd {
      if (kin.is_migrating or is_called_south(old self, self, kin))
          and not (action is :ask_along and touches(kin.spot, @spot)) {
        heads_for_the_pass(kin, @herd[i], @spot, @voice(), @hour - old @hour)
      }
    }
  }

  // She migrates only when she's ready, and isn't refused when she is.
  claim if old @ending is none and @ending is some(:migrated(names)) {
    is_ready(self) and names == travelers(self)
  }

  claim if old @ending is none and action is :migrate and (is_ready(old self) or is_ready(self)) {
    @ending is some(:migrated(_))
  }

  // Winter ends the year, and doesn't leave her behind if she's ready.
  claim if old @ending is none and @hour == 960 { @ending is not none }
  claim if old @ending is none and @ending is some(:left_behind(_)) {
    @hour == 960 and not is_ready(self)
  }

  // ## The turn itself

  @news.clear()
  @call_outcome = none
  if @ending is not none { return }
  earlier_voice = @voice()
  hours = @act(action)
  @pass_hours(hours)

  // She hears of a deeper voice before the meetings. Whom it has cost her is known only after them,
  // since each that she meets learns it.
  has_deepened = @voice() != earlier_voice
  if has_deepened { @news.push(:deepened(@voice())) }
  @meet_relatives()
  spec (met_herd, met_news) = (@herd, @news)
  @rally_those_met()
  if has_deepened { @report_who_forgets(earlier_voice) }

  @look_around()

  // Nothing since the meetings has undone them.
  prove same_memories(met_herd, @herd),
    same_places(met_herd, @herd),
    same_willingness(met_herd, @herd),
    escorts_have_walked(met_herd, @herd, 0)
  prove same_promises(met_news, @news), same_losses(met_news, @news)
  prove if action is :migrate and is_ready(old self) { is_ready(self) } by {
    travelers_stay(old @herd, @herd, @voice())
  }

  if @ending is none and (action is :migrate or @hour == year_end) { @try_to_migrate() }
}

// Returns the hours that the action takes, which is 0 if it's refused. So does each action below.
fn Game.act(edit self, action: Action) -> Size {
  proved require @news.is_empty() and @ending is none
  claim same_places(old @herd, @herd)
  claim same_memories(old @herd, @herd) and @body.growth >= old @body.growth
  claim if action is :call {
    is_call_of(old self, self) and have_answerers_set_out(old self, self)
  } else {
    identical(@call_outcome, old @call_outcome) and same_migrants(old @herd, @herd)
  }

  claim @ending == old @ending
    or (action is :swim(_) and @ending is some(:taken) and not is_safe(self, @spot))
  claim is_request_answered(old self, action is :ask_along, @news)
  claim are_promises_kept(old @herd, @herd, @news)
  claim if action is :ask_along { result <= 1 }
  claim steps_apart(@spot, old @spot) <= 1

  claim if action is :call {
    are_answers_followed(old self, answers_heard(self), self)
  } else if meal(old self, action) is not none {
    @known_fords == old @known_fords and @forage.food_at(@spot) is none and every at: Spot {
      at == @spot or @forage.plants.get(at) == (old @forage).plants.get(at)
    }
  } else {
    @known_fords == old @known_fords and identical(@forage, old @forage)
  }

  claim @body.growth == old @body.growth + growth_from(meal(old self, action))
  claim if action is :walk(way) | :swim(way) {
    if is_safe(old self, (old @spot).next(way)) { @spot == (old @spot).next(way) }
  } else {
    @spot == old @spot
  }

  claim @body.hearts == old @body.hearts or (action is :swim(_) and not is_safe(self, @spot))
  claim every left: Size { not @news.has(:hunger_took_a_heart(left)) }
  claim if @ending is none { @body.hearts == old @body.hearts - bites(@news) }
  claim if meal(old self, action) is none {
    @body.hours_to_spare() == (old @body).hours_to_spare()
  } else {
    @can_last(result)
  }

  claim if calm_hours(old self, action) is some(hours) {
    result == hours and identical(@body, old @body)
  }

  claim if action is :migrate { result == 0 and identical(self, old self) }

  match action {
    :walk(direction) => @walk(direction)
    :swim(direction) => @swim(direction)
    :eat => @eat()
    :rest => 1
    :call => @call()
    :ask_along => @ask_along()
    :migrate => 0
  }
}

fn Game.refuse(edit self, reason: News) -> Size {
  proved require reason is not :led_to_fords(_) | :led_to_fruit(_) | :escorting(_)
  proved require reason is not :bitten | :hunger_took_a_heart(_)

  @news.push(reason)
  0
}

fn Game.walk(edit self, direction: Direction) -> Size {
  // No crocodile bites her while she walks, whether on land or across a ford.
  claim @body == old @body

  next = @spot.next(direction)
  if not land.is_inside(next) { return 0 }
  hours = @hours_onto(next) else return @refuse(:swim_offered(direction))
  @spot = next
  hours
}

fn Game.swim(edit self, direction: Direction) -> Size {
  next = @spot.next(direction)
  if not land.is_inside(next) or not @is_deep(next) { return @walk(direction) }
  @spot = next
  if @rng.below(bite_odds) == 0 {
    @body.lose_a_heart()
    @news.push(:bitten)
    if @body.hearts == 0 { @ending = :taken }
  }

  @land.at(next).hours
}

fn Game.eat(edit self) -> Size {
  proved require @news.is_empty()

  food = @forage.known_at(@spot) else return @refuse(:nothing_to_eat)
  if not @body.has_room_for(food) { return @refuse(:too_full) }
  _ = @forage.plants.swap_remove(@spot)
  @body.eat(food)
  @news.push(:ate(food))
  hours_to_eat
}

fn Game.answerers(self) -> List<Relative> {
  // They're the ones that her call reaches, and whose memory is within three notes of it.
  claim result == @herd.filter(kin => {
    @land.call_reaches(@spot, kin.spot, @voice()) and is_within_three(@voice(), kin.remembered)
  })

  @herd.filter(kin => kin.answers(@land, @spot, @voice()))
}

fn Game.call(edit self) -> Size {
  claim same_places(old @herd, @herd) and same_willingness(old @herd, @herd)
  claim same_memories(old @herd, @herd) and escorts_have_walked(old @herd, @herd, 0)
  claim is_call_of(old self, self) and have_answerers_set_out(old self, self)
  claim are_answers_followed(old self, answers_heard(self), self)

  (depth, answers) = (@voice(), @answerers())
  @follow_answers(answers)
  if @season() is :autumn { @rally(answers.map(kin => kin.name)) }
  @call_outcome = CallOutcome { depth, answers }
  hours_to_call
}

// An answer tells her where that relative is, and what it knows of the land around it.
fn Game.follow_answers(edit self, answers: [Relative]) {
  claim same_migrants(old @herd, @herd) and same_willingness(old @herd, @herd)
  claim same_memories(old @herd, @herd) and same_places(old @herd, @herd)
  claim are_answers_followed(old self, answers, self)
  claim any item in @news {
    item is :answered(names) and names == answers.map(kin => kin.name)
  }

  claim every i, kin in old @herd { @herd[i].name == kin.name }

  names = answers.map(kin => kin.name)
  for edit kin in @herd {
    if names.has(kin.name) { kin.mark = kin.spot }
  }

  @news.push(:answered(names))
  @learn_fruit(answers)
  @learn_fords(answers)
}

fn Game.learn_fruit(edit self, answers: [Relative]) {
  claim is_fruit_followed(answers, old @forage, @forage)

  var fruit = List<Spot>()
  for done, kin in answers {
    invariant is_fruit_followed(answers[..done], old @forage, @forage)
    invariant every at in fruit { @forage.is_known_fruit(at) }

    spec earlier = @forage
    if @forage.reveal_fruit(kin.spot) is some(at) { fruit.push(at) }
    proof one_more_answer(answers, done, old @forage, earlier, @forage)
  }

  if not fruit.is_empty() { @news.push(:led_to_fruit(fruit)) }
}

fn Game.learn_fords(edit self, answers: [Relative]) {
  claim are_fords_revealed(@land, answers, old @known_fords, @known_fords)

  var fords = List<Spot>()
  for kin in answers {
    ford = @land.nearest_ford(kin.spot) else continue
    if not @known_fords.has(ford) {
      @known_fords.push(ford)
      fords.push(ford.middle)
    }
  }

  if not fords.is_empty() { @news.push(:led_to_fords(fords)) }
}

fn Game.ask_along(edit self) -> Size {
  proved require @news.is_empty()
  claim same_migrants(old @herd, @herd) and same_places(old @herd, @herd)
  claim same_memories(old @herd, @herd)
  claim is_request_answered(old self, true, @news) and are_promises_kept(old @herd, @herd, @news)

  friends = @herd.filter(kin => kin.is_beside(@spot) and kin.knows(@voice()))
  first = friends.first() else return @refuse(:nobody_to_ask)
  chosen = friends.first_where(kin => kin.is_willing and not kin.is_escort()) else return @refuse(
    if first.is_escort() { :already_escorting(first.name) } else { :unwilling(first.name) }
  )

  @dismiss_escort()
  for edit kin in @herd {
    if kin.name == chosen.name { kin.start_escort() }
  }

  @news.push(:escorting(chosen.name))
  1
}

fn Game.dismiss_escort(edit self) {
  claim same_migrants(old @herd, @herd) and same_willingness(old @herd, @herd)
  claim same_memories(old @herd, @herd) and same_places(old @herd, @herd)
  claim every kin in @herd { not kin.is_escort() }

  name = @escort() else return
  for edit kin in @herd { kin.end_escort() }
  @news.push(:escort_left(name))
}

fn Game.pass_hours(edit self, hours: Size) {
  claim same_migrants(old @herd, @herd) and is_willingness_renewed(old self, self)
  claim same_memories(old @herd, @herd)
  claim @hour >= old @hour and escorts_have_walked(old @herd, @herd, @hour - old @hour)
  claim @voice() - (old self).voice() == Int(@season()) - Int((old self).season()) >= 0
  claim @ending == old @ending or (hours > 0 and @ending is some(:starved))
  claim @body.hearts >= old @body.hearts or @body.belly == 0
  claim forage.is_only_grown(old @forage, @forage)
  claim if @season() == (old self).season() { identical(@forage, old @forage) }
  claim @body.growth - old @body.growth == 10 * (Int(@season()) - Int((old self).season()))
  claim if hours == 0 { identical(self, old self) }
  claim @hour <= old @hour + hours
  claim if @ending is none { @hour == min(old @hour + hours, year_end) }
  claim if hours > 0 and old @ending is none and old @hour < year_end { @hour > old @hour }
  claim if (old self).can_last(hours) { keeps_her_hearts(old self, self) }
  claim bites(@news) == bites(old @news)
  claim every left: Size {
    @news.has(:hunger_took_a_heart(left))
      == ((old @news).has(:hunger_took_a_heart(left))
        or (left == @body.hearts and @ending is none and not (old self).can_last(hours)))
  }

  claim every i, kin in old @herd { follows_her(kin, @herd[i], @spot, @hour - old @hour) }
  claim every i, kin in old @herd {
    if kin.is_migrating {
      heads_for_the_pass(kin, @herd[i], @spot, @voice(), @hour - old @hour)
    }
  }

  costs_a_heart = not @can_last(hours)
  for done in 0..hours {
    // Each hour uses up at most one of those that she can spare.
    invariant @hour <= old @hour + done
    invariant if @ending is none { @hour == min(old @hour + done, year_end) }
    invariant if done > 0 and old @ending is none and old @hour < year_end { @hour > old @hour }
    invariant @body.hours_to_spare() >= (old @body).hours_to_spare() - (@hour - old @hour)
    invariant if (old self).can_last(hours) { keeps_her_hearts(old self, self) }
    invariant every i, kin in old @herd { follows_her(kin, @herd[i], @spot, @hour - old @hour) }
    invariant is_willingness_renewed(old self, self) and same_losses(old @news, @news)
    invariant @body.hearts >= old @body.hearts or @body.belly == 0
    invariant forage.is_only_grown(old @forage, @forage)
    invariant @body.growth - old @body.growth == 10 * (Int(@season()) - Int((old self).season()))
    invariant same_migrants(old @herd, @herd) and same_memories(old @herd, @herd)
    invariant escorts_have_walked(old @herd, @herd, @hour - old @hour)
    invariant @herd.size == (old @herd).size
      and every i, kin in old @herd { steps_apart(kin.spot, @herd[i].spot) <= @hour - old @hour }
    invariant every i, kin in old @herd {
      if kin.is_migrating {
        heads_for_the_pass(kin, @herd[i], @spot, @voice(), @hour - old @hour)
      }
    }

    if @ending is none and @hour < year_end { @pass_an_hour() }
  }

  // This waits for the last of the hours, since a new season may heal a heart in any of them.
  if costs_a_heart and @ending is none { @news.push(:hunger_took_a_heart(@body.hearts)) }
}

fn Game.pass_an_hour(edit self) {
  claim same_migrants(old @herd, @herd) and is_willingness_renewed(old self, self)
  claim same_memories(old @herd, @herd) and escorts_have_walked(old @herd, @herd, 1)
  claim @voice() - (old self).voice() == Int(@season()) - Int((old self).season()) >= 0
  claim @body.belly <= old @body.belly and (@body.hearts >= old @body.hearts or @body.belly == 0)
  claim forage.is_only_grown(old @forage, @forage)
  claim if @season() == (old self).season() { identical(@forage, old @forage) }
  claim @body.growth - old @body.growth == 10 * (Int(@season()) - Int((old self).season()))
  claim @body.hours_to_spare() >= (old @body).hours_to_spare() - 1
  claim if (old @body).hours_to_spare() >= 1 { keeps_her_hearts(old self, self) }
  claim have_all_roamed(old self, @herd)
  claim every i, kin in old @herd {
    if kin.is_migrating { heads_for_the_pass(kin, @herd[i], @spot, @voice(), 1) }
  }

  @hour += 1
  earlier_belly = @body.belly
  @body.digest_an_hour()
  if @body.belly == hours_per_day { @news.push(:hungry) }
  if earlier_belly == 1 { @news.push(:starving) }
  @move_herd()

  if (@hour + season_warning) % hours_per_season == 0 { @news.push(:season_ending(@season())) }
  if @hour % hours_per_season == 0 and @hour < year_end { @begin_season() }
  if @body.hearts == 0 { @ending = :starved }
}

fn Game.move_herd(edit self) {
  claim same_migrants(old @herd, @herd) and same_willingness(old @herd, @herd)
  claim same_memories(old @herd, @herd) and escorts_have_walked(old @herd, @herd, 1)
  claim have_all_roamed(old self, @herd)

  escort = @escort()
  for edit kin in @herd {
    kin.roam(@land, @spot, @body.voice(), escort is not none, edit @rng)
  }

  if escort is some(name) and @escort() is none { @news.push(:escort_left(name)) }
}

fn Game.begin_season(edit self) {
  proved require @herd.all(kin => not kin.is_migrating)
  proved require @body.growth + body.growth_per_note <= growth_limit(@body, @hour)
  claim every kin in @herd { kin.is_willing }

  @body.grow_a_season()
  @forage.sprout(@land, @season(), edit @rng)
  for edit kin in @herd { kin.move_on(@land, edit @rng) }
  @news.push(:new_season(@season()))
}

// This is the one place where a memory changes.
fn Game.meet_relatives(edit self) {
  claim same_migrants(old @herd, @herd)
  claim are_meetings_fair(
    old @herd,
    @herd,
    @spot,
    @voice(),
    has_introducer(old @herd, @herd, @spot, @voice(), 0),
  )
  claim same_places(old @herd, @herd)
  claim every i, kin in old @herd {
    @herd[i].escort_hours_left
      == if is_any_won_back(old @herd, @herd, @voice()) { 0 } else { kin.escort_hours_left }
  }

  claim every i, kin in old @herd {
    @herd[i].is_willing == (kin.is_willing and not is_won_back(kin, @herd[i], @voice()))
  }

  depth = @voice()
  introducer =
    @herd.first_where(kin => kin.is_escort() and kin.is_beside(@spot) and kin.knows(depth))?.name

  // Nobody moves in this function, so the introducer can be judged before the meetings.
  prove (introducer is not none) == has_introducer(@herd, @herd, @spot, depth, 0)
  var has_introduced = false, met = List<Name>()
  for done, edit kin in @herd {
    invariant has_introduced == any was in (old @herd)[..done] {
      introducer is not none
        and touches(was.spot, @spot)
        and not is_within_three(depth, was.remembered)
    }

    (was_known, was_stale) = (kin.knows(depth), kin.remembered != depth)
    kin.meet(@spot, depth, is_introduced: introducer is not none)
    if was_known {
      if was_stale and kin.remembered == depth { met.push(kin.name) }
    } else if introducer is some(name) and kin.knows(depth) {
      @news.push(:introduced(name, kin.name))
      has_introduced = true
    } else if introducer is none and kin.spot.distance(@spot) <= relative.wary_range {
      @news.push(:shunned(kin.name))
    }
  }

  // Without these steps, the search for this function's proof is long, and may miss it.
  prove are_meetings_fair(old @herd, @herd, @spot, depth, introducer is not none)
  if not met.is_empty() { @news.push(:met(met)) }
  if has_introduced { @dismiss_escort() }

  // The same escort is found after the meetings as before them.
  prove same_places(old @herd, @herd),
    (introducer is not none) == has_introducer(old @herd, @herd, @spot, depth, 0)
}

// In autumn, each that she has just met sets out for the pass.
fn Game.rally_those_met(edit self) {
  claim same_memories(old @herd, @herd) and same_places(old @herd, @herd)
  claim escorts_have_walked(old @herd, @herd, 0) and same_willingness(old @herd, @herd)
  claim every i, kin in old @herd {
    @herd[i].is_migrating == (kin.is_migrating or is_met_in_autumn(self, kin))
  }

  if @season() is :autumn {
    @rally(@names_where(kin => kin.is_beside(@spot) and kin.knows(@voice())))
  }
}

// Sends these relatives to the pass, and tells of those that weren't on their way already.
fn Game.rally(edit self, names: [Name]) {
  proved require @hour >= 720
  claim same_willingness(old @herd, @herd)
  claim same_memories(old @herd, @herd) and same_places(old @herd, @herd)
  claim every i, kin in old @herd {
    @herd[i].is_migrating == (kin.is_migrating or names.has(kin.name))
  }

  leaving = @names_where(kin => names.has(kin.name) and not kin.is_migrating)
  for edit kin in @herd {
    if leaving.has(kin.name) { kin.set_out() }
  }

  if not leaving.is_empty() { @news.push(:set_out(leaving)) }
}

// Before winter she can try again, so a refusal costs nothing.
fn Game.try_to_migrate(edit self) {
  claim if is_ready(self) {
    @ending is some(:migrated(names)) and names == travelers(self)
  } else {
    if @hour == year_end { @ending is some(:left_behind(_)) } else { @ending == old @ending }
  }

  match migration.shortfall(@season(), @spot, @voice(), @herd) {
    none => @ending = :migrated(@names_where(kin => migration.would_travel(kin, @voice())))
    some(reason) if @hour == year_end => @ending = :left_behind(reason)
    some(reason) => @news.push(:cannot_leave(reason))
  }
}

// Tells who no longer knows her deeper voice, and who will know it for only this note.
fn Game.report_who_forgets(edit self, earlier: Depth) {
  now = @voice()
  forgot = @names_where(kin => kin.knows(earlier) and not kin.knows(now))
  if not forgot.is_empty() { @news.push(:forgot(forgot)) }
  fading = @names_where(kin => kin.notes_left(now) == 0)
  if not fading.is_empty() { @news.push(:fading(fading)) }
}

fn Game.names_where(self, is_wanted: fn(Relative) -> Bool) -> List<Name> {
  @herd.filter(is_wanted).map(kin => kin.name)
}

// Notices the food that's near her, and brings the relatives' marks up to date.
fn Game.look_around(edit self) {
  claim same_migrants(old @herd, @herd) and same_willingness(old @herd, @herd)
  claim same_memories(old @herd, @herd) and same_places(old @herd, @herd)
  claim escorts_have_walked(old @herd, @herd, 0)
  claim forage.is_only_learned(old @forage, @forage)
  claim is_fruit_accounted_for([], @spot, old @forage, @forage)

  (sight, depth, has_escort) = (@sight(), @voice(), @escort() is not none)
  @forage.notice(@spot, sight)
  for edit kin in @herd {
    // An escort knows where the ones that have forgotten her are grazing.
    if @spot.distance(kin.spot) <= sight or (has_escort and not kin.knows(depth)) {
      kin.mark = kin.spot
    } else if kin.is_migrating or (kin.mark is some(mark) and @spot.distance(mark) <= 1) {
      kin.mark = none
    }
  }
}
