// The terms that the claims in game.stet are stated in. They're written from SPEC.md and NOTES.md,
// with their own numbers, so that a slip in the game's code or constants doesn't change them too.
part of game

// ## Terms that several subjects use

spec fn is_within_three(depth: Int, remembered: Int) -> Bool {
  remembered - 3 <= depth <= remembered + 3
}

spec fn touches(a: Spot, b: Spot) -> Bool {
  b.x - 1 <= a.x <= b.x + 1 and b.y - 1 <= a.y <= b.y + 1
}

spec fn same_places(before: [Relative], after: [Relative]) -> Bool {
  after.size == before.size and every i in 0..after.size { after[i].spot == before[i].spot }
}

// ## Her voice

// In tenths of a note.
spec fn growth_from(food: Food?) -> Int {
  match food {
    none => 0
    some(:ferns) => 1
    some(:fruit) => 7
  }
}

// A meal adds less to her growth than to her belly, and an hour adds at most a note. This only
// serves to show that the sums about her voice can't overflow.
spec fn growth_limit(her: Body, hour: Int) -> Int { her.belly + (1 + body.growth_per_note) * hour }

// ## Food

// Returns what she'll eat if she takes this action.
spec fn meal(game: Game, action: Action) -> Food? {
  food = try game.forage.food_at(game.spot)
  has_room = game.body.belly + (if food is :fruit { 48 } else { 36 }) <= 144
  if action is :eat and game.ending is none and game.forage.is_known(game.spot) and has_room {
    food
  } else {
    none
  }
}

// Any food that was here still is, and is still known if it was.
spec fn stays(before: Forage, after: Forage, at: Spot) -> Bool {
  before.food_at(at) is none
    or (after.food_at(at) == before.food_at(at) and (after.is_known(at) or not before.is_known(at)))
}

// ## Calls and answers

spec fn is_call_of(before: Game, after: Game) -> Bool {
  after.call_outcome is some(outcome)
    and outcome.depth == before.voice()
    and outcome.answers == before.answerers()
    and any item in after.news {
      item is :answered(names) and names == outcome.answers.map(kin => kin.name)
    }
}

spec fn answers_heard(game: Game) -> [Relative] {
  if game.call_outcome is some(outcome) { outcome.answers } else { [] }
}

spec fn is_true_lead(item: News, fords: [Ford], food: Forage) -> Bool {
  match item {
    :led_to_fords(spots) => every at in spots {
      any ford in fords { ford.middle == at }
    }
    :led_to_fruit(spots) => every at in spots { food.is_known_fruit(at) }
    else => true
  }
}

spec fn are_fords_revealed(
  ground: Land,
  answers: [Relative],
  before: [Ford],
  after: [Ford],
) -> Bool {
  every ford in before { after.has(ford) }
    and every ford in after {
      before.has(ford) or any kin in answers { ground.is_nearest_ford(ford, kin.spot) }
    }
    and every kin in answers {
      ground.fords.is_empty() or any ford in after { ground.is_nearest_ford(ford, kin.spot) }
    }
}

spec fn is_fruit_revealed(answers: [Relative], before: Forage, after: Forage) -> Bool {
  every kin in answers {
    before.has_no_fruit() or any at: Spot {
      before.is_nearest_fruit(at, kin.spot) and after.is_known_fruit(at)
    }
  }
}

spec fn is_led_to(answers: [Relative], food: Forage, at: Spot) -> Bool {
  any kin in answers { food.is_nearest_fruit(at, kin.spot) }
}

spec fn is_fruit_accounted_for(
  answers: [Relative],
  her: Spot,
  before: Forage,
  after: Forage,
) -> Bool {
  every at: Spot {
    if after.is_known_fruit(at) and not before.is_known(at) {
      is_led_to(answers, before, at) or spot.squared_distance(her, at) < 3 * 3
    }
  }
}

spec fn is_fruit_followed(answers: [Relative], before: Forage, after: Forage) -> Bool {
  forage.is_only_learned(before, after)
    and is_fruit_revealed(answers, before, after)
    and every at: Spot {
      before.is_known(at) or not after.is_known(at) or is_led_to(answers, before, at)
    }
}

spec fn are_answers_followed(before: Game, answers: [Relative], after: Game) -> Bool {
  is_fruit_followed(answers, before.forage, after.forage)
    and are_fords_revealed(before.land, answers, before.known_fords, after.known_fords)
}

proof fn one_more_answer(
  answers: [Relative],
  done: Size,
  first: Forage,
  before: Forage,
  after: Forage,
) {
  require done < answers.size, is_fruit_followed(answers[..done], first, before)
  require forage.is_only_learned(before, after), after.has_shown_fruit(answers[done].spot)
  require every at: Spot {
    before.is_known(at) or not after.is_known(at) or after.is_nearest_fruit(at, answers[done].spot)
  }

  claim is_fruit_followed(answers[..done + 1], first, after)
}

// ## Steps and hearts

pub spec fn is_safe(game: Game, at: Spot) -> Bool {
  game.land.is_dry(at) or any ford in game.known_fords {
    at.y == ford.middle.y and ford.middle.x - 1 <= at.x <= ford.middle.x + 1
  }
}

// Returns the hours that a rest, a call or a safe step takes, or none for any other action.
spec fn calm_hours(game: Game, action: Action) -> Size? {
  match action {
    :rest => 1
    :call => 2
    :walk(way) => game.hours_onto(game.spot.next(way))
    else => none
  }
}

// She has lost no heart, not even one that a new season then gave back while she was hurt.
pub spec fn keeps_her_hearts(before: Game, after: Game) -> Bool {
  Int(after.season()) >= Int(before.season())
    and after.body.hearts == min(before.body.hearts + Int(after.season()) - Int(before.season()), 3)
}

spec fn tells_of_hunger(game: Game) -> Bool {
  game.news.has(:hunger_took_a_heart(game.body.hearts))
}

spec fn bites(told: [News]) -> Int {
  if told.has(:bitten) { 1 } else { 0 }
}

spec fn same_losses(before: [News], after: [News]) -> Bool {
  after.has(:bitten) == before.has(:bitten) and every left: Size {
    after.has(:hunger_took_a_heart(left)) == before.has(:hunger_took_a_heart(left))
  }
}

// ## Meetings

spec fn are_meetings_fair(
  before: [Relative],
  after: [Relative],
  her: Spot,
  depth: Int,
  is_introduced: Bool,
) -> Bool {
  after.size == before.size and every i in 0..after.size {
    if touches(after[i].spot, her)
        and (is_introduced or is_within_three(depth, before[i].remembered)) {
      after[i].remembered == depth
    } else {
      after[i].remembered == before[i].remembered
    }
  }
}

// Returns whether this relative ends a turn beside her, and knew her voice already.
spec fn is_friend_beside(before: Relative, after: Relative, her: Spot, depth: Int) -> Bool {
  touches(after.spot, her) and is_within_three(depth, before.remembered)
}

spec fn is_won_back(before: Relative, after: Relative, depth: Int) -> Bool {
  not is_within_three(depth, before.remembered) and after.remembered == depth
}

spec fn is_any_won_back(before: [Relative], after: [Relative], depth: Int) -> Bool {
  after.size == before.size and any i in 0..after.size { is_won_back(before[i], after[i], depth) }
}

spec fn same_memories(before: [Relative], after: [Relative]) -> Bool {
  after.size == before.size
    and every i in 0..after.size { after[i].remembered == before[i].remembered }
}

// ## Escorts

spec fn is_free_to_ask(kin: Relative, her: Spot, depth: Int) -> Bool {
  touches(kin.spot, her)
    and is_within_three(depth, kin.remembered)
    and kin.is_willing
    and kin.escort_hours_left == 0
}

// Returns whether the news says that this relative will walk with her.
spec fn has_agreed(told: [News], kin: Relative) -> Bool { told.has(:escorting(kin.name)) }

spec fn has_any_agreed(told: [News], herd: [Relative]) -> Bool {
  any kin in herd { has_agreed(told, kin) }
}

// If she asks, and any is free to be asked, then one of those agrees. Otherwise none does.
spec fn is_request_answered(before: Game, is_asking: Bool, told: [News]) -> Bool {
  every name in Name.all {
    if told.has(:escorting(name)) {
      is_asking and any kin in before.herd {
        kin.name == name and is_free_to_ask(kin, before.spot, before.voice())
      }
    }
  }
    and every kin in before.herd {
      if is_asking and is_free_to_ask(kin, before.spot, before.voice()) {
        has_any_agreed(told, before.herd)
      }
    }
}

// The hours that it has left to walk with her, counted from the start of the turn with this news.
// One that agrees has four days, and takes the place of any other.
spec fn hours_promised(kin: Relative, told: [News], herd: [Relative]) -> Int {
  if has_agreed(told, kin) {
    96
  } else if has_any_agreed(told, herd) {
    0
  } else {
    kin.escort_hours_left
  }
}

spec fn are_promises_kept(before: [Relative], after: [Relative], told: [News]) -> Bool {
  after.size == before.size and every i, kin in before {
    after[i].escort_hours_left == hours_promised(kin, told, before)
      and after[i].is_willing == (kin.is_willing and not has_agreed(told, kin))
  }
}

spec fn same_promises(before: [News], after: [News]) -> Bool {
  every name in Name.all { after.has(:escorting(name)) == before.has(:escorting(name)) }
}

// A new season makes each one willing, and nothing else changes that as the hours pass.
spec fn is_willingness_renewed(before: Game, after: Game) -> Bool {
  after.herd.size == before.herd.size and every i, kin in before.herd {
    after.herd[i].is_willing == (kin.is_willing or after.season() != before.season())
  }
}

spec fn same_willingness(before: [Relative], after: [Relative]) -> Bool {
  after.size == before.size
    and every i in 0..after.size { after[i].is_willing == before[i].is_willing }
}

// An escort comes a step nearer to her in each of these hours, until it's beside her.
spec fn follows_her(before: Relative, after: Relative, her: Spot, hours: Int) -> Bool {
  if before.escort_hours_left >= hours {
    steps_apart(after.spot, her) <= max(steps_apart(before.spot, her) - hours, 1)
  }
}

// Each escort has this many fewer hours left to walk, and there's no new one.
spec fn escorts_have_walked(before: [Relative], after: [Relative], hours: Int) -> Bool {
  after.size == before.size and every i in 0..after.size {
    after[i].escort_hours_left == max(before[i].escort_hours_left - hours, 0)
  }
}

// Returns whether a turn ends with her escort beside her, still knowing her voice.
spec fn is_escorted(before: Game, after: Game) -> Bool {
  after.herd.size == before.herd.size and any j, kin in before.herd {
    hours_promised(kin, after.news, before.herd) > after.hour - before.hour
      and is_friend_beside(kin, after.herd[j], after.spot, after.voice())
  }
}

// Returns whether a friend beside her was her escort, with more than these hours left to walk.
spec fn has_introducer(
  before: [Relative],
  after: [Relative],
  her: Spot,
  depth: Int,
  hours: Int,
) -> Bool {
  after.size == before.size and any j in 0..after.size {
    before[j].escort_hours_left > hours and is_friend_beside(before[j], after[j], her, depth)
  }
}

// ## The migration

spec fn is_called_south(before: Game, after: Game, kin: Relative) -> Bool {
  before.hour >= 720 and answers_heard(after).has(kin)
}

spec fn is_met_in_autumn(game: Game, kin: Relative) -> Bool {
  game.hour >= 720
    and touches(kin.spot, game.spot)
    and is_within_three(game.voice(), kin.remembered)
}

// Those that answered have set out if it's autumn, and nobody else has.
spec fn have_answerers_set_out(before: Game, after: Game) -> Bool {
  after.herd.size == before.herd.size and every i, kin in before.herd {
    after.herd[i].is_migrating == (kin.is_migrating or is_called_south(before, after, kin))
  }
}

spec fn same_migrants(before: [Relative], after: [Relative]) -> Bool {
  after.size == before.size
    and every i in 0..after.size { after[i].is_migrating == before[i].is_migrating }
}

spec fn have_all_roamed(before: Game, after: [Relative]) -> Bool {
  after.size == before.herd.size and every i, kin in before.herd {
    relative.has_roamed(kin, after[i].spot, before.land, before.spot, before.voice())
  }
}

// In these hours, it has come as many steps nearer to the pass, or is within three steps of it.
// Only she can hold it up: by having it as her escort, or by being near it with a changed voice.
spec fn heads_for_the_pass(
  before: Relative,
  after: Relative,
  her: Spot,
  depth: Int,
  hours: Int,
) -> Bool {
  if not before.is_escort() and relative.is_undisturbed(before, her, depth, hours) {
    steps_apart(after.spot, land.pass) <= max(steps_apart(before.spot, land.pass) - hours, 3)
  }
}

// Within five cells, when the distance is rounded down.
spec fn is_by_the_pass(at: Spot) -> Bool { spot.squared_distance(at, land.pass) < 6 * 6 }

spec fn is_traveler(kin: Relative, depth: Int) -> Bool {
  is_by_the_pass(kin.spot) and is_within_three(depth, kin.remembered)
}

spec fn travelers(game: Game) -> [Name] {
  game.herd.filter(kin => is_traveler(kin, game.voice())).map(kin => kin.name)
}

spec fn is_ready(game: Game) -> Bool {
  game.hour >= 720
    and is_by_the_pass(game.spot)
    and game.voice() >= 12
    and game.herd.count(kin => is_traveler(kin, game.voice())) >= 5
}

proof fn travelers_stay(before: [Relative], after: [Relative], depth: Int) {
  require after.size == before.size
  require every i in 0..after.size {
    not is_traveler(before[i], depth) or is_traveler(after[i], depth)
  }

  claim after.count(kin => is_traveler(kin, depth)) >= before.count(kin => is_traveler(kin, depth))
}
