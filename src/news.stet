// What can happen in a turn, and how the year can end. words.stet puts these into sentences.
import ./body { Food }
import ./calendar { Season }
import ./migration { Shortfall }
import ./relative { Name }
import ./spot { Direction, Spot }
import ./voice { Depth }

pub type News =
  | ate(Food)
  | nothing_to_eat
  | too_full
  | hungry
  | starving
  | hunger_took_a_heart(hearts_left: Size)
  | deepened(Depth)
  | season_ending(Season)
  | new_season(Season)
  | answered(List<Name>)
  | led_to_fruit(List<Spot>)
  | led_to_fords(List<Spot>)
  | swim_offered(Direction)
  | bitten
  | met(List<Name>)
  | shunned(Name)
  | nobody_to_ask
  | unwilling(Name)
  | escorting(Name)
  | already_escorting(Name)
  | escort_left(Name)
  | introduced(escort: Name, stranger: Name)
  | set_out(List<Name>)
  | cannot_leave(Shortfall)
  | fading(List<Name>)
  | forgot(List<Name>)

pub type Ending = starved | taken | left_behind(Shortfall) | migrated(List<Name>)
