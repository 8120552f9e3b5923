// The story as the player reads it.
import ./calendar { Season }
import ./news { Ending, News }
import ./relative { Name }
import ./voice

pub type Tone = plain | good | warning | bad
pub data Line { text: Text, tone: Tone = :plain }

fn good(text: Str) -> Line { Line { text, tone: :good } }
fn warning(text: Str) -> Line { Line { text, tone: :warning } }
fn bad(text: Str) -> Line { Line { text, tone: :bad } }

pub fn tell(happened: News) -> Line {
  match happened {
    :ate(:ferns) => Line { text: "You crop the ferns. They're filling, but you hardly grow." }
    :ate(:fruit) => good("You feast on the fruit, and feel your crest stretch.")
    :nothing_to_eat => Line { text: "There's nothing to eat here." }
    :too_full => Line { text: "You're too full for that. It will keep." }
    :hungry => warning("Your belly rumbles. You have a day's food left in it.")
    :starving => bad("You're starving. Each day without food costs a heart.")
    :deepened(depth) => warning("Your voice drops to {voice.note_name(depth)}.")
    :new_season(season) => good(arrival(season))
    :met(name) =>
      good("You touch snouts with your {name.kinship} {name.title}, who learns your voice.")
    :fading(names) => warning("One more note, and {listed(names)} won't know you.")
    :forgot(names) => bad("Your voice is now a stranger's to {listed(names)}.")
  }
}

fn listed(names: [Name]) -> Text {
  titles = names.map(name => name.title)
  match titles {
    [] => "nobody"
    [only] => only
    else => "{titles[..titles.size - 1].join(", ")} and {titles[titles.size - 1]}"
  }
}

pub table arrival(season: Season) -> Str {
  :spring => "You stand in the broken shell of your egg, and the herd has scattered to feed."
  :rains  => "The rains come, and the herd moves to new feeding grounds."
  :summer => "Summer settles on the plain, and the herd moves again."
  :autumn => "The leaves turn."
}

pub table epilogue(ending: Ending) -> Str {
  :starved     => "Too weak to call, you lie down among the horsetails."
  :left_behind => "Snow falls on an empty plain. The herd has gone south without you."
}
