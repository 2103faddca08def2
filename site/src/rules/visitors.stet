// Who is on the way. This is the game's only chance, and it's drawn before the player spends.
import random
import ./ants { Colony }
import ./calendar { Season, weather_of, year_of }
import ./giraffe { Giraffe, Side, Stature }
import ./newcomers { Band }
import ./tree { Tree }

pub data Visitors { giraffes: List<Giraffe> = [], band: Band? = none }

pub fn draw_visitors(luck: Int, season: Season, tree: Tree) -> Visitors {
  var rng = random.stream(luck, season)
  band = draw_band(edit rng, season)
  Visitors { giraffes: draw_giraffes(edit rng, season, tree), band }
}

// Bands come from the second year on, and grow as the years go by.
fn draw_band(edit rng: random.Rng, season: Season) -> Band? {
  if year_of(season) == 1 or rng.below(2) == 0 { return none }
  wanderers = [Colony.guards, :guards, :nippers, :nippers, :nippers, :hermits, :borers, :borers]
  Band {
    colony: wanderers[rng.below(wanderers.size)],
    ants: 3 + year_of(season) / 3 + rng.below(2),
  }
}

// Giraffes go only where there's something to eat, and never two to one side.
fn draw_giraffes(edit rng: random.Rng, season: Season, tree: Tree) -> List<Giraffe> {
  var herd = Side.all.map(side => Giraffe { stature: draw_stature(edit rng, season), side })
  herd.retain(giraffe => giraffe.leaves_in_reach(tree) > 0)
  rng.shuffle(edit herd)
  herd.truncate(herd_size(weather_of(season).is_wet, year_of(season) + rng.below(6)))
  herd
}

// A roll is the year plus 0 to 5, so herds grow over the years. They're largest in the dry seasons.
table herd_size(is_wet: Bool, roll: Int) -> Int {
  true  | 1..=7 => 0
  true  | _     => 1
  false | 1..=8 => 1
  false | _     => 2
}

fn draw_stature(edit rng: random.Rng, season: Season) -> Stature {
  match year_of(season) + rng.below(6) {
    1..=5 => :calf
    6..=9 => :cow
    else => :bull
  }
}
