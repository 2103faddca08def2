// Who is on the way. This is the game's only chance, and it's drawn before the player spends.
import random
import ./ants { AntCount, Colony }
import ./band { Band }
import ./calendar { Season, weather_of, year_of }
import ./giraffe { Giraffe, Side, Stature }
import ./tree { Tree }
import ./wood { Site, all_sites }

pub const first_aphid_season = 13

// `flight` has the branches that a flight of aphids is bound for.
pub data Visitors { giraffes: List<Giraffe> = [], band: Band? = none, flight: List<Site> = [] }

// No band comes in the first year. One giraffe at most comes in the rains, and two in a dry season,
// each to a side of its own where it has something to eat.
pub spec fn Visitors.are_fair(self, season: Season, tree: Tree) -> Bool {
  (season > 4 or @band is none)
    and @giraffes.size <= (if weather_of(season).is_wet { 1 } else { 2 })
    and @giraffes.all(giraffe => giraffe.leaves_in_reach(tree) > 0)
    and every side: Side { @giraffes.count(giraffe => giraffe.side == side) <= 1 }
}

// It's bound for no more than three branches, all of them grown, and for none twice.
pub fn Visitors.has_lawful_flight(self, tree: Tree) -> Bool {
  @flight.size <= 3 and @flight.all(site => tree.has(site) and @flight.count(it => it == site) == 1)
}

// The sides that have a leaf which even a calf could reach.
spec fn tempting_sides(tree: Tree) -> Int {
  Side.all.count(side => Giraffe { stature: :calf, side }.leaves_in_reach(tree) > 0)
}

// A dry season always brings a giraffe, and two from the ninth year. The rains always bring one
// from the eighth.
spec fn fewest_giraffes(season: Season) -> Int {
  if season % 2 == 0 {
    if season > 32 { 2 } else { 1 }
  } else {
    if season > 28 { 1 } else { 0 }
  }
}

pub fn draw_visitors(luck: Int, season: Season, tree: Tree) -> Visitors {
  claim result.are_fair(season, tree)
  claim if result.band is some(band) { 3 <= band.ants - (season + 3) / 12 <= 4 }
  claim result.giraffes.size >= min(tempting_sides(tree), fewest_giraffes(season))

  // From season 13 there's always a band, and a flight that grows every eight seasons.
  spec targets = if season < 13 { 0 } else { min(3, 1 + (season - 13) / 8) }
  claim season < 13 or result.band is not none
  claim result.flight.size == min(targets, tree.grown_sites().size)
  claim result.has_lawful_flight(tree)

  // What came with the aphids is drawn last, so a saved game's luck still brings the same giraffes.
  var rng = random.stream(luck, season)
  var band = draw_band(edit rng, season)
  giraffes = draw_giraffes(edit rng, season, tree)
  if band is none and season >= first_aphid_season {
    band = Band { colony: :hermits, ants: draw_band_size(edit rng, season) }
  }

  Visitors { giraffes, band, flight: draw_flight(edit rng, season, tree) }
}

table flight_size(season: Season) -> Size {
  visitors.first_aphid_season..=20 => 1
  21..=28                          => 2
  29..=40                          => 3
  else                             => 0
}

fn draw_flight(edit rng: random.Rng, season: Season, tree: Tree) -> List<Site> {
  claim result.size == min(flight_size(season), tree.grown_sites().size)
  claim every site in result { tree.has(site) }
  claim every site: Site { result.count(it => it == site) <= 1 }

  var sites = tree.grown_sites()
  prove every site: Site { all_sites().count(it => it == site) <= 1 }
  rng.shuffle(edit sites)
  prove every site: Site { sites.count(it => it == site) <= 1 }
  sites.truncate(flight_size(season))
  sites.sorted()
}

// Bands come from the second year on, and grow as the years go by.
fn draw_band(edit rng: random.Rng, season: Season) -> Band? {
  if year_of(season) == 1 or rng.below(2) == 0 { return none }
  wanderers = [Colony.guards, :guards, :nippers, :nippers, :nippers, :hermits, :borers, :borers]
  Band { colony: wanderers[rng.below(wanderers.size)], ants: draw_band_size(edit rng, season) }
}

fn draw_band_size(edit rng: random.Rng, season: Season) -> AntCount {
  3 + year_of(season) / 3 + rng.below(2)
}

// Giraffes go only where there's something to eat, and never two to one side.
fn draw_giraffes(edit rng: random.Rng, season: Season, tree: Tree) -> List<Giraffe> {
  claim every side: Side { result.count(giraffe => giraffe.side == side) <= 1 }
  claim result.size >= min(tempting_sides(tree), fewest_giraffes(season))

  var herd = Side.all.map(side => Giraffe { stature: draw_stature(edit rng, season), side })
  prove every side: Side { herd.count(giraffe => giraffe.side == side) <= 1 }
  prove every giraffe in herd {
    giraffe.leaves_in_reach(tree) >= Giraffe { ..giraffe, stature: :calf }.leaves_in_reach(tree)
  }

  herd.retain(giraffe => giraffe.leaves_in_reach(tree) > 0)
  prove herd.size >= tempting_sides(tree)
  rng.shuffle(edit herd)
  herd.truncate(herd_size(weather_of(season).is_wet, year_of(season) + rng.below(6)))
  herd
}

// A roll is the year plus 0 to 5, so herds grow over the years. They're largest in the dry seasons.
table herd_size(is_wet: Bool, roll: Int) -> Int {
  true  | 1..=7 => 0
  true  | _     => 1
  false | 1..=8 => 1
  false | _     => 2
}

fn draw_stature(edit rng: random.Rng, season: Season) -> Stature {
  match year_of(season) + rng.below(6) {
    1..=5 => :calf
    6..=9 => :cow
    else => :bull
  }
}
