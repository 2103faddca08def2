import ./helpers { full_game, guarded, tree_of }
import ./places { left_bough, limb, right_bough, twig }
import ./tree { Branch }
import ./wood { trunk }

test "a dry season always brings a giraffe, to the side that has leaves" (
  luck: Int,
  season: Season,
) {
  giraffes = draw_visitors(luck, season, tree_of([(limb(4), Branch { leaves: 1 })])).giraffes
  expect giraffes.size == 1 or (giraffes.is_empty() and weather_of(season).is_wet)
  expect giraffes.all(giraffe => giraffe.side == :right)
}

test "no giraffe comes to a bare tree" (luck: Int, season: Season) {
  expect draw_visitors(luck, season, Tree()).giraffes.is_empty()
}

// What 300 games bring in this season, to a tree that has low leaves on every side.
fn draws(season: Season) -> List<Visitors> {
  leafy = Branch { leaves: 1 }
  tree = tree_of([(left_bough, leafy), (limb(1), leafy), (limb(4), leafy)])
  List.filled_by(300, luck => draw_visitors(luck, season, tree))
}

fn herd_sizes(season: Season) -> List<Int> {
  sizes = draws(season).map(it => it.giraffes.size)
  [0, 1, 2, 3].filter(size => sizes.has(size))
}

fn statures(season: Season) -> List<Stature> {
  giraffes = draws(season).flat_map(it => it.giraffes)
  Stature.all.filter(stature => giraffes.any(it => it.stature == stature))
}

fn band_sizes(season: Season) -> List<Int> {
  bands = draws(season).filter_map(it => it.band)
  [1, 2, 3, 4, 5, 6, 7].filter(ants => bands.any(it => it.ants == ants))
}

test herd_sizes {
  7  => [0]
  9  => [0, 1]
  12 => [1]
  14 => [1, 2]
  27 => [0, 1]
  29 => [1]
  32 => [1, 2]
  34 => [2]
}

test statures {
  2  => [:calf, :cow]
  16 => [:calf, :cow]
  18 => [:calf, :cow, :bull]
  22 => [:cow, :bull]
  36 => [:cow, :bull]
  38 => [:bull]
}

test band_sizes {
  4  => []
  5  => [3, 4]
  9  => [4, 5]
  21 => [5, 6]
  33 => [6, 7]
}

test "giraffes come to every side, and bands of every colony come in about half the seasons" {
  visitors = draws(6)
  bands = visitors.filter_map(it => it.band)
  expect Side.all.all(side => visitors.any(it => it.giraffes[0].side == side))
  expect Colony.all.all(colony => bands.any(it => it.colony == colony))
  expect 125 < bands.size < 175
}

fn flight_sizes(season: Season) -> List<Int> {
  sizes = List.filled_by(50, luck => draw_visitors(luck, season, full_game([]).tree).flight.size)
  [0, 1, 2, 3, 4].filter(size => sizes.has(size))
}

test flight_sizes {
  12 => [0]
  13 => [1]
  20 => [1]
  21 => [2]
  28 => [2]
  29 => [3]
  40 => [3]
}

test "a flight is bound for every branch of a tree that has too few" (luck: Int) {
  expect draw_visitors(luck, 29, tree_of([(right_bough, Branch {})])).flight == [trunk, right_bough]
}

test "every grown branch is about as likely as any other to draw the flight" {
  tree = tree_of([(twig(16), Branch {}), (twig(1), Branch { leaves: 6 }), (limb(2), guarded)])
  targets = List.filled_by(3000, luck => draw_visitors(luck, 21, tree)).flat_map(it => it.flight)

  // Ten branches share 6,000 draws, with a standard deviation of 22.
  expect tree.grown_sites().all(site => 530 < targets.count(it => it == site) < 670)
}

test "from season 13, hermits come where no band would have, and the other visitors are the same" (
  luck: Int,
  season: Season,
) {
  tree = full_game([]).tree
  var rng = random.stream(luck, season)
  usual = draw_band(edit rng, season)
  visitors = draw_visitors(luck, season, tree)
  expect visitors.giraffes == draw_giraffes(edit rng, season, tree)
  if season >= 13 and usual is none {
    expect visitors.band?.colony == Colony.hermits
  } else {
    expect visitors.band == usual
  }
}
