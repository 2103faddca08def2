import ./helpers { tree_of }
import ./tree { Branch }

test "a dry season always brings a giraffe, to the side that has leaves" (
  luck: Int,
  season: Season,
) {
  giraffes = draw_visitors(luck, season, tree_of([(6, Branch { leaves: 1 })])).giraffes
  expect giraffes.size == 1 or (giraffes.is_empty() and weather_of(season).is_wet)
  expect giraffes.all(giraffe => giraffe.side == :right)
}

test "no giraffe comes to a bare tree" (luck: Int, season: Season) {
  expect draw_visitors(luck, season, Tree()).giraffes.is_empty()
}

// What 300 games bring in this season, to a tree that has low leaves on every side.
fn draws(season: Season) -> List<Visitors> {
  leafy = Branch { leaves: 1 }
  tree = tree_of([(1, leafy), (3, leafy), (6, leafy)])
  List.filled_by(300, luck => draw_visitors(luck, season, tree))
}

fn herd_sizes(season: Season) -> List<Int> {
  sizes = draws(season).map(it => it.giraffes.size)
  [0, 1, 2, 3].filter(size => sizes.has(size))
}

fn statures(season: Season) -> List<Stature> {
  giraffes = draws(season).flat_map(it => it.giraffes)
  Stature.all.filter(stature => giraffes.any(it => it.stature == stature))
}

fn band_sizes(season: Season) -> List<Int> {
  bands = draws(season).filter_map(it => it.band)
  [1, 2, 3, 4, 5, 6, 7].filter(ants => bands.any(it => it.ants == ants))
}

test herd_sizes {
  7  => [0]
  9  => [0, 1]
  12 => [1]
  14 => [1, 2]
  27 => [0, 1]
  29 => [1]
  32 => [1, 2]
  34 => [2]
}

test statures {
  2  => [:calf, :cow]
  16 => [:calf, :cow]
  18 => [:calf, :cow, :bull]
  22 => [:cow, :bull]
  36 => [:cow, :bull]
  38 => [:bull]
}

test band_sizes {
  4  => []
  5  => [3, 4]
  9  => [4, 5]
  21 => [5, 6]
  33 => [6, 7]
}

test "giraffes come to every side, and bands of every colony come in about half the seasons" {
  visitors = draws(6)
  bands = visitors.filter_map(it => it.band)
  expect Side.all.all(side => visitors.any(it => it.giraffes[0].side == side))
  expect Colony.all.all(colony => bands.any(it => it.colony == colony))
  expect 125 < bands.size < 175
}
