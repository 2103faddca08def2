import ./helpers { tree_of }
import ./tree { Branch }

test "a dry season always brings a giraffe, to the side that has leaves" (
  luck: Int,
  season: Season,
) {
  giraffes = draw_visitors(luck, season, tree_of([(6, Branch { leaves: 1 })])).giraffes
  expect giraffes.size == 1 or (giraffes.is_empty() and weather_of(season).is_wet)
  expect giraffes.all(giraffe => giraffe.side == :right)
}

test "no giraffe comes to a bare tree" (luck: Int, season: Season) {
  expect draw_visitors(luck, season, Tree()).giraffes.is_empty()
}
