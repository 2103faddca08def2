import test_tabs
import ./helpers { open_game, text_of }
import ./rules/gardeners { play, shrewd }
import ./rules/helpers as trees { full_game }

with test_tabs

test "the top bar writes a thousand seeds with a comma" {
  tab = open_game(saved: play(9, shrewd))
  expect text_of(tab, ".seeds dd") == "1,086"
}

test "the top bar writes a thousand sugar with a comma" {
  var game = full_game([], season: 1)
  for _ in 0..12 { _ = game.pass_season() }
  expect 1000 <= game.purse.sugar() < 2000
  tab = open_game(saved: game)
  expect text_of(tab, ".sugar dd") == "1,{(game.purse.sugar() - 1000).zero_pad(3)}"
}
