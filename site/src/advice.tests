import ./rules/places { left_bough }

test "a tree is reminded to flower until it has a bud" {
  var game = Game(1)
  for _ in 0..15 { _ = game.pass_season() }
  expect advice(game)?.starts_with("Only seeds count") == true
  game.spend(:bud, left_bough)
  expect advice(game) is none
}
