import test_tabs
import ./helpers { open_game, skip_season, sugar, text_of, use_on }
import ./rules/helpers as trees { full_game }
import ./rules/places { left_bough, limb }

test "a tree is reminded to flower until it has a bud" {
  var game = Game(1)
  for _ in 0..15 { _ = game.pass_season() }
  expect advice(game)?.starts_with("Only seeds count") == true
  game.spend(:bud, left_bough)
  expect advice(game) is none
}

test "the first advice leaves out the calf's box while it's empty" with test_tabs {
  set_time_limit(120s)
  welcome = "You are a thorn tree with forty seasons to set seed, and a giraffe is coming."
  tab = open_game()
  use_on(tab, "prune", left_bough)
  expect text_of(tab, ".advice") == welcome
  use_on(tab, "branch", left_bough)
  expect (text_of(tab, ".advice"), sugar(tab)) == (welcome, 24)
  use_on(tab, "branch", limb(1))
  expect sugar(tab) == 18
  expect text_of(tab, ".advice")
    == "{welcome} Give the branch in its dashed box a Thorn and some Nectar, and more guards will meet it."
}

test "a tree that has never budded is told of its last chance in season 39" with test_tabs {
  var game = Game(1)
  for _ in 0..37 { _ = game.pass_season() }
  tab = open_game(saved: game)
  expect text_of(tab, ".season dd") == "Season 38 of 40"
  expect text_of(tab, ".advice").starts_with("Only seeds count in the end.")
  skip_season(tab)
  expect text_of(tab, ".advice")
    == "This is your last chance to buy buds. Sugar that's left over counts for nothing."
}

test "season 13's advice, the tenants' descriptions and the help explain aphids, hermits and Shed"
    with test_tabs {
  tab = open_game(saved: full_game([], season: 12))
  expect text_of(tab, ".advice") == ""
  skip_season(tab)
  tab.click("How to play")
  for part in [".advice", ".colonies", ".help ol, .help > p"] {
    words = text_of(tab, part).lower_ascii()
    expect words.contains("aphids") and words.contains("hermits") and words.contains("shed")
  }
}
