import test_tabs { css, wait }
import ./helpers { open_game, paint_at, point_at_branch, skip_season, sugar, text_of, use_on }
import ./picture/marks { challenger_place }
import ./rules/game { Game }
import ./rules/helpers as trees { farmed, full_game }
import ./rules/newcomers { Band }
import ./rules/places { branch, left_bough, limb, right_bough, twig }
import ./rules/visitors { Visitors }

with test_tabs

test "the outlook follows each purchase" {
  tab = open_game()
  expect tab.texts(css(".outlook li")) == [
    "A giraffe calf on the left eats 1 of 6 leaves before 6 stings drive it off.",
    "Guards take limb 2.",
    "You make 26 sugar, and pay 3 in nectar.",
  ]
  use_on(tab, "thorn", limb(1))
  use_on(tab, "nectar", limb(1))
  use_on(tab, "bud", limb(3))
  expect tab.texts(css(".outlook li")) == [
    "A giraffe calf on the left gets nothing: 8 stings against 6 leaves.",
    "Guards take limb 2.",
    "Nippers destroy 1 blossom.",
    "You make 27 sugar, and pay 4 in nectar.",
  ]
}

test "the branch that's pointed at shows its tenants and their rivals" {
  tab = open_game()
  point_at_branch(tab, right_bough)
  expect text_of(tab, ".inspector h2") == "The right bough"
  expect text_of(tab, ".inspector dd") == "6/6 | 1/3 | 0/3 | none"
  expect text_of(tab, ".rivals b") == "guards 1 | nippers 1 | hermits 6 | borers 2"
  use_on(tab, "nectar", right_bough)
  expect text_of(tab, ".rivals b") == "guards 2 | nippers 3 | hermits 2 | borers 1"
  point_at_branch(tab, left_bough)
  expect text_of(tab, ".tenancy") == "Held by guards: 2 ants, with room for 3."
}

test "one drop invites the nippers, and a second gives the branch to the guards" {
  tab = open_game()
  use_on(tab, "nectar", right_bough)
  wait(500ms)
  expect paint_at(tab, challenger_place(right_bough).plus(-5, 0)) == "#8a3fc4"
  use_on(tab, "nectar", right_bough)
  wait(500ms)
  expect paint_at(tab, challenger_place(right_bough).plus(-5, 0)) == "#cf3a22"
  expect text_of(tab, ".holdings") == "2 branches | 1 branch | 1 branch | 1 branch"
  skip_season(tab)
  expect text_of(tab, ".holdings") == "4 branches | 1 branch | 0 branches | 1 branch"
}

test "the first advice leaves out the calf's box while it's empty" {
  set_time_limit(120s)
  welcome = "You are a thorn tree with forty seasons to set seed, and a giraffe is coming."
  tab = open_game()
  use_on(tab, "prune", left_bough)
  expect text_of(tab, ".advice") == welcome
  use_on(tab, "branch", left_bough)
  expect (text_of(tab, ".advice"), sugar(tab)) == (welcome, 24)
  use_on(tab, "branch", limb(1))
  expect sugar(tab) == 18
  expect text_of(tab, ".advice")
    == "{welcome} Give the branch in its dashed box a Thorn and some Nectar, and more guards will meet it."
}

test "a tree that has never budded is told of its last chance in season 39" {
  var game = Game(1)
  for _ in 0..37 { _ = game.pass_season() }
  tab = open_game(saved: game)
  expect text_of(tab, ".season dd") == "Season 38 of 40"
  expect text_of(tab, ".advice").starts_with("Only seeds count in the end.")
  skip_season(tab)
  expect text_of(tab, ".advice")
    == "This is your last chance to buy buds. Sugar that's left over counts for nothing."
}

test "the outlook turns against the aphids as soon as a branch is dried for the hermits" {
  band = Band { colony: :hermits, ants: 4 }
  tab = open_game(saved: full_game([(twig(5), farmed)], visitors: Visitors { band }))
  expect tab.texts(css(".outlook li")) == [
    "A band of 4 hermits climbs the trunk, but finds no home.",
    "Aphids gain 2 branches.",
    "Aphids cost you 3 sugar.",
    "You make 187 sugar, and pay 31 in nectar.",
  ]
  use_on(tab, "dry_up", branch(3))
  expect tab.texts(css(".outlook li")) == [
    "A band of 4 hermits climbs the trunk and takes branch 3.",
    "Aphids lose twig 5.",
    "You make 190 sugar, and pay 30 in nectar.",
  ]
}

test "a branch's notes say if it has aphids" {
  tab = open_game(saved: full_game([(twig(5), farmed)]))
  tab.click(css(".tool-look"))
  point_at_branch(tab, twig(5))
  expect text_of(tab, ".inspector .aphids") == "It has aphids, so its guards sting only once."
  point_at_branch(tab, twig(6))
  expect text_of(tab, ".inspector .aphids") == ""
}

test "season 13's advice, the tenants' descriptions and the help explain aphids, hermits and Shed" {
  tab = open_game(saved: full_game([], season: 12))
  expect text_of(tab, ".advice") == ""
  skip_season(tab)
  tab.click("How to play")
  for part in [".advice", ".colonies", ".help ol, .help > p"] {
    words = text_of(tab, part).lower_ascii()
    expect words.contains("aphids") and words.contains("hermits") and words.contains("shed")
  }
}
