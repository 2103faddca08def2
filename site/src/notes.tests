import test_tabs { css, wait }
import ./helpers { hover_branch, open_game, outlook_of, paint_at, skip_season, text_of, use_on }
import ./picture/marks { challenger_place }
import ./rules/band { Band }
import ./rules/helpers as trees { farmed, full_game }
import ./rules/places { branch, left_bough, limb, right_bough, twig }
import ./rules/visitors { Visitors }

with test_tabs

test "the outlook follows each purchase" {
  tab = open_game()
  expect outlook_of(tab) == [
    "A giraffe calf on the left eats 1 of 6 leaves before 6 stings drive it off.",
    "Guards take limb 2.",
    "You make 26 sugar, and pay 3 in nectar.",
  ]
  use_on(tab, "thorn", limb(1))
  use_on(tab, "nectar", limb(1))
  use_on(tab, "bud", limb(3))
  expect outlook_of(tab) == [
    "A giraffe calf on the left gets nothing: 8 stings against 6 leaves.",
    "Guards take limb 2.",
    "Nippers destroy 1 blossom.",
    "You make 27 sugar, and pay 4 in nectar.",
  ]
}

test "the chosen branch shows its tenants and their rivals" {
  tab = open_game()
  hover_branch(tab, right_bough)
  expect text_of(tab, ".inspector h2") == "The right bough"
  expect text_of(tab, ".inspector dd") == "6/6 | 1/3 | 0/3 | none"
  expect text_of(tab, ".rivals b") == "guards 1 | nippers 1 | hermits 6 | borers 2"
  use_on(tab, "nectar", right_bough)
  expect text_of(tab, ".rivals b") == "guards 2 | nippers 3 | hermits 2 | borers 1"
  hover_branch(tab, left_bough)
  expect text_of(tab, ".tenancy") == "Held by guards: 2 ants, with room for 3."
}

test "one drop invites the nippers, and a second gives the branch to the guards" {
  tab = open_game()
  use_on(tab, "nectar", right_bough)
  wait(500ms)
  expect paint_at(tab, challenger_place(right_bough).plus(-5, 0)) == "#8a3fc4"
  use_on(tab, "nectar", right_bough)
  wait(500ms)
  expect paint_at(tab, challenger_place(right_bough).plus(-5, 0)) == "#cf3a22"
  expect text_of(tab, ".holdings") == "2 branches | 1 branch | 1 branch | 1 branch"
  skip_season(tab)
  expect text_of(tab, ".holdings") == "4 branches | 1 branch | 0 branches | 1 branch"
}

test "the outlook turns against the aphids as soon as a branch is dried for the hermits" {
  band = Band { colony: :hermits, ants: 4 }
  tab = open_game(saved: full_game([(twig(5), farmed)], visitors: Visitors { band }))
  expect outlook_of(tab) == [
    "A band of 4 hermits climbs the trunk, but finds no home.",
    "Aphids gain 2 branches.",
    "Aphids cost you 3 sugar.",
    "You make 187 sugar, and pay 31 in nectar.",
  ]
  use_on(tab, "dry_up", branch(3))
  expect outlook_of(tab) == [
    "A band of 4 hermits climbs the trunk and takes branch 3.",
    "Aphids lose twig 5.",
    "You make 190 sugar, and pay 30 in nectar.",
  ]
}

test "a branch's notes say if it has aphids" {
  tab = open_game(saved: full_game([(twig(5), farmed)]))
  tab.click(css(".tool-look"))
  hover_branch(tab, twig(5))
  expect text_of(tab, ".inspector .aphids") == "It has aphids, so its guards sting only once."
  hover_branch(tab, twig(6))
  expect text_of(tab, ".inspector .aphids") == ""
}
