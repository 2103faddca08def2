// The Prune tool, as a player meets it.
import test_tabs { css, wait }
import ./helpers {
  hover_branch, is_green_at, ledger_line, missing_sites, open_game, outlook_of, paint_at,
  press_branch, skip_season, slide, stored_game, sugar, text_of, touch, use_on,
}
import ./picture/geometry { along, tip_of }
import ./picture/marks { challenger_place }
import ./picture/shapes { Lettering, NoLettering, next_words }
import ./rules/band { Band }
import ./rules/game { Game }
import ./rules/giraffe { Giraffe }
import ./rules/helpers as trees { aphid_sites, farmed, full_game }
import ./rules/places { branch, limb, twig }
import ./rules/tree { Branch, Tenants }
import ./rules/visitors { Visitors }
import ./rules/wood { Site, all_sites, trunk }

with test_tabs

test "the nippers' limb is cut off for nothing, stays off, and owes no rent" {
  set_time_limit(120s)
  tab = open_game()
  tab.press("9")
  expect text_of(tab, ".tool-prune b, .tool-prune small") == "Prune | free"
  expect text_of(tab, ".hint")
    == "Cut off a branch, with all that's on it and all that grows from it. Nothing is refunded."
  wait(1s)
  (wood, leaf) = (along(limb(3), 0.2), tip_of(limb(3)).plus(-38, -4))
  expect paint_at(tab, wood) == "#a07c54" and is_green_at(tab, leaf)

  press_branch(tab, limb(3))
  wait(250ms)
  expect paint_at(tab, wood) != "#a07c54" and not is_green_at(tab, leaf)
  expect sugar(tab) == 30
  expect text_of(tab, ".holdings") == "2 branches | 0 branches | 1 branch | 1 branch"
  tab.reload()
  expect not stored_game(tab).tree.has(limb(3))
  skip_season(tab)
  expect (sugar(tab), ledger_line(tab)) == (50, "1 22 2 1 0")
}

test "a pruned limb grows again at once, bare and vacant, and its shoots are free of nippers" {
  set_time_limit(120s)
  tab = open_game()
  press_branch(tab, branch(5))
  expect text_of(tab, ".hint") == "Nippers bite off every shoot here. Evict them first."
  use_on(tab, "prune", limb(3))
  use_on(tab, "branch", limb(3))
  expect (stored_game(tab).tree.sites[limb(3)], sugar(tab)) == (Branch {}, 24)
  press_branch(tab, branch(5))
  expect sugar(tab) == 18
  skip_season(tab)
  tree = stored_game(tab).tree
  expect tree.sites[limb(3)]?.tenants == Tenants { colony: :hermits, ants: 1 }
  expect (tree.sites[branch(5)], sugar(tab)) == (Branch {}, 38)
}

test "a twig's aphids and flower go with it, and Undo brings them back" {
  set_time_limit(120s)
  game = full_game([(twig(5), Branch { ..farmed, blossom: :flower })])
  tab = open_game(saved: game)
  first_outlook: List<Text> = [
    "Aphids gain 2 branches.",
    "Aphids cost you 3 sugar.",
    "You set 6 seeds.",
    "You make 187 sugar, and pay 31 in nectar.",
  ]
  expect outlook_of(tab) == first_outlook
  use_on(tab, "prune", twig(5))
  expect outlook_of(tab) == ["You make 184 sugar, and pay 30 in nectar."]
  tab.click("Undo")
  expect (stored_game(tab), outlook_of(tab)) == (game, first_outlook)

  press_branch(tab, twig(5))
  skip_season(tab)
  expect aphid_sites(stored_game(tab).tree) == []
  expect (sugar(tab), ledger_line(tab)) == (174, "13 184 30 0 0")
}

test "pruned twigs neither feed a giraffe nor sting it" {
  bull = Giraffe { stature: :bull, side: :left }
  tab = open_game(saved: full_game([], visitors: Visitors { giraffes: [bull] }))
  expect outlook_of(tab)[0].starts_with("A giraffe bull on the left eats 1 of 60 leaves")
  for number in [1, 2] { use_on(tab, "prune", twig(number)) }
  expect outlook_of(tab) == [
    "A giraffe bull on the left eats 1 of 48 leaves before 48 stings drive it off.",
    "You make 177 sugar, and pay 29 in nectar.",
  ]
}

// The branches that are marked for a takeover, and the shoots that show a +.
fn marked(sign: Str) -> List<Site> {
  painted = next_words().filter(it => it.words == sign)
  all_sites().filter(site => {
    place = if sign == "!" { challenger_place(site) } else { tip_of(site) }
    painted.any(it => it.at.distance_to(place) < 2.0)
  })
}

test "a band whose twig is pruned takes the next, and the tree is no longer full"
    with Lettering = NoLettering {} {
  set_time_limit(120s)
  band = Band { colony: :nippers, ants: 5 }
  tab = open_game(saved: full_game([], visitors: Visitors { band }))
  expect outlook_of(tab)[0] == "A band of 5 nippers climbs the trunk and takes twig 16."
  expect (marked("!"), marked("+")) == ([twig(16)], [])
  use_on(tab, "prune", twig(16))
  expect outlook_of(tab)[0] == "A band of 5 nippers climbs the trunk and takes twig 15."
  tab.click(css(".tool-branch"))
  expect text_of(tab, ".hint").starts_with("Press a +")
  expect (marked("!"), marked("+")) == ([twig(15)], [twig(16)])
  skip_season(tab)
  expect stored_game(tab).tree.sites[twig(15)]?.tenants == Tenants { colony: :nippers, ants: 3 }
  expect ledger_line(tab) == "13 184 30 0 0"
}

test "a limb takes its branches and their share of the flight with it, and Undo brings all back" {
  set_time_limit(120s)
  game = full_game([], visitors: Visitors { flight: [twig(2), twig(16)] }, season: 21)
  tab = open_game(saved: game)
  use_on(tab, "prune", limb(1))
  expect missing_sites(tab) == [limb(1), branch(1), branch(2), twig(1), twig(2), twig(3), twig(4)]
  tab.click("Undo")
  expect stored_game(tab) == game

  press_branch(tab, limb(1))
  tab.reload()
  expect text_of(tab, ".holdings") == "24 branches | 0 branches | 0 branches | 0 branches"
  expect outlook_of(tab)[0] == "A flight of aphids is bound for twig 16."
}

test "the trunk can't be pruned" {
  tab = open_game(saved: Game(1))
  use_on(tab, "prune", trunk)
  expect text_of(tab, ".hint") == "The trunk can't be pruned."
  expect stored_game(tab) == Game(1) and tab.is_disabled("Undo")
}

test "a drag, a double click and two Enters each prune one twig, and three Undos restore them" {
  set_time_limit(120s)
  game = full_game([])
  tab = open_game(saved: game)
  tab.press("9")
  hover_branch(tab, twig(8))
  tab.pointer_down()
  for number in [9, 10] { hover_branch(tab, twig(number)) }
  tab.pointer_up()
  expect missing_sites(tab) == [twig(8)]

  hover_branch(tab, twig(12))
  tab.double_click(css("canvas"))
  expect missing_sites(tab) == [twig(8), twig(12)]

  hover_branch(tab, twig(2))
  for key in ["right", "enter"] { tab.press(key) }
  pruned = stored_game(tab)
  tab.press("enter")
  expect (text_of(tab, ".hint"), stored_game(tab)) == ("Grow this branch first.", pruned)
  expect (missing_sites(tab), sugar(tab)) == ([3, 8, 12].map(twig), 20)
  for _ in 0..3 { tab.click("Undo") }
  expect stored_game(tab) == game and tab.is_disabled("Undo")
}

test "taking up Prune in the middle of a sweep prunes nothing" {
  game = full_game([])
  tab = open_game(saved: game)
  tab.press("7")
  hover_branch(tab, twig(8))
  tab.pointer_down()
  tab.press("9")
  hover_branch(tab, twig(10))
  expect (text_of(tab, ".inspector h2"), stored_game(tab)) == ("Twig 10", game)
}

test "a finger's drag prunes one twig, and a second finger takes that back" {
  game = full_game([], visitors: Visitors { flight: [twig(3)] })
  tab = open_game(saved: game, is_phone: true)
  tab.press("9")
  touch(tab, tip_of(twig(3)))
  slide(tab, tip_of(twig(5)))
  expect missing_sites(tab) == [twig(3)]
  touch(tab, tip_of(twig(14)), finger: 2)
  for finger in [1, 2] { tab.finger_up(finger: finger) }
  expect stored_game(tab) == game and tab.is_disabled("Undo")
}
