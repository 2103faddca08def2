import random
import test_tabs { css, wait }
import ./helpers {
  hover_at, hover_branch, open_game, paint_at, press_at, press_branch, skip_season, store_game,
  stored_game, sugar, text_of, touch, use_on,
}
import ./picture/geometry { along, tip_of }
import ./picture/marks { challenger_place, missing_leaves_place }
import ./rules/game { Game }
import ./rules/gardeners { fair, play }
import ./rules/places { branch, left_bough, limb, right_bough, twig }
import ./rules/wood { all_sites, site_count, trunk }

with test_tabs

test "pressing a shoot grows a branch, and pressing it again costs nothing" {
  tab = open_game()
  press_branch(tab, limb(4))
  wait(1s)
  expect sugar(tab) == 24
  expect paint_at(tab, along(limb(4), 0.5)) == "#a07c54"
  press_branch(tab, limb(4))
  expect sugar(tab) == 24
  expect text_of(tab, ".hint") == "That branch has already grown. Press a + to grow a new one."
}

test "sugar can't be spent until a season has made it" {
  tab = open_game()
  use_on(tab, "leaves", trunk)
  press_branch(tab, limb(2))
  expect sugar(tab) == 0
  use_on(tab, "thorn", limb(2))
  expect text_of(tab, ".hint") == "You haven't made enough sugar for that yet."
  skip_season(tab)

  // The calf leaves 33 leaves, the bark makes 4, the borers drink 1 and the rent is 3.
  expect sugar(tab) == 33
  press_branch(tab, limb(2))
  expect sugar(tab) == 30
}

test "a sweep buys once for each branch, and ends when the button is let go" {
  tab = open_game()
  tab.click(css(".tool-thorn"))
  hover_branch(tab, limb(1))
  tab.pointer_down()
  for site in [left_bough, limb(1), left_bough] { hover_branch(tab, site) }
  tab.pointer_up()
  hover_branch(tab, limb(2))
  expect sugar(tab) == 24
}

test "a touch that the browser cancels ends the sweep" {
  tab = open_game()
  tab.click(css(".tool-thorn"))
  touch(tab, tip_of(limb(1)))
  tab.cancel_touch()
  hover_branch(tab, limb(2))
  expect sugar(tab) == 27
}

test "the open sky, a nipped shoot and the Look tool all cost nothing" {
  tab = open_game()
  press_branch(tab, twig(16))
  press_branch(tab, branch(5))
  expect text_of(tab, ".hint") == "Nippers bite off every shoot here. Evict them first."
  use_on(tab, "look", limb(2))
  expect sugar(tab) == 30
}

test "a press that slips onto the next branch buys only once" {
  tab = open_game()
  tab.click(css(".tool-thorn"))
  hover_at(tab, along(limb(2), 0.09))
  expect text_of(tab, ".inspector h2") == "The left bough"
  tab.pointer_down()
  hover_at(tab, along(limb(2), 0.215))
  tab.pointer_up()
  expect (text_of(tab, ".inspector h2"), sugar(tab)) == ("Limb 2", 27)
}

test "a sweep ends when the button is let go outside the canvas" {
  tab = open_game()
  tab.click(css(".tool-thorn"))
  hover_branch(tab, limb(1))
  tab.pointer_down()
  tab.point_at(css(".masthead h1"), 5, 5)
  tab.pointer_up()
  hover_branch(tab, limb(2))
  expect (text_of(tab, ".inspector h2"), sugar(tab)) == ("Limb 2", 27)
}

test "a right click buys nothing" {
  tab = open_game()
  hover_branch(tab, limb(4))
  tab.right_click(css("canvas"))
  expect sugar(tab) == 30
  press_branch(tab, limb(4))
  expect sugar(tab) == 24
}

test "a mouse that moves while a finger is down buys nothing" {
  tab = open_game()
  tab.click(css(".tool-thorn"))
  touch(tab, tip_of(limb(1)))
  hover_branch(tab, limb(2))
  expect (text_of(tab, ".inspector h2"), sugar(tab)) == ("Limb 2", 27)
}

test "pressing a branch's +1 buys that one leaf" {
  tab = open_game()
  press_branch(tab, branch(2))
  skip_season(tab)
  tab.click(css(".tool-leaves"))
  hover_at(tab, missing_leaves_place(limb(1)))
  tab.pointer_down()
  expect (text_of(tab, ".inspector h2"), sugar(tab)) == ("Limb 1", 44)
}

test "pressing a bough's leaf or bud buys for that bough, and not for the limb beside it" {
  tab = open_game()
  tab.click(css(".tool-bud"))
  press_at(tab, tip_of(right_bough).plus(-30, -24))
  expect [right_bough, limb(3)].map(site => stored_game(tab).tree.sites[site]?.blossom)
    == [some(:bud), none]
  expect sugar(tab) == 20
  press_branch(tab, left_bough)
  tab.click(css(".tool-thorn"))
  press_at(tab, tip_of(left_bough).plus(-30, -17))
  expect [left_bough, limb(1)].map(site => stored_game(tab).tree.sites[site]?.thorns) == [2, 1]
  expect sugar(tab) == 7
}

test "hovering over a leaf shows its bough, and a press there is refused for that bough" {
  tab = open_game()
  tab.click(css(".tool-leaves"))
  leaf = tip_of(left_bough).plus(28, -25)
  hover_at(tab, leaf)
  expect text_of(tab, ".inspector h2") == "The left bough"
  press_at(tab, leaf)
  expect (text_of(tab, ".hint"), sugar(tab)) == ("That branch already has all six leaves.", 30)
  press_at(tab, along(limb(2), 0.5))
  expect (stored_game(tab).tree.leaves_at(limb(2)), sugar(tab)) == (6, 18)
}

test "the Branch tool goes by the nearest wood, even among another branch's leaves" {
  tab = open_game()
  press_at(tab, tip_of(right_bough).plus(45, -8))
  expect (text_of(tab, ".inspector h2"), sugar(tab)) == ("Limb 4", 24)
}

test "a drag that begins on a leaf stays there as it slips, and then goes by the nearest wood" {
  tab = open_game()
  tab.click(css(".tool-thorn"))
  hover_at(tab, tip_of(right_bough).plus(-30, -24))
  tab.pointer_down()
  hover_at(tab, tip_of(right_bough).plus(-33, -26))
  expect (text_of(tab, ".inspector h2"), sugar(tab)) == ("The right bough", 27)

  // This is still on the bough's leaves, but nearer to limb 3.
  hover_at(tab, tip_of(right_bough).plus(18, -32))
  expect (text_of(tab, ".inspector h2"), sugar(tab)) == ("Limb 3", 24)
}

test "a challenger's emblem means its branch, even over the wood of the next" {
  tab = open_game()
  use_on(tab, "branch", branch(4))
  tab.click(css(".tool-thorn"))
  press_at(tab, challenger_place(limb(2)).plus(-7, -6))
  expect (text_of(tab, ".inspector h2"), sugar(tab)) == ("Limb 2", 21)
}

// Every branch has grown and has one thorn, and there's sugar to spare.
fn full_grown() -> Game { play(1, fair, seasons: 39) }

test "a quick sweep over four twigs buys for all four" {
  game = full_grown()
  tab = open_game(saved: game)
  tab.click(css(".tool-thorn"))
  hover_branch(tab, twig(7))
  tab.pointer_down()
  hover_branch(tab, twig(10))
  expect sugar(tab) == game.purse.sugar() - 12
}

// How near a straight sweep between two tips comes to the outer half of a branch, in centimeters.
fn clearance(from: Site, to: Site, site: Site) -> F64 {
  path = List.filled_by(201, n => tip_of(from).toward(tip_of(to), F64(n) / 200.0))
  wood = List.filled_by(11, n => along(site, 0.5 + F64(n) / 20.0))
  path.flat_map(point => wood.map(it => it.distance_to(point))).min()
    else panic("Neither is empty.")
}

test "any sweep buys once for each branch that it crosses, and for none that's far from it" {
  set_time_limit(300s)
  game = full_grown()
  tab = open_game()
  tab.click(css(".tool-thorn"))
  var rng = random.new(1)
  for _ in 0..12 {
    store_game(tab, game)
    (from, to) = (Site(rng.below(site_count)), Site(rng.below(site_count)))
    hover_branch(tab, from)
    tab.pointer_down()
    hover_branch(tab, to)
    tab.pointer_up()
    after = stored_game(tab)
    bought = all_sites().filter(site => after.tree.sites[site] != game.tree.sites[site])
    missed = all_sites().filter(site => clearance(from, to, site) < 6.0 and not bought.has(site))
    expect missed == []
    expect bought.filter(site => clearance(from, to, site) > 70.0) == []
    expect after.purse.spent == game.purse.spent + 3 * bought.size
  }
}
