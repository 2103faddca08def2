import json
import random
import test_tabs { BrowserTab, css, wait }
import ./helpers {
  hover_at, on_canvas, open_game, paint_at, point_at_branch, press_at, press_branch, skip_season,
  stored_game, sugar, text_of, use_on,
}
import ./picture/geometry { along, tip_of }
import ./picture/marks { challenger_place, missing_leaves_place }
import ./rules/game { Game }
import ./rules/gardeners { Habits, play }
import ./rules/helpers as trees { aphid_sites, farmed, full_game }
import ./rules/places { branch, left_bough, limb, right_bough, twig }
import ./rules/wood { all_sites, site_count, trunk }

with test_tabs

test "pressing a shoot grows a branch, and pressing it again costs nothing" {
  tab = open_game()
  press_branch(tab, limb(4))
  wait(1s)
  expect sugar(tab) == 24
  expect paint_at(tab, along(limb(4), 0.5)) == "#a07c54"
  press_branch(tab, limb(4))
  expect sugar(tab) == 24
  expect text_of(tab, ".hint") == "That branch has already grown. Press a + to grow a new one."
}

test "sugar can't be spent until a season has made it" {
  tab = open_game()
  use_on(tab, "leaves", trunk)
  press_branch(tab, limb(2))
  expect sugar(tab) == 0
  use_on(tab, "thorn", limb(2))
  expect text_of(tab, ".hint") == "You haven't made enough sugar for that yet."
  skip_season(tab)

  // The calf leaves 33 leaves, the bark makes 4, the beetles drink 1 and the rent is 3.
  expect sugar(tab) == 33
  press_branch(tab, limb(2))
  expect sugar(tab) == 30
}

test "a sweep buys once for each branch, and ends when the button is let go" {
  tab = open_game()
  tab.click(css(".tool-thorn"))
  point_at_branch(tab, limb(1))
  tab.pointer_down()
  for site in [left_bough, limb(1), left_bough] { point_at_branch(tab, site) }
  tab.pointer_up()
  point_at_branch(tab, limb(2))
  expect sugar(tab) == 24
}

test "a touch that the browser cancels ends the sweep" {
  tab = open_game()
  tab.click(css(".tool-thorn"))
  at = on_canvas(tab, tip_of(limb(1)))
  tab.finger_down(css("canvas"), at.x, at.y)
  tab.cancel_touch()
  point_at_branch(tab, limb(2))
  expect sugar(tab) == 27
}

test "the open sky, a nipped shoot and the Look tool all cost nothing" {
  tab = open_game()
  press_branch(tab, twig(16))
  press_branch(tab, branch(5))
  expect text_of(tab, ".hint") == "Nippers bite off every shoot here. Evict them first."
  use_on(tab, "look", limb(2))
  expect sugar(tab) == 30
}

test "a press that slips onto the next branch buys only once" {
  tab = open_game()
  tab.click(css(".tool-thorn"))
  (start, end) = (on_canvas(tab, along(limb(2), 0.09)), on_canvas(tab, along(limb(2), 0.215)))
  tab.point_at(css("canvas"), start.x, start.y)
  expect text_of(tab, ".inspector h2") == "The left bough"
  tab.pointer_down()
  tab.point_at(css("canvas"), end.x, end.y)
  tab.pointer_up()
  expect (text_of(tab, ".inspector h2"), sugar(tab)) == ("Limb 2", 27)
}

test "a sweep ends when the button is let go outside the canvas" {
  tab = open_game()
  tab.click(css(".tool-thorn"))
  point_at_branch(tab, limb(1))
  tab.pointer_down()
  tab.point_at(css(".masthead h1"), 5, 5)
  tab.pointer_up()
  point_at_branch(tab, limb(2))
  expect (text_of(tab, ".inspector h2"), sugar(tab)) == ("Limb 2", 27)
}

test "a right click buys nothing" {
  tab = open_game()
  point_at_branch(tab, limb(4))
  tab.right_click(css("canvas"))
  expect sugar(tab) == 30
  press_branch(tab, limb(4))
  expect sugar(tab) == 24
}

test "a mouse that moves while a finger is down buys nothing" {
  tab = open_game()
  tab.click(css(".tool-thorn"))
  at = on_canvas(tab, tip_of(limb(1)))
  tab.finger_down(css("canvas"), at.x, at.y)
  point_at_branch(tab, limb(2))
  expect (text_of(tab, ".inspector h2"), sugar(tab)) == ("Limb 2", 27)
}

test "pressing a branch's +1 buys that one leaf" {
  tab = open_game()
  press_branch(tab, branch(2))
  skip_season(tab)
  tab.click(css(".tool-leaves"))
  at = on_canvas(tab, missing_leaves_place(limb(1)))
  tab.point_at(css("canvas"), at.x, at.y)
  tab.pointer_down()
  expect (text_of(tab, ".inspector h2"), sugar(tab)) == ("Limb 1", 44)
}

test "pressing a bough's leaf or bud buys for that bough, and not for the limb beside it" {
  tab = open_game()
  tab.click(css(".tool-bud"))
  press_at(tab, tip_of(right_bough).plus(-30, -24))
  expect [right_bough, limb(3)].map(site => stored_game(tab).tree.sites[site]?.blossom)
    == [some(:bud), none]
  expect sugar(tab) == 20
  press_branch(tab, left_bough)
  tab.click(css(".tool-thorn"))
  press_at(tab, tip_of(left_bough).plus(-30, -17))
  expect [left_bough, limb(1)].map(site => stored_game(tab).tree.sites[site]?.thorns) == [2, 1]
  expect sugar(tab) == 7
}

test "hovering over a leaf shows its bough, and a press there is refused for that bough" {
  tab = open_game()
  tab.click(css(".tool-leaves"))
  leaf = tip_of(left_bough).plus(28, -25)
  hover_at(tab, leaf)
  expect text_of(tab, ".inspector h2") == "The left bough"
  press_at(tab, leaf)
  expect (text_of(tab, ".hint"), sugar(tab)) == ("That branch already has all six leaves.", 30)
  press_at(tab, along(limb(2), 0.5))
  expect (stored_game(tab).tree.leaves_at(limb(2)), sugar(tab)) == (6, 18)
}

test "the Branch tool goes by the nearest wood, even among another branch's leaves" {
  tab = open_game()
  press_at(tab, tip_of(right_bough).plus(45, -8))
  expect (text_of(tab, ".inspector h2"), sugar(tab)) == ("Limb 4", 24)
}

test "a drag that begins on a leaf stays there as it slips, and then goes by the nearest wood" {
  tab = open_game()
  tab.click(css(".tool-thorn"))
  hover_at(tab, tip_of(right_bough).plus(-30, -24))
  tab.pointer_down()
  hover_at(tab, tip_of(right_bough).plus(-33, -26))
  expect (text_of(tab, ".inspector h2"), sugar(tab)) == ("The right bough", 27)

  // This is still on the bough's leaves, but nearer to limb 3.
  hover_at(tab, tip_of(right_bough).plus(18, -32))
  expect (text_of(tab, ".inspector h2"), sugar(tab)) == ("Limb 3", 24)
}

test "a challenger's emblem means its branch, even over the wood of the next" {
  tab = open_game()
  use_on(tab, "branch", branch(4))
  tab.click(css(".tool-thorn"))
  press_at(tab, challenger_place(limb(2)).plus(-7, -6))
  expect (text_of(tab, ".inspector h2"), sugar(tab)) == ("Limb 2", 21)
}

// Every branch has grown and has one thorn, and there's sugar to spare.
fn full_grown() -> Game {
  play(1, Habits { thorns: 1, nectar: 1, evicts: true }, seasons: 39)
}

test "a quick sweep over four twigs buys for all four" {
  game = full_grown()
  tab = open_game(saved: game)
  tab.click(css(".tool-thorn"))
  point_at_branch(tab, twig(7))
  tab.pointer_down()
  point_at_branch(tab, twig(10))
  expect sugar(tab) == game.purse.sugar() - 12
}

// How near a straight sweep between two tips comes to the outer half of a branch, in centimeters.
fn clearance(from: Site, to: Site, site: Site) -> F64 {
  path = List.filled_by(201, n => tip_of(from).toward(tip_of(to), F64(n) / 200.0))
  wood = List.filled_by(11, n => along(site, 0.5 + F64(n) / 20.0))
  path.flat_map(point => wood.map(it => it.distance_to(point))).min()
    else panic("Neither is empty.")
}

test "any sweep buys once for each branch that it crosses, and for none that's far from it" {
  set_time_limit(300s)
  game = full_grown()
  tab = open_game()
  tab.click(css(".tool-thorn"))
  var rng = random.new(1)
  for _ in 0..12 {
    tab.store(:local, "acacia", json.encode(session.Saved { game }))
    (from, to) = (Site(rng.below(site_count)), Site(rng.below(site_count)))
    point_at_branch(tab, from)
    tab.pointer_down()
    point_at_branch(tab, to)
    tab.pointer_up()
    after = stored_game(tab)
    bought = all_sites().filter(site => after.tree.sites[site] != game.tree.sites[site])
    missed = all_sites().filter(site => clearance(from, to, site) < 6.0 and not bought.has(site))
    expect missed == []
    expect bought.filter(site => clearance(from, to, site) > 70.0) == []
    expect after.purse.spent == game.purse.spent + 3 * bought.size
  }
}

fn touch(tab: BrowserTab, point: Point, finger: Int = 1) {
  at = on_canvas(tab, point)
  tab.finger_down(css("canvas"), at.x, at.y, finger: finger)
}

fn slide(tab: BrowserTab, point: Point, finger: Int = 1) {
  at = on_canvas(tab, point)
  tab.finger_move(css("canvas"), at.x, at.y, finger: finger)
}

test "a pinch on two boughs buys nothing, and leaves an earlier tap to undo" {
  tab = open_game(is_phone: true)
  tab.click(css(".tool-thorn"))
  touch(tab, tip_of(limb(2)))
  tab.finger_up()
  expect sugar(tab) == 27
  touch(tab, tip_of(left_bough), finger: 1)
  touch(tab, tip_of(right_bough), finger: 2)
  slide(tab, tip_of(left_bough).plus(-150, 0), finger: 1)
  slide(tab, tip_of(right_bough).plus(150, 0), finger: 2)
  for finger in [1, 2] { tab.finger_up(finger: finger) }
  expect sugar(tab) == 27
  expect [left_bough, right_bough].map(site => stored_game(tab).tree.sites[site]?.thorns) == [1, 1]
  tab.click("Undo")
  expect sugar(tab) == 30 and tab.is_disabled("Undo")
}

test "one finger sweeps in any direction, and the browser takes a pinch" {
  tab = open_game(is_phone: true)
  tab.click(css(".tool-thorn"))
  touch(tab, tip_of(limb(1)))
  for site in [left_bough, limb(2)] { slide(tab, tip_of(site)) }
  tab.finger_up()
  expect sugar(tab) == 21

  // A test can't read the zoom. But once the browser zooms, the page isn't told where a finger
  // goes.
  touch(tab, tip_of(trunk))
  touch(tab, tip_of(right_bough), finger: 2)
  slide(tab, tip_of(limb(3)), finger: 2)
  slide(tab, tip_of(limb(1)))
  expect text_of(tab, ".inspector h2") != "Limb 1"
}

test "a second finger takes back a whole sweep, and the keys buy nothing until both have lifted" {
  (tab, other) = (open_game(saved: Game(1), is_phone: true), open_game())
  tab.press("3")
  touch(tab, tip_of(limb(1)))
  slide(tab, tip_of(left_bough))
  expect (sugar(tab), sugar(other)) == (24, 24)
  touch(tab, tip_of(right_bough), finger: 2)
  tab.finger_up(finger: 1)
  tab.press("enter")
  expect (sugar(tab), sugar(other)) == (30, 30)
  tab.cancel_touch()
  tab.press("enter")
  expect sugar(tab) == 27
}

test "a sweep sheds each branch with aphids that it crosses, and a second finger takes that back" {
  game = full_game([(twig(7), farmed), (twig(9), farmed), (twig(10), farmed), (twig(16), farmed)])
  tab = open_game(saved: game, is_phone: true)
  tab.press("8")
  touch(tab, tip_of(twig(7)))
  slide(tab, tip_of(twig(10)))
  expect (aphid_sites(stored_game(tab).tree), stored_game(tab).tree.leaves())
    == ([twig(16)], 186 - 18)
  touch(tab, tip_of(right_bough), finger: 2)
  expect stored_game(tab) == game and tab.is_disabled("Undo")
}

test "a second finger takes back nothing from before a season's end, or another tab's move" {
  (tab, other) = (open_game(is_phone: true), open_game())
  tab.press("3")
  touch(tab, tip_of(limb(2)))
  if each(true, false) {
    press_branch(other, limb(4))
  } else {
    for key in ["e", "s"] { tab.press(key) }
  }

  before = standing(tab)
  expect sugar(tab) != 27
  slide(tab, tip_of(left_bough))
  expect standing(tab) != before
  touch(tab, tip_of(right_bough), finger: 2)
  expect standing(tab) == before
}

test "two tabs with no save can each pinch in turn, and neither keeps an order" {
  tabs = [open_game(is_phone: true), open_game(is_phone: true)]
  for tab in tabs {
    touch(tab, tip_of(limb(4)))
    expect tabs.map(sugar) == [24, 24]
    touch(tab, tip_of(right_bough), finger: 2)
    for finger in [1, 2] { tab.finger_up(finger: finger) }
    expect tabs.map(sugar) == [30, 30] and tab.stored(:local, "acacia") is none
  }
}

test "a second finger doesn't buy even for a moment, which would cost another tab its Undo" {
  (tab, other) = (open_game(is_phone: true), open_game())
  press_branch(other, limb(4))
  touch(tab, Point(-400, -500))
  touch(tab, tip_of(branch(1)), finger: 2)
  expect text_of(tab, ".inspector h2") == "Limb 1" and other.is_enabled("Undo")
}

// All that a touch could change: the page's account of the game, the save, and whether Undo is on.
fn standing(tab: BrowserTab) -> (Text, Text?, Bool) {
  words = text_of(tab, ".figures dd, .hint, .outlook li")
  (words, tab.stored(:local, "acacia"), tab.is_enabled("Undo"))
}

type Start = unsaved | unreadable | played

test "any touch with two or more fingers leaves the game as it was" {
  set_time_limit(300s)
  start = each(Start.unsaved, Start.unreadable, Start.played)
  tab = open_game(is_phone: true)
  if start == :unreadable { tab.store(:local, "acacia", "damaged") }
  if start == :played { press_branch(tab, limb(4)) }
  var rng = random.new(Int(start))
  for tool in ["thorn", "branch", "leaves", "nectar", "dry_up", "bud", "prune"] {
    tab.click(css(".tool-{tool}"))
    before = standing(tab)

    // Three fingers land, slide and lift in any order, and the third lands outside the canvas.
    var down = List<Int>(), has_joined = false, steps = 0
    while not (has_joined and down.is_empty()) {
      steps += 1
      finger = if steps > 9 and has_joined { down[0] } else { rng.below(3) + 1 }
      place = tip_of(Site(rng.below(7))).plus(F64(finger) * 3.0, 0)
      if not down.has(finger) {
        if finger == 3 {
          tab.finger_down(css("h1"), 5, 5, finger: 3)
        } else {
          touch(tab, place, finger: finger)
        }

        down.push(finger)
      } else if has_joined and (steps > 9 or rng.below(2) == 0) {
        tab.finger_up(finger: finger)
        down.retain(it => it != finger)
      } else if finger != 3 {
        slide(tab, place, finger: finger)
      }

      has_joined = has_joined or down.size > 1
      if has_joined { expect standing(tab) == before }
    }
  }

  // One finger still buys, and Undo finds that order and the mouse's, and no others.
  tab.click(css(".tool-thorn"))
  touch(tab, tip_of(left_bough))
  tab.finger_up()
  sugars: List<Int> = if start == :played { [21, 24] } else { [27] }
  for left in sugars {
    expect sugar(tab) == left
    tab.click("Undo")
  }

  expect sugar(tab) == 30 and tab.is_disabled("Undo")
}
