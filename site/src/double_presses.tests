// A double press sheds or prunes only once. With any other tool, both presses count.
import math { tau }
import random
import test_tabs { BrowserTab, css, wait }
import ./helpers {
  double_press, hover_branch, hover_pixel, in_window, missing_sites, open_game, press_pixel,
  stored_game, sugar, text_of,
}
import ./picture/geometry { along, tip_of }
import ./rules/game { Game }
import ./rules/helpers as trees { farmed, full_game }
import ./rules/places { limb, twig }
import ./rules/wood { all_sites, site_count }

with test_tabs

fn infested_game() -> Game { full_game(all_sites().map(site => (site, farmed))) }

fn rightmost_leaf(tab: BrowserTab, site: Site) -> Point {
  in_window(tab, tip_of(site).plus(39, -5))
}

// The branches that have lost a leaf or their aphids.
fn stripped(tab: BrowserTab) -> List<Site> {
  tree = stored_game(tab).tree
  all_sites().filter(site => tree.sites[site] != farmed)
}

test "a double click or tap on a leaf sheds only its twig, and a drag sheds two" {
  set_time_limit(120s)
  tab = open_game(saved: infested_game())
  tab.press("8")
  double_press(tab, rightmost_leaf(tab, twig(7)), by_finger: each(false, true))
  expect stripped(tab) == [twig(7)]
  tree = stored_game(tab).tree
  expect tree.leaves_at(twig(7)) == 0 and not tree.has_aphids(twig(7))
  tab.click("Undo")
  expect stored_game(tab) == infested_game() and tab.is_disabled("Undo")

  hover_branch(tab, twig(1))
  tab.pointer_down()
  hover_branch(tab, twig(2))
  tab.pointer_up()
  expect stripped(tab) == [twig(1), twig(2)]
}

test "wherever it lands in the crown, a double press sheds or prunes just as one press does" {
  set_time_limit(300s)
  (tool, by_finger) = each(("shed", false), ("shed", true), ("prune", false))
  game = infested_game()
  tab = open_game(saved: game)
  tab.set_frame_rate(1)
  tab.click(css(".tool-{tool}"))
  var rng = random.new(if by_finger { 1 } else { 2 })
  for _ in 0..12 {
    site = Site(1 + rng.below(site_count - 1))
    spot = in_window(tab, tip_of(site).plus(rng.float() * 80.0 - 40.0, rng.float() * -25.0))
    press_pixel(tab, spot, by_finger: by_finger)
    after_one = stored_game(tab)
    expect after_one != game
    wait(Duration.from_ms(rng.below(500)))
    press_pixel(tab, spot.step(rng.float() * tau, rng.float() * 19.0), by_finger: by_finger)
    expect stored_game(tab) == after_one
    tab.press("ctrl+z")
    expect stored_game(tab) == game
  }
}

test "a second press that slips sheds nothing, but one that becomes a drag does" {
  set_time_limit(120s)
  tab = open_game(saved: infested_game())
  tab.press("8")
  leaf = rightmost_leaf(tab, twig(7))
  press_pixel(tab, leaf)
  tab.pointer_down()
  hover_pixel(tab, leaf.plus(18, 0))
  expect stripped(tab) == [twig(7)]
  hover_branch(tab, twig(9))
  expect stripped(tab) == [7, 8, 9].map(twig)
}

test "a press that's ignored lengthens the half second" {
  set_time_limit(120s)
  tab = open_game(saved: infested_game())
  tab.press("8")
  leaf = rightmost_leaf(tab, twig(7))
  var infested = List<Int>()
  for pause in [0ms, 300ms, 300ms, 600ms] {
    wait(pause)
    press_pixel(tab, leaf)
    infested.push(stored_game(tab).tree.branches_with_aphids())
  }

  expect infested == [30, 30, 30, 29]
}

test "the 20 pixels are measured on the picture, even if the page scrolls between the presses" {
  set_time_limit(120s)
  follows_the_leaf = each(true, false)
  tab = open_game(saved: infested_game(), is_phone: true)
  tab.press("8")
  leaf = rightmost_leaf(tab, twig(7))
  press_pixel(tab, leaf)
  tab.scroll_by(css("html"), 0, 55)
  moved = rightmost_leaf(tab, twig(7))
  expect moved.distance_to(leaf) > 20.0
  press_pixel(tab, if follows_the_leaf { moved } else { leaf })
  expect stripped(tab).size == if follows_the_leaf { 1 } else { 2 }
}

type Between = pause | undo | other_tool

test "a press on the same spot counts after a pause, an Undo or a change of tool" {
  set_time_limit(120s)
  between = each(Between.pause, Between.undo, Between.other_tool)
  tab = open_game(saved: infested_game())
  tab.press("8")
  leaf = rightmost_leaf(tab, twig(7))
  press_pixel(tab, leaf)
  match between {
    :pause => wait(550ms)
    :undo => tab.press("ctrl+z")
    :other_tool => tab.press("9")
  }

  press_pixel(tab, leaf)
  expect stripped(tab).size == if between == :undo { 1 } else { 2 }
}

test "a press that Shed refuses doesn't hold up the next" {
  set_time_limit(120s)
  tab = open_game(saved: full_game([(twig(8), farmed)]))
  tab.press("8")
  leaf = rightmost_leaf(tab, twig(7))
  press_pixel(tab, leaf)
  expect text_of(tab, ".hint") == "That branch has no aphids."
  press_pixel(tab, leaf.plus(19, 0))
  expect stored_game(tab).tree.branches_with_aphids() == 0
}

test "quick presses on one spot prune once, by mouse or finger, and a later one prunes again" {
  set_time_limit(120s)
  is_phone = each(false, true)
  tab = open_game(saved: full_game([]), is_phone: is_phone)
  tab.press("9")

  // Once twig 12 has gone, this is nearest to other wood.
  spot = in_window(tab, along(twig(12), 0.45))
  var counts = List<Int>()
  for (slip, pause) in [(0.0, 400ms), (8.0, 400ms), (0.0, 600ms), (0.0, 0ms)] {
    press_pixel(tab, spot.plus(slip, 0), by_finger: is_phone)
    counts.push(missing_sites(tab).size)
    wait(pause)
  }

  expect counts == [1, 1, 1, 2]
}

test "a double click with Thorn buys two" {
  tab = open_game()
  tab.click(css(".tool-thorn"))
  double_press(tab, in_window(tab, tip_of(limb(1))))
  expect (stored_game(tab).tree.sites[limb(1)]?.thorns, sugar(tab)) == (3, 24)
}

test "with Nectar and Dry up too, every quick press counts" {
  set_time_limit(120s)
  tab = open_game()
  for (key, drops) in [("4", 3), ("5", 1)] {
    tab.press(key)
    double_press(tab, in_window(tab, tip_of(limb(1))))
    expect stored_game(tab).tree.sites[limb(1)]?.nectar == drops
  }
}
