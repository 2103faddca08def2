// The Shed tool under a quick hand.
import test_tabs { BrowserTab, css }
import ./helpers { double_press, in_window, open_game, point_at_branch, stored_game, sugar }
import ./picture/geometry { tip_of }
import ./rules/game { Game }
import ./rules/helpers as trees { farmed, full_game }
import ./rules/wood { Site, all_sites }

with test_tabs

fn twig(number: Int) -> Site { Site(14 + number) }

fn infested_game() -> Game { full_game(all_sites().map(site => (site, farmed))) }

// The branches that have lost a leaf or their aphids.
fn stripped(tab: BrowserTab) -> List<Site> {
  tree = stored_game(tab).tree
  all_sites().filter(site => tree.sites[site] != farmed)
}

test "a double click or tap on a leaf sheds only its twig, and a drag sheds two" {
  set_time_limit(120s)
  tab = open_game(saved: infested_game())
  tab.press("8")
  double_press(tab, in_window(tab, tip_of(twig(7)).plus(39, -5)), by_finger: each(false, true))
  expect stripped(tab) == [twig(7)]
  tree = stored_game(tab).tree
  expect tree.leaves_at(twig(7)) == 0 and not tree.has_aphids(twig(7))
  tab.click("Undo")
  expect stored_game(tab) == infested_game() and tab.is_disabled("Undo")

  point_at_branch(tab, twig(1))
  tab.pointer_down()
  point_at_branch(tab, twig(2))
  tab.pointer_up()
  expect stripped(tab) == [twig(1), twig(2)]
}

test "a double click with Thorn buys two" {
  tab = open_game()
  tab.click(css(".tool-thorn"))
  double_press(tab, in_window(tab, tip_of(3)))
  expect (stored_game(tab).tree.sites[3]?.thorns, sugar(tab)) == (3, 24)
}
