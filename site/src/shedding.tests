// The Shed tool, as a player meets it.
import test_tabs
import ./helpers {
  ledger_line, open_game, press_branch, skip_season, slide, stored_game, sugar, text_of, touch,
  use_on,
}
import ./picture/geometry { tip_of }
import ./rules/helpers as trees { aphid_sites, farmed, full_game }
import ./rules/places { right_bough, twig }
import ./rules/tree { Branch }

with test_tabs

test "Shed takes a branch's leaves and aphids for nothing, and they don't count as eaten" {
  set_time_limit(120s)
  flowering = Branch { ..farmed, blossom: :flower }
  game = full_game([(twig(1), flowering)])
  tab = open_game(saved: game)
  tab.press("8")
  press_branch(tab, twig(2))
  expect text_of(tab, ".hint") == "That branch has no aphids."
  expect stored_game(tab) == game and tab.is_disabled("Undo")

  press_branch(tab, twig(1))
  expect stored_game(tab).tree.sites[twig(1)]
    == Branch { ..flowering, leaves: 0, has_aphids: false }
  expect (text_of(tab, ".inspector dd"), sugar(tab)) == ("0/6 | 1/3 | 1/3 | flower", 20)
  tab.click("Undo")
  expect stored_game(tab) == game

  press_branch(tab, twig(1))
  use_on(tab, "leaves", twig(1))
  expect sugar(tab) == 2
  skip_season(tab)
  expect ledger_line(tab) == "13 190 31 0 6"
}

test "a sweep sheds each branch with aphids that it crosses, and a second finger takes that back" {
  game = full_game([(twig(7), farmed), (twig(9), farmed), (twig(10), farmed), (twig(16), farmed)])
  tab = open_game(saved: game, is_phone: true)
  tab.press("8")
  touch(tab, tip_of(twig(7)))
  slide(tab, tip_of(twig(10)))
  expect (aphid_sites(stored_game(tab).tree), stored_game(tab).tree.leaves())
    == ([twig(16)], 186 - 18)
  touch(tab, tip_of(right_bough), finger: 2)
  expect stored_game(tab) == game and tab.is_disabled("Undo")
}
