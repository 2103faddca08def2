import test_tabs
import ./helpers { open_game, skip_season, text_of, use_on }
import ./rules/game { Game }
import ./rules/places { left_bough }

with test_tabs

test "the ledger lists each season, and a bud's seeds come in the second" {
  set_time_limit(120s)
  tab = open_game(saved: Game(1))
  tab.click("Ledger")
  expect tab.is_visible("No season has passed yet.")
  tab.click("Close")
  use_on(tab, "bud", left_bough)
  skip_season(tab)
  expect text_of(tab, ".seeds dd") == "0"
  expect tab.is_visible("You set 6 seeds.")
  skip_season(tab)
  expect text_of(tab, ".seeds dd") == "6"
  tab.click("Ledger")

  // The second season is dry, so its 23 leaves make 11, plus 4 for the bark and less 1 for borers.
  expect text_of(tab, ".ledger td") == "2 | 14 | 3 | 0 | 6 | 1 | 26 | 3 | 1 | 0"
}
