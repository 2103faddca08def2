import test_tabs
import ./helpers { open_game, sugar }

with test_tabs

test "pressing things at random leaves a game that loads" {
  set_time_limit(300s)
  tab = open_game()
  tab.run_random_steps(40)
  tab.reload()
  expect sugar(tab) is not none
}
