import test_tabs { css, wait }
import ./helpers { open_game, press_branch, sugar, text_of }

with test_tabs

test "a double click passes one season, whose figures show when its replay ends" {
  set_time_limit(120s)
  tab = open_game()
  tab.double_click("End season")
  wait(2s)
  expect (text_of(tab, ".season dd"), sugar(tab)) == ("Season 1 of 40", 30)
  wait(5s)
  expect (text_of(tab, ".season dd"), sugar(tab)) == ("Season 2 of 40", 53)
  expect not tab.is_visible("Skip")
}

test "nothing is bought during a replay" {
  tab = open_game()
  tab.click("End season")
  press_branch(tab, 6)
  tab.click("Skip")
  expect sugar(tab) == 53
}
