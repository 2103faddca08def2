import test_tabs { wait }
import ./helpers { open_game, press_branch, sugar, text_of }
import ./rules/places { limb }

with test_tabs

test "a double click passes one season, whose figures show when its replay ends" {
  set_time_limit(120s)
  tab = open_game()
  tab.double_click("End season")
  wait(2s)
  expect (text_of(tab, ".season dd"), sugar(tab)) == ("Season 1 of 40", 30)
  wait(5s)
  expect (text_of(tab, ".season dd"), sugar(tab)) == ("Season 2 of 40", 53)
  expect text_of(tab, ".season dt").lower_ascii() == "year 1 · cool and dry"
  expect not tab.is_visible("Skip")
}

test "with reduced motion, a season's result shows at once" {
  tab = open_game(is_calm: true)
  tab.click("End season")
  expect (text_of(tab, ".season dd"), sugar(tab)) == ("Season 2 of 40", 53)
  expect not tab.is_visible("Skip")
}

test "with no replay in the way, a double click or a held key still ends just one season" {
  tab = open_game(is_calm: true)
  tab.double_click("End season")
  expect text_of(tab, ".season dd") == "Season 2 of 40"
  for n, key in ["enter", "space", "e"] {
    tab.focus("End season")
    tab.key_down(key)
    tab.key_repeat(key)
    tab.key_up(key)
    expect text_of(tab, ".season dd") == "Season {n + 3} of 40"
  }
}

test "nothing is bought during a replay" {
  tab = open_game()
  tab.click("End season")
  press_branch(tab, limb(4))
  tab.click("Skip")
  expect sugar(tab) == 53
}
