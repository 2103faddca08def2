import test_tabs { css, role }
import ./helpers { open_game, text_of }

with test_tabs

test "keys don't play the game behind the help" {
  tab = open_game()
  expect text_of(tab, ".advice").starts_with("You are a thorn tree")
  tab.click("How to play")
  expect tab.is_visible(role(:dialog))
  tab.press("e")
  tab.press("escape")
  expect not tab.is_visible(role(:dialog)) and not tab.is_visible("Skip")
}

test "the help explains Prune, and lists its key" {
  tab = open_game()
  tab.click("How to play")
  expect text_of(tab, ".help > p").contains("Prune is free, and cuts off a branch")
  tab.click(css(".help summary"))
  expect text_of(tab, ".help details").replace(" ", "").contains("Prune9")
}
