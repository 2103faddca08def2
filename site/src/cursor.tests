// The chosen place is always a grown branch, or a shoot on one.
import test_tabs { wait }
import ./helpers { open_game, paint_at, press_branch, stored_game, sugar, text_of, use_on }
import ./picture/geometry { along }

with test_tabs

test "after the left bough is pruned and the page reloaded, that bough's shoot is chosen" {
  set_time_limit(120s)
  tab = open_game(is_calm: true)
  use_on(tab, "prune", 1)
  wait(500ms)
  unlit = paint_at(tab, along(3, 0.9))
  tab.reload()
  wait(500ms)
  expect text_of(tab, ".inspector") == "The left bough This shoot hasn't grown yet."
  expect paint_at(tab, along(3, 0.9)) == unlit

  for key in ["1", "enter"] { tab.press(key) }
  expect stored_game(tab).tree.has(1)
  expect (text_of(tab, ".inspector h2"), sugar(tab)) == ("The left bough", 24)
}

test "when Undo takes the branch from under the chosen shoot, that branch's shoot is chosen" {
  tab = open_game()
  press_branch(tab, 7)
  tab.press("up")
  expect text_of(tab, ".inspector h2") == "Twig 1"
  tab.press("ctrl+z")
  expect (text_of(tab, ".inspector h2"), sugar(tab)) == ("Branch 1", 30)
  tab.press("enter")
  expect (text_of(tab, ".inspector h2"), sugar(tab)) == ("Branch 1", 24)
}
