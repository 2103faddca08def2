import test_tabs { wait }
import ./helpers {
  hover_branch, open_game, paint_at, press_branch, slide, stored_game, sugar, text_of, touch,
  touch_title, use_on,
}
import ./picture/geometry { along, tip_of }
import ./rules/helpers as trees { full_game }
import ./rules/places { branch, left_bough, limb, right_bough, twig }

with test_tabs

test "after the left bough is pruned and the page reloaded, that bough's shoot is chosen" {
  set_time_limit(120s)
  tab = open_game(is_calm: true)
  use_on(tab, "prune", left_bough)
  wait(500ms)
  unlit = paint_at(tab, along(limb(1), 0.9))
  tab.reload()
  wait(500ms)
  expect text_of(tab, ".inspector") == "The left bough This shoot hasn't grown yet."
  expect paint_at(tab, along(limb(1), 0.9)) == unlit

  for key in ["1", "enter"] { tab.press(key) }
  expect stored_game(tab).tree.has(left_bough)
  expect (text_of(tab, ".inspector h2"), sugar(tab)) == ("The left bough", 24)
}

test "when Undo takes the branch from under the chosen shoot, that branch's shoot is chosen" {
  tab = open_game()
  press_branch(tab, branch(1))
  tab.press("up")
  expect text_of(tab, ".inspector h2") == "Twig 1"
  tab.press("ctrl+z")
  expect (text_of(tab, ".inspector h2"), sugar(tab)) == ("Branch 1", 30)
  tab.press("enter")
  expect (text_of(tab, ".inspector h2"), sugar(tab)) == ("Branch 1", 24)
}

test "the choice moves down as far as it has to when another tab prunes, and no farther" {
  set_time_limit(120s)
  (pruned, chosen) = each(
    (left_bough, "The left bough"),
    (limb(1), "Limb 1"),
    (branch(1), "Branch 1"),
    (twig(1), "Twig 1"),
    (right_bough, "Twig 1"),
  )
  (tab, other) = (open_game(saved: full_game([])), open_game())
  hover_branch(tab, twig(1))
  use_on(other, "prune", pruned)
  expect text_of(tab, ".inspector h2") == chosen
}

test "a choice that has moved down stays there when the wood grows back" {
  set_time_limit(120s)
  (tab, other) = (open_game(saved: full_game([])), open_game())
  hover_branch(tab, twig(1))
  use_on(other, "prune", limb(1))
  other.click("Undo")
  expect stored_game(tab).tree.has(twig(1)) and text_of(tab, ".inspector h2") == "Limb 1"
}

test "the choice moves down when another tab plants a new tree" {
  set_time_limit(120s)
  (tab, other) = (open_game(saved: full_game([])), open_game())
  hover_branch(tab, twig(16))
  other.click("New tree")
  other.click("Plant")
  expect text_of(tab, ".inspector h2") == "Limb 4"
}

test "the choice moves down when a second finger takes back the wood that the first grew" {
  set_time_limit(120s)
  tab = open_game(is_phone: true)
  touch(tab, tip_of(branch(1)))
  slide(tab, tip_of(twig(1)))
  expect (text_of(tab, ".inspector h2"), sugar(tab)) == ("Twig 1", 18)
  touch_title(tab, 2)
  expect (text_of(tab, ".inspector h2"), sugar(tab)) == ("Branch 1", 30)
}
