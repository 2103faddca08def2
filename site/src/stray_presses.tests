// A press that closes a dialog does only what that dialog offered, even if it's doubled.
import test_tabs { BrowserTab, css, role, wait }
import ./helpers { double_press, in_window, open_game, press_pixel, stored_game, sugar, text_of }
import ./picture/geometry { Point, tip_of }
import ./rules/helpers as trees { full_game }

with test_tabs

fn middle_of(tab: BrowserTab, target: Str) -> Point {
  box = tab.bounding_box(target)
  Point(box.x + box.width / 2.0, box.y + box.height / 2.0)
}

test "a double tap on Cancel prunes nothing, and a tap there a second later does" {
  set_time_limit(120s)
  game = full_game([])
  tab = open_game(saved: game, is_phone: true)
  tab.resize(768, 1024)
  tab.tap(css(".tool-prune"))
  tab.tap("New tree")
  cancel = middle_of(tab, "Cancel")
  double_press(tab, cancel, by_finger: true)
  expect not tab.is_visible(role(:dialog))
  expect text_of(tab, ".holdings").starts_with("31 branches")
  expect stored_game(tab) == game and tab.is_disabled("Undo")

  wait(1s)
  press_pixel(tab, cancel, by_finger: true)
  expect text_of(tab, ".holdings").starts_with("16 branches")
  expect not stored_game(tab).tree.has(2)
}

test "a double click outside the Ledger closes it, and spares the twig that's there" {
  game = full_game([])
  tab = open_game(saved: game)
  tab.press("9")
  tab.click("Ledger")
  double_press(tab, in_window(tab, tip_of(15)))
  expect not tab.is_visible(role(:dialog)) and stored_game(tab) == game
}

test "a double click on Cancel or Plant grows nothing" {
  set_time_limit(120s)
  tab = open_game()
  tab.resize(1920, 1080)
  tab.click("New tree")
  double_press(tab, middle_of(tab, each("Cancel", "Plant")))
  expect not tab.is_visible(role(:dialog))
  expect sugar(tab) == 30 and tab.is_disabled("Undo")
}
