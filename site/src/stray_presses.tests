// A press that closes a dialog does only what that dialog offered, even if it's doubled.
import test_tabs { BoundingBox, BrowserTab, becomes_true, css, role, wait }
import ./helpers {
  double_press, hover_branch, hover_pixel, in_window, missing_sites, open_game, press_branch,
  press_pixel, slide, stored_game, sugar, text_of, touch,
}
import ./picture/geometry { Point, tip_of }
import ./rules/gardeners { Habits, play }
import ./rules/helpers as trees { full_game }
import ./rules/places { branch, limb, right_bough, twig }
import ./rules/wood { Site }

with test_tabs

fn middle(box: BoundingBox) -> Point { Point(box.x + box.width / 2.0, box.y + box.height / 2.0) }

fn middle_of(tab: BrowserTab, target: Str) -> Point { middle(tab.bounding_box(target)) }

test "a double tap on Cancel prunes nothing, and a tap there a second later does" {
  set_time_limit(120s)
  game = full_game([])
  tab = open_game(saved: game, is_phone: true)
  tab.resize(768, 1024)
  tab.tap(css(".tool-prune"))
  tab.tap("New tree")
  cancel = middle_of(tab, "Cancel")
  double_press(tab, cancel, by_finger: true)
  expect not tab.is_visible(role(:dialog))
  expect text_of(tab, ".holdings").starts_with("31 branches")
  expect stored_game(tab) == game and tab.is_disabled("Undo")

  wait(1s)
  press_pixel(tab, cancel, by_finger: true)
  expect text_of(tab, ".holdings").starts_with("16 branches")
  expect not stored_game(tab).tree.has(right_bough)
}

test "a double click outside the Ledger closes it, and spares the twig that's there" {
  set_time_limit(120s)
  game = full_game([])
  tab = open_game(saved: game)
  tab.press("9")
  tab.click("Ledger")
  double_press(tab, in_window(tab, tip_of(twig(1))))
  expect not tab.is_visible(role(:dialog)) and stored_game(tab) == game
}

test "a double click on Cancel or Plant grows nothing" {
  set_time_limit(120s)
  tab = open_game()
  tab.resize(1920, 1080)
  tab.click("New tree")
  double_press(tab, middle_of(tab, each("Cancel", "Plant")))
  expect not tab.is_visible(role(:dialog))
  expect sugar(tab) == 30 and tab.is_disabled("Undo")
}

// All that a press could change: the page's words and controls, and the save.
fn screen_and_save(tab: BrowserTab) -> (Text, Text?) {
  (tab.screen(), tab.stored(:local, "acacia"))
}

// Closes a dialog by a press at `pixel`, and presses again nearby. Returns what came of the first.
fn close_and_press_again(tab: BrowserTab, pixel: Point, by_finger: Bool) -> (Text, Text?) {
  // Any sooner, this might be taken for a double of the press that opened it.
  wait(600ms)
  open = tab.count(css("dialog"))
  press_pixel(tab, pixel, by_finger: by_finger)
  expect tab.count(css("dialog")) == open - 1

  // A mouse chooses the branch that it hovers over, with no press.
  nearby = pixel.plus(3, -4)
  if not by_finger { hover_pixel(tab, nearby) }
  closed = screen_and_save(tab)
  wait(100ms)
  press_pixel(tab, nearby, by_finger: by_finger)
  expect screen_and_save(tab) == closed
  closed
}

test "whatever lies outside a dialog, neither press of a double press there reaches it" {
  set_time_limit(300s)
  (opener, by_finger) = each(("Ledger", true), ("How to play", false))
  tab = open_game()
  tab.set_frame_rate(1)
  for site in [branch(1), twig(1)] { press_branch(tab, site) }
  tab.press("9")
  save = tab.stored(:local, "acacia")
  behind = tab.bounding_boxes(css("button")).map(middle)
    + [branch(1), twig(1)].map(site => in_window(tab, tip_of(site)))
  for pixel in behind {
    wait(600ms)
    tab.click(role(:button, opener))
    if tab.bounding_box(css("dialog"))
        .overlaps(BoundingBox { x: pixel.x, y: pixel.y, width: 1, height: 1 }) {
      tab.press("escape")
      continue
    }

    expect close_and_press_again(tab, pixel, by_finger).1 == save
    expect tab.attribute(css(".tool-prune"), "aria-pressed") == "true"
  }
}

test "whichever button closes a dialog, a second press does nothing" {
  set_time_limit(300s)
  ((width, height), by_finger) = each(((1280, 800), false), ((390, 800), true), ((768, 1024), true))
  tab = open_game(saved: play(1, Habits {}, seasons: 39), is_calm: true)
  tab.set_frame_rate(1)
  tab.resize(width, height)
  tab.press("9")
  for (opener, closer) in [
    ("Ledger", "Close"),
    ("How to play", "Back to the tree"),
    ("New tree", "Cancel"),
    ("End season", "Look at the tree"),
    ("See the count", "Plant another"),
    ("New tree", "Plant"),
  ] {
    wait(600ms)
    tab.click(role(:button, opener))
    tab.hover(closer)
    _ = close_and_press_again(tab, middle_of(tab, closer), by_finger)
  }
}

test "a double press that closes the count leaves the dialog that's under it" {
  set_time_limit(120s)
  tab = open_game(saved: play(1, Habits {}, seasons: 39))
  tab.set_frame_rate(1)
  (opener, by_finger) = (each("Ledger", "How to play"), each(false, true))
  tab.click("End season")
  tab.click(role(:button, opener))
  expect becomes_true(20s, () => tab.count(css("dialog")) == 2)
  _ = close_and_press_again(tab, Point(40, 300), by_finger)
}

test "a double press that closes the Ledger leaves a count that opens between its presses" {
  set_time_limit(120s)
  (tab, other) = (open_game(saved: play(1, Habits {}, seasons: 39)), open_game())
  backdrop = Point(40, 300)
  tab.click("Ledger")
  wait(600ms)
  press_pixel(tab, backdrop)
  other.click("End season")
  wait(100ms)
  press_pixel(tab, backdrop)
  expect tab.is_visible("Plant another")
  wait(600ms)
  press_pixel(tab, backdrop)
  expect not tab.is_visible(role(:dialog))
}

test "a press counts again after half a second, or beyond 20 pixels" {
  set_time_limit(300s)
  by_finger = each(false, true)
  tab = open_game(saved: full_game([]))
  tab.set_frame_rate(1)
  tab.press("9")
  spot = in_window(tab, tip_of(twig(1)))
  var pruned = List<Bool>()
  for (pause, gap) in [(450ms, 19.0), (550ms, 0.0), (0ms, 21.0)] {
    tab.click(role(:button, "Ledger"))
    press_pixel(tab, spot.plus(0, gap), by_finger: by_finger)
    wait(pause)
    press_pixel(tab, spot, by_finger: by_finger)
    pruned.push(tab.is_enabled("Undo"))
    tab.press("ctrl+z")
    wait(600ms)
  }

  expect pruned == [false, true, true]
}

test "a press that's ignored doesn't lengthen the half second" {
  set_time_limit(120s)
  tab = open_game(saved: full_game([]))
  tab.resize(1280, 800)
  tab.press("9")
  tab.click("Ledger")
  spot = in_window(tab, tip_of(twig(1)))
  var missing = List<List<Site>>()
  for _ in 0..3 {
    press_pixel(tab, spot)
    expect not tab.is_visible(role(:dialog))
    missing.push(missing_sites(tab))
    wait(300ms)
  }

  expect missing == [[], [], [twig(1)]]
}

test "a second press that's held and dragged buys nothing, and chooses nothing" {
  set_time_limit(120s)
  tab = open_game(saved: full_game([]))
  tab.press("3")

  // A mouse that was left on this button would bring up its tooltip once the dialog had gone.
  tab.tap("Ledger")
  press_pixel(tab, in_window(tab, tip_of(twig(1))), by_finger: true)
  closed = screen_and_save(tab)
  touch(tab, tip_of(twig(1)))
  wait(1s)
  slide(tab, tip_of(twig(3)))
  tab.finger_up()
  expect screen_and_save(tab) == closed
}

test "after a stray press, the keys still press buttons and the mouse still points" {
  set_time_limit(120s)
  tab = open_game()
  tab.click("Ledger")
  double_press(tab, middle_of(tab, css(".tool-bud")))
  hover_branch(tab, right_bough)
  expect text_of(tab, ".inspector h2") == "The right bough"
  tab.press_in("End season", "enter")
  expect tab.is_visible("Skip")
}

test "a press that leaves its dialog open doesn't hold up the next" {
  set_time_limit(120s)
  tab = open_game()
  tab.click("How to play")
  tab.hover(css(".help summary"))
  keys = middle_of(tab, css(".help summary"))
  double_press(tab, keys)
  expect tab.attribute(css(".help details"), "open") is none
  press_pixel(tab, keys)
  expect tab.attribute(css(".help details"), "open") is not none
  tab.press("escape")

  // This time a key closes the dialog, just after a press inside it.
  tab.click("How to play")
  shoot = in_window(tab, tip_of(limb(4)))
  press_pixel(tab, shoot)
  expect tab.is_visible(role(:dialog))
  tab.press("escape")
  press_pixel(tab, shoot)
  expect sugar(tab) == 24
}
