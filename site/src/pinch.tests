// A touch with two or more fingers leaves the game as it was.
import random
import test_tabs { BrowserTab, css }
import ./helpers { open_game, press_branch, slide, stored_game, sugar, text_of, touch, touch_title }
import ./picture/geometry { Point, tip_of }
import ./rules/game { Game }
import ./rules/places { branch, left_bough, limb, right_bough }
import ./rules/wood { Site, trunk }

with test_tabs

// All that a touch could change: the page's account of the game, the save, and whether Undo is on.
fn game_and_save(tab: BrowserTab) -> (Text, Text?, Bool) {
  words = text_of(tab, ".figures dd, .hint, .outlook li")
  (words, tab.stored(:local, "acacia"), tab.is_enabled("Undo"))
}

test "a pinch on two boughs buys nothing, and leaves an earlier tap to undo" {
  tab = open_game(is_phone: true)
  tab.click(css(".tool-thorn"))
  touch(tab, tip_of(limb(2)))
  tab.finger_up()
  expect sugar(tab) == 27
  touch(tab, tip_of(left_bough), finger: 1)
  touch(tab, tip_of(right_bough), finger: 2)
  slide(tab, tip_of(left_bough).plus(-150, 0), finger: 1)
  slide(tab, tip_of(right_bough).plus(150, 0), finger: 2)
  for finger in [1, 2] { tab.finger_up(finger: finger) }
  expect sugar(tab) == 27
  expect [left_bough, right_bough].map(site => stored_game(tab).tree.sites[site]?.thorns) == [1, 1]
  tab.click("Undo")
  expect sugar(tab) == 30 and tab.is_disabled("Undo")
}

test "one finger sweeps in any direction, and the browser takes a pinch" {
  tab = open_game(is_phone: true)
  tab.click(css(".tool-thorn"))
  touch(tab, tip_of(limb(1)))
  for site in [left_bough, limb(2)] { slide(tab, tip_of(site)) }
  tab.finger_up()
  expect sugar(tab) == 21

  // A test can't read the zoom. But once the browser zooms, the page isn't told where a finger
  // goes.
  touch(tab, tip_of(trunk))
  touch(tab, tip_of(right_bough), finger: 2)
  slide(tab, tip_of(limb(3)), finger: 2)
  slide(tab, tip_of(limb(1)))
  expect text_of(tab, ".inspector h2") != "Limb 1"
}

test "a second finger takes back a whole sweep, and the keys buy nothing until both have lifted" {
  (tab, other) = (open_game(saved: Game(1), is_phone: true), open_game())
  tab.press("3")
  touch(tab, tip_of(limb(1)))
  slide(tab, tip_of(left_bough))
  expect (sugar(tab), sugar(other)) == (24, 24)
  touch(tab, tip_of(right_bough), finger: 2)
  tab.finger_up(finger: 1)
  tab.press("enter")
  expect (sugar(tab), sugar(other)) == (30, 30)
  tab.cancel_touch()
  tab.press("enter")
  expect sugar(tab) == 27
}

test "a second finger brings back the refusal that the first had cleared" {
  set_time_limit(120s)
  refused = "That branch already has all six leaves."
  tab = open_game(is_phone: true)
  tab.tap(css(".tool-leaves"))
  touch(tab, tip_of(limb(1)))
  tab.finger_up()
  expect text_of(tab, ".hint") == refused
  touch(tab, tip_of(limb(2)))
  expect sugar(tab) == 18 and text_of(tab, ".hint").starts_with("Fill a branch with leaves.")
  touch_title(tab, 2)
  expect (sugar(tab), text_of(tab, ".hint")) == (30, refused)
}

test "a second finger takes back nothing from before a season's end, or another tab's move" {
  (tab, other) = (open_game(is_phone: true), open_game())
  tab.press("3")
  touch(tab, tip_of(limb(2)))
  if each(true, false) {
    press_branch(other, limb(4))
  } else {
    for key in ["e", "s"] { tab.press(key) }
  }

  before = game_and_save(tab)
  expect sugar(tab) != 27
  slide(tab, tip_of(left_bough))
  expect game_and_save(tab) != before
  touch(tab, tip_of(right_bough), finger: 2)
  expect game_and_save(tab) == before
}

test "two tabs with no save can each pinch in turn, and neither keeps an order" {
  tabs = [open_game(is_phone: true), open_game(is_phone: true)]
  for tab in tabs {
    touch(tab, tip_of(limb(4)))
    expect tabs.map(sugar) == [24, 24]
    touch(tab, tip_of(right_bough), finger: 2)
    for finger in [1, 2] { tab.finger_up(finger: finger) }
    expect tabs.map(sugar) == [30, 30] and tab.stored(:local, "acacia") is none
  }
}

test "a second finger doesn't buy even for a moment, which would cost another tab its Undo" {
  (tab, other) = (open_game(is_phone: true), open_game())
  press_branch(other, limb(4))
  touch(tab, Point(-400, -500))
  touch(tab, tip_of(branch(1)), finger: 2)
  expect text_of(tab, ".inspector h2") == "Limb 1" and other.is_enabled("Undo")
}

type Start = unsaved | unreadable | played

test "any touch with two or more fingers leaves the game as it was" {
  set_time_limit(300s)
  start = each(Start.unsaved, Start.unreadable, Start.played)
  tab = open_game(is_phone: true)
  if start == :unreadable { tab.store(:local, "acacia", "damaged") }
  if start == :played { press_branch(tab, limb(4)) }
  var rng = random.new(Int(start))
  for tool in ["thorn", "branch", "leaves", "nectar", "dry_up", "bud", "prune"] {
    tab.click(css(".tool-{tool}"))
    before = game_and_save(tab)

    // Three fingers land, slide and lift in any order, and the third lands outside the canvas.
    var down = List<Int>(), has_joined = false, steps = 0
    while not (has_joined and down.is_empty()) {
      steps += 1
      finger = if steps > 9 and has_joined { down[0] } else { rng.below(3) + 1 }
      place = tip_of(Site(rng.below(7))).plus(F64(finger) * 3.0, 0)
      if not down.has(finger) {
        if finger == 3 { touch_title(tab, finger) } else { touch(tab, place, finger: finger) }
        down.push(finger)
      } else if has_joined and (steps > 9 or rng.below(2) == 0) {
        tab.finger_up(finger: finger)
        down.retain(it => it != finger)
      } else if finger != 3 {
        slide(tab, place, finger: finger)
      }

      has_joined = has_joined or down.size > 1
      if has_joined { expect game_and_save(tab) == before }
    }
  }

  // One finger still buys, and Undo finds that order and the mouse's, and no others.
  tab.click(css(".tool-thorn"))
  touch(tab, tip_of(left_bough))
  tab.finger_up()
  sugars: List<Int> = if start == :played { [21, 24] } else { [27] }
  for left in sugars {
    expect sugar(tab) == left
    tab.click("Undo")
  }

  expect sugar(tab) == 30 and tab.is_disabled("Undo")
}
