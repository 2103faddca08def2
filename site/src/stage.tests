import test_tabs { BrowserTab, css, wait }
import ./helpers { is_green_at, open_game, paint_at, paint_of_pixel, skip_season, sugar, use_on }
import ./picture/acacia { drop_place, thorn_place }
import ./picture/geometry { Point, tip_of }
import ./picture/marks { missing_leaves_place }
import ./rules/gardeners { Habits, play }
import ./rules/places { left_bough, limb, right_bough }
import ./rules/wood { trunk }

with test_tabs

test "the game opens in the rains, with a blue sky over green grass" {
  tab = open_game()
  wait(1s)
  sky = tab.color_at(css("canvas"), 5, 5)
  grass = tab.color_at(css("canvas"), 5, tab.bounding_box(css("canvas")).height - 3.0)
  expect sky.b > sky.g > sky.r
  expect grass.g > grass.r > grass.b
}

test "each branch shows its colony, its thorns and its nectar" {
  tab = open_game()
  wait(1s)
  emblems =
    [trunk, left_bough, right_bough, limb(3)].map(site => paint_at(tab, tip_of(site).plus(-7, 0)))
  expect emblems == ["#555a60", "#cf3a22", "#1f74b8", "#8a3fc4"]
  expect [left_bough, right_bough, limb(2)].filter(
    site => paint_at(tab, drop_place(site, 0).plus(1, 1)) == "#ffb91f"
  ) == [left_bough]
  expect [left_bough, right_bough, limb(2)].filter(
    site => paint_at(tab, thorn_place(site, 0).plus(3, -3.5)) == "#3b2620"
  ) == [left_bough, right_bough]
}

test "the calf's label turns green once the guards can keep it off" {
  tab = open_game()
  wait(1s)
  expect paint_at(tab, Point(-300, 46)) == "#b4500f"
  use_on(tab, "thorn", limb(1))
  use_on(tab, "nectar", limb(1))
  wait(1s)
  expect paint_at(tab, Point(-300, 46)) == "#2f6b2a"
}

test "the Leaves tool marks the branches that are short of leaves" {
  tab = open_game()
  tab.click(css(".tool-leaves"))
  wait(1s)
  expect [left_bough, limb(1), limb(2)].filter(
    site => paint_at(tab, missing_leaves_place(site).plus(0, -9)) == "#23481f"
  ) == [limb(2)]
}

test "the game fits a phone, and can be played there" {
  tab = open_game()
  tab.resize(360, 740)
  use_on(tab, "branch", limb(4))
  expect sugar(tab) == 24
  expect not tab.overflows_horizontally(css("html"))
}

test "a replay shows the giraffe's scales, and then the leaf that it ate is gone" {
  set_time_limit(120s)
  (scales, sixth_leaf) = (Point(-300, 57), tip_of(limb(1)).plus(26, -30))
  tab = open_game()
  wait(1s)
  expect is_green_at(tab, sixth_leaf) and paint_at(tab, scales) != "#47301f"
  tab.click("End season")
  wait(2s)
  expect paint_at(tab, scales) == "#47301f"
  tab.click("Skip")
  wait(500ms)
  expect not is_green_at(tab, sixth_leaf)
}

test "a bud is pink, and opens to a yellow flower" {
  set_time_limit(120s)
  tab = open_game()
  use_on(tab, "bud", limb(2))
  wait(500ms)
  expect paint_at(tab, tip_of(limb(2)).plus(0, -29)) == "#f5a3b5"
  skip_season(tab)
  wait(500ms)
  expect paint_at(tab, tip_of(limb(2)).plus(0, -29)) == "#ffe680"
}

// Pixels from across the sky, the crown and the ground where the giraffes walk.
fn glimpse(tab: BrowserTab) -> List<Text> {
  List.filled_by(
    90,
    n => paint_of_pixel(tab, Point(20.0 + F64(n % 15) * 60.0, 60.0 + F64(n / 15) * 105.0)),
  )
}

test "with reduced motion the picture holds still, however and whenever a season is ended" {
  set_time_limit(300s)
  (seasons, by_key, is_set_late) =
    each((0, false, false), (9, true, true), (30, true, false), (39, false, true))
  tab = open_game(saved: play(3, Habits { thorns: 3 }, seasons: seasons), is_calm: not is_set_late)
  wait(1s)
  tab.set_reduced_motion(true)
  if by_key { tab.press("e") } else { tab.click("End season") }
  wait(500ms)
  first = glimpse(tab)
  wait(2s)
  expect glimpse(tab) == first
  expect not tab.is_visible("Skip")

  // The same pixels do show motion when it's allowed.
  tab.set_reduced_motion(false)
  wait(1s)
  expect glimpse(tab) != first
}
