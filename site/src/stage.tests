import test_tabs { css, wait }
import ./helpers { open_game, paint_at, sugar, use_on }
import ./picture/acacia { drop_place, thorn_place }
import ./picture/geometry { Point, tip_of }

with test_tabs

test "the game opens in the rains, with a blue sky over green grass" {
  tab = open_game()
  wait(1s)
  sky = tab.color_at(css("canvas"), 5, 5)
  grass = tab.color_at(css("canvas"), 5, tab.bounding_box(css("canvas")).height - 3.0)
  expect sky.b > sky.g > sky.r
  expect grass.g > grass.r > grass.b
}

test "each branch shows its colony, its thorns and its nectar" {
  tab = open_game()
  wait(1s)
  emblems = [0, 1, 2, 5].map(site => paint_at(tab, tip_of(site).plus(-7, 0)))
  expect emblems == ["#555a60", "#cf3a22", "#1f74b8", "#8a3fc4"]
  expect [1, 2, 4].filter(site => paint_at(tab, drop_place(site, 0).plus(1, 1)) == "#ffb91f") == [1]
  expect [1, 2, 4].filter(site => paint_at(tab, thorn_place(site, 0).plus(3, -3.5)) == "#3b2620")
    == [1, 2]
}

test "the calf's label turns green once the guards can keep it off" {
  tab = open_game()
  wait(1s)
  expect paint_at(tab, Point(-300, 46)) == "#b4500f"
  use_on(tab, "thorn", 3)
  use_on(tab, "nectar", 3)
  wait(1s)
  expect paint_at(tab, Point(-300, 46)) == "#2f6b2a"
}

test "the Leaves tool marks the branches that are short of leaves" {
  tab = open_game()
  tab.click(css(".tool-leaves"))
  wait(1s)
  expect [1, 3, 4].filter(site => paint_at(tab, tip_of(site).plus(-8, -35)) == "#23481f") == [4]
}

test "the game fits a phone, and can be played there" {
  tab = open_game()
  tab.resize(360, 740)
  use_on(tab, "branch", 6)
  expect sugar(tab) == 24
  expect not tab.overflows_horizontally(css("html"))
}
