import test_tabs
import ./helpers { open_game, press_branch, skip_season, sugar }
import ./rules/places { branch, limb }

with test_tabs

test "undo takes back this season's orders, but not a refusal or a season" {
  tab = open_game()
  for site in [limb(4), branch(1), branch(1)] { press_branch(tab, site) }
  tab.click("Undo")
  expect sugar(tab) == 24
  skip_season(tab)
  expect tab.is_disabled("Undo")
  press_branch(tab, branch(1))
  tab.click("Undo")
  tab.reload()
  expect sugar(tab) == 47
}
