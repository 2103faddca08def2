import test_tabs
import ./helpers { open_game, outlook_of, skip_season, sugar, text_of, use_on }
import ./rules/places { limb }

with test_tabs

test "a first season goes as README.md shows" {
  set_time_limit(120s)
  tab = open_game()
  expect sugar(tab) == 30
  expect outlook_of(tab)[0]
    == "A giraffe calf on the left eats 1 of 6 leaves before 6 stings drive it off."
  use_on(tab, "thorn", limb(1))
  expect sugar(tab) == 27
  use_on(tab, "nectar", limb(1))
  expect sugar(tab) == 26
  expect outlook_of(tab) == [
    "A giraffe calf on the left gets nothing: 8 stings against 6 leaves.",
    "Guards take limb 2.",
    "You make 27 sugar, and pay 4 in nectar.",
  ]
  skip_season(tab)
  expect (text_of(tab, ".season dd"), sugar(tab)) == ("Season 2 of 40", 49)
  expect text_of(tab, ".advice").starts_with("Leaves are your income")
}

test "pressing things at random leaves a game that loads" {
  set_time_limit(300s)
  tab = open_game()
  tab.run_random_steps(40)
  tab.reload()
  expect sugar(tab) is not none
}
