import test_tabs { wait }
import ./helpers { open_game, sugar, text_of }

with test_tabs

test "a season can be played with the keys alone" {
  tab = open_game()
  for key in ["1", "up", "right", "enter", "2", "space"] { tab.press(key) }
  expect text_of(tab, ".inspector h2") == "Branch 2"
  expect text_of(tab, ".inspector dd") == "6/6 | 0/3 | 0/3 | none"
  expect sugar(tab) == 6
  for key in ["ctrl+z", "down", "left", "e", "e", "s"] { tab.press(key) }
  expect text_of(tab, ".inspector h2") == "The right bough"
  expect (text_of(tab, ".season dd"), sugar(tab)) == ("Season 2 of 40", 47)
}

test "holding Enter buys only once" {
  tab = open_game()
  tab.press("3")
  tab.key_down("enter")
  tab.key_repeat("enter")
  tab.key_up("enter")
  expect sugar(tab) == 27
}

test "holding E ends one season" {
  set_time_limit(120s)
  tab = open_game()
  tab.set_frame_rate(1)
  tab.key_down("e")
  wait(9s)
  expect text_of(tab, ".season dd") == "Season 2 of 40"
  tab.key_repeat("e")
  expect text_of(tab, ".outlook h2") == "If the season ends now"
}

test "no key plays a second move by being held" {
  set_time_limit(300s)
  tab = open_game()
  tab.set_frame_rate(1)
  letters = "a b c d e f g h i j k l m n o p q r s t u v w x y z"
  var repeating = List<Text>()
  for key in "{letters} 0 1 2 3 4 5 6 7 8 9 enter space up down left right".split(' ') {
    // Nectar can be bought three times over, so a second use of the tool would show.
    tab.press("4")
    tab.key_down(key)
    if tab.is_visible("Skip") { tab.click("Skip") }
    after_one_press = tab.stored(:local, "acacia")
    tab.key_repeat(key)
    tab.key_up(key)
    if tab.stored(:local, "acacia") != after_one_press { repeating.push(key) }
    tab.press("s")
    tab.press("ctrl+z")
  }

  expect repeating == []
  expect (text_of(tab, ".season dd"), sugar(tab)) == ("Season 2 of 40", 53)
}
