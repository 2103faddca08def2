import test_tabs { becomes_true, css }
import ./helpers { hover_branch, open_game, stored_best, stored_game, sugar, text_of }
import ./rules/gardeners { Habits, play, shrewd }
import ./rules/helpers as trees { full_game }
import ./rules/places { right_bough }

with test_tabs

test "a new tree is planted only if the player is sure" {
  tab = open_game()
  tab.click("End season")
  tab.click("New tree")
  tab.click("Cancel")
  tab.click("Skip")
  expect sugar(tab) == 53
  tab.click("End season")
  tab.click("New tree")
  tab.click("Plant")
  expect (text_of(tab, ".season dd"), sugar(tab)) == ("Season 1 of 40", 30)
  tab.reload()
  expect sugar(tab) == 30
}

test "a new tree resets the tool and the chosen place only in the tab that planted it" {
  set_time_limit(120s)
  tabs = [open_game(saved: full_game([])), open_game()]
  for tab in tabs {
    tab.click(css(".tool-thorn"))
    hover_branch(tab, right_bough)
  }

  tabs[0].click("New tree")
  tabs[0].click("Plant")
  expect tabs.map(tab => text_of(tab, `.tool[aria-pressed="true"] b, .inspector h2`))
    == ["Branch | Limb 1", "Thorn | The right bough"]
  for tab in tabs {
    expect text_of(tab, ".figures dd") == "Season 1 of 40 | 30 | 0"
    expect text_of(tab, ".holdings") == "2 branches | 1 branch | 1 branch | 1 branch"
  }
}

test "New tree asks first while the last season is being replayed" {
  tab = open_game(saved: play(1, Habits {}, seasons: 39))
  tab.click("End season")
  tab.click("New tree")
  expect text_of(tab, ".season dd") == "Season 40 of 40"
  tab.click("Cancel")
  tab.click("Skip")

  // Once the count has been shown, there's nothing left to lose.
  tab.click("Look at the tree")
  tab.click("New tree")
  expect text_of(tab, ".season dd") == "Season 1 of 40"
}

test "a question that's unanswered when the count opens goes away, and both its buttons work" {
  set_time_limit(120s)
  tab = open_game(saved: play(9, shrewd, seasons: 39))
  tab.set_frame_rate(1)
  tab.click("End season")
  tab.click("New tree")
  expect tab.is_visible("Plant a new tree?")
  expect becomes_true(30s, () => tab.is_visible("Plant another"))
  expect tab.count(css("dialog")) == 1
  if each(true, false) {
    tab.click("Plant another")
    expect (text_of(tab, ".figures dd"), stored_best(tab)) == ("Season 1 of 40 | 30 | 0", 1086)
  } else {
    tab.click("Look at the tree")
    expect text_of(tab, ".season dd, .seeds dd") == "Season 40 of 40 | 1,086"
  }

  expect tab.count(css("dialog")) == 0
}

test "the question also goes when it's another tab that ends the game" {
  set_time_limit(120s)
  (tab, other) = (open_game(saved: play(1, Habits {}, seasons: 39)), open_game())
  tab.click("New tree")
  other.click("End season")
  expect tab.count(css("dialog")) == 1
  tab.press("escape")
  expect tab.count(css("dialog")) == 0 and stored_game(tab).is_over()
  tab.click("See the count")
  tab.click("Plant another")
  expect text_of(tab, ".season dd") == "Season 1 of 40"
}
