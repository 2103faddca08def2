import test_tabs { css, role }
import ./helpers { open_game, skip_season, sugar, text_of, use_on }
import ./rules/gardeners { Habits, play, shrewd }
import ./rules/wood { trunk }

with test_tabs

test "the fortieth season ends with a count, which stands as the best in the next game" {
  set_time_limit(120s)
  var game = play(9, shrewd, seasons: 39)
  tab = open_game(saved: game)
  use_on(tab, "bud", trunk)
  expect text_of(tab, ".hint") == "A bud needs two seasons, and this is your last."
  skip_season(tab)
  expect text_of(tab, ".ending h2") == "1,086 seeds"
  tab.click("Look at the tree")
  left_over = sugar(tab)
  use_on(tab, "thorn", trunk)
  expect sugar(tab) == left_over
  expect text_of(tab, ".hint") == "Your forty seasons are over."
  tab.click("See the count")

  _ = game.pass_season()
  var crops = [0; 10], rent = 0, eaten = 0
  for index, entry in game.ledger {
    crops[index / 4] += entry.seeds
    rent += entry.rent
    eaten += entry.eaten
  }

  expect crops.sum() == 1086
  expect tab.texts(css(".crops b")) == crops.map(crop => "{crop}")
  expect text_of(tab, ".ending dd") == "{rent} | {eaten} | 1,086"
  tab.click("Plant another")
  expect sugar(tab) == 30
  expect not tab.is_visible(role(:dialog))
  expect (tab.stored(:local, "acacia") else "").contains(`"best":1086`)
}

test "a tree that never flowered ends with no seeds" {
  var game = Game(1)
  for _ in 0..40 { _ = game.pass_season() }
  tab = open_game(saved: game)
  expect text_of(tab, ".ending h2") == "0 seeds"
  expect text_of(tab, ".verdict") == "All leaf and no legacy. Next time, buy some buds."
}

test "with reduced motion, the fortieth season shows the count at once" {
  tab = open_game(saved: play(1, Habits { first_buds: 40 }, seasons: 39), is_calm: true)
  tab.click("End season")
  expect text_of(tab, ".ending h2") == "0 seeds"
}

test "a poorer count doesn't replace the best" {
  tab = open_game(saved: play(1, Habits { first_buds: 40 }, seasons: 39), best: 500)
  skip_season(tab)
  tab.reload()
  expect text_of(tab, ".ending h2") == "0 seeds"
  expect tab.texts(css(".ending dd")).last() == "500"
}

test "the seeds of an unfinished game don't count as the best" {
  game = play(1, Habits { first_buds: 1 }, seasons: 6)
  expect game.seeds() > 0
  tab = open_game(saved: game)
  skip_season(tab)
  expect (tab.stored(:local, "acacia") else "").contains(`"best":0`)
}

test verdict {
  1    => "The giraffes will remember you fondly."
  299  => "The giraffes will remember you fondly."
  300  => "A few of your children will see the rains."
  699  => "A few of your children will see the rains."
  700  => "A sound landlord, with a thicket of heirs."
  899  => "A sound landlord, with a thicket of heirs."
  900  => "The ants speak well of you, and the giraffes don't."
  1099 => "The ants speak well of you, and the giraffes don't."
  1100 => "In fifty years, this whole plain will be yours."
}
