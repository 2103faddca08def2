import ./rules/gardeners { Habits, play }
import ./rules/giraffe { Giraffe }
import ./rules/helpers { tree_of }
import ./rules/tree { Branch }

fn words_for(game: Game) -> List<Text> {
  outlook(game, game.forecast() else panic("The game isn't over.")).map(line => line.words)
}

test "a giraffe that strips all it can reach isn't said to be driven off" {
  giraffe = Giraffe { stature: :bull, side: :right }
  found = tree_of([(6, Branch { leaves: 2 })])
  line = visit_line(Visit { giraffe, found, swarm: [], leaves: 2, bites: [6, 6] })
  expect line.words == "A giraffe bull on the right eats all it can reach: 2 leaves, for 0 stings."
}

test "each of two giraffes has its line" {
  game = play(3, Habits { thorns: 3 }, seasons: 39)
  expect words_for(game).count(words => words.starts_with("A giraffe")) == 2
}

test "several takeovers are counted in one line" {
  var game = Game(1)
  for site in [7, 8] { game.spend(:branch, site) }
  expect words_for(game).has("Guards take 3 branches.")
}

test "a band is announced with the branch that it goes on to take" {
  var game = Game(1), homes = 0
  while not game.is_over() {
    (words, band) = (words_for(game).join(" "), copy game.visitors.band)
    home = game.pass_season()?.newcomers_home
    expect words.contains("finds no home") == (band is not none and home is none)
    site = home else continue
    expect words.contains("climbs the trunk and takes {site_name(site)}.")
    expect game.tree.colony_at(site) == band?.colony
    expect not words.contains(" take {site_name(site)}.")
    homes += 1
  }

  expect homes > 0
}

test "nectar that can't be refilled gets a warning" {
  var game = Game(1)
  _ = game.pass_season()
  for site in [7, 8, 6] { game.spend(:branch, site) }
  for site in 0..9 {
    while game.refusal(:nectar, site) is none { game.spend(:nectar, site) }
  }

  game.spend(:bud, 1)

  // One sugar is left, a dry season makes 15 with the borers gone, and 27 drops are due.
  expect words_for(game).has("You can't refill 11 drops of nectar.")
}
