import ./rules/gardeners { Habits, play, shrewd }
import ./rules/giraffe { Giraffe }
import ./rules/helpers { aphid_sites, farmed, full_game, game_with, held, tree_of }
import ./rules/places { branch, left_bough, limb, right_bough, twig }
import ./rules/tree { Branch }
import ./rules/visitors { Visitors }
import ./rules/wood { trunk }

fn words_for(game: Game) -> List<Text> {
  outlook(game, game.forecast() else panic("The game isn't over.")).map(line => line.words)
}

test "a giraffe that strips all it can reach isn't said to be driven off" {
  giraffe = Giraffe { stature: :bull, side: :right }
  found = tree_of([(limb(4), Branch { leaves: 2 })])
  line = visit_line(Visit { giraffe, found, swarm: [], leaves: 2, bites: [limb(4), limb(4)] })
  expect line.words == "A giraffe bull on the right eats all it can reach: 2 leaves, for 0 stings."
}

test "each of two giraffes has its line" {
  game = play(3, Habits { thorns: 3 }, seasons: 39)
  expect words_for(game).count(words => words.starts_with("A giraffe")) == 2
}

test "several takeovers are counted in one line" {
  var game = Game(1)
  for site in [branch(1), branch(2)] { game.spend(:branch, site) }
  expect words_for(game).has("Guards take 3 branches.")
}

test "a band is announced with the branch that it goes on to take" {
  var game = Game(1), homes = 0
  while not game.is_over() {
    (words, band) = (words_for(game).join(" "), copy game.visitors.band)
    home = game.pass_season()?.band_home
    expect words.contains("finds no home") == (band is not none and home is none)
    site = home else continue
    expect words.contains("climbs the trunk and takes {site_name(site)}.")
    expect game.tree.colony_at(site) == band?.colony
    expect not words.contains(" take {site_name(site)}.")
    homes += 1
  }

  expect homes > 0
}

test "nectar that can't be refilled gets a warning" {
  var game = Game(1)
  _ = game.pass_season()
  for site in [branch(1), branch(2), limb(4)] { game.spend(:branch, site) }
  for site in 0..9 {
    while game.refusal(:nectar, site) is none { game.spend(:nectar, site) }
  }

  game.spend(:bud, left_bough)

  // One sugar is left, a dry season makes 15 with the borers gone, and 27 drops are due.
  expect words_for(game).has("You can't refill 11 drops of nectar.")
}

test "the flight's branches are all named, and so is a lone gain or loss" {
  hermits = held(:hermits, 2, thorns: 1, leaves: 6)
  game = full_game([(limb(1), farmed), (branch(1), hermits)], visitors: Visitors {
    flight: [left_bough, twig(1), twig(2)],
  })

  expect words_for(game) == [
    "A flight of aphids is bound for the left bough, twig 1 and twig 2.",
    "Aphids lose limb 1.",
    "Aphids gain the left bough.",
    "Aphids cost you 1 sugar.",
    "You make 189 sugar, and pay 30 in nectar.",
  ]
}

test "aphids are said to cost only the sugar that there is for them to drink" {
  farm = Branch { ..held(:guards, 1, leaves: 1), has_aphids: true }
  game = game_with(tree_of([(trunk, farm), (left_bough, farm), (right_bough, farm)]), season: 14)
  expect game.map(words_for)
    == ["Aphids cost you 1 sugar.", "You make 4 sugar, and pay 0 in nectar."]
}

test "through a whole game, the outlook tells what aphids go on to gain, lose and cost" {
  set_time_limit(120s)
  var game = play(1, shrewd, seasons: 24), said = Set<Text>()
  while not game.is_over() {
    (words, before, is_wet) = (words_for(game), aphid_sites(game.tree), game.season() % 2 == 1)
    made = game.pass_season()?.entry.made else panic("The game isn't over.")
    after = aphid_sites(game.tree)
    var expected = List<Text>()
    for (verb, from, to) in [("lose", after, before), ("gain", before, after)] {
      sites = to.filter(site => not from.has(site))
      if sites.is_empty() { continue }
      said.add(verb)
      expected.push(
        "Aphids {verb} {if sites.size == 1 { site_name(sites[trunk]) } else { "{sites.size} branches" }}."
      )
    }

    unharmed = 4
      + max(0, game.tree.leaves() / (if is_wet { 1 } else { 2 }) - game.tree.branches_held(:borers))
    if not after.is_empty() { expected.push("Aphids cost you {unharmed - made} sugar.") }
    expect words.filter(it => it.starts_with("Aphids")) == expected
  }

  expect said.size == 2
}
