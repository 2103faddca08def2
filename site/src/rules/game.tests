import json
import ./helpers { full_game, held, tree_of }
import ./places { branch, left_bough, limb, right_bough, twig }
import ./wood { trunk }

const calf = Giraffe { stature: :calf, side: :left }
const cow = Giraffe { stature: :cow, side: :right }

// The long rains pass over a tree that has no sugar saved.
fn season_with(branches: [(Site, Branch)], visitors: Visitors) -> Report {
  var game = Game { ..Game(1), tree: tree_of(branches), visitors }
  game.purse.spend(game.purse.sugar())
  game.pass_season() else panic("The game has just begun.")
}

test "the first season, left to itself" {
  var game = Game(1)
  report = game.pass_season() else panic("The game has just begun.")

  // Three guards sting six times, which outweighs the six leaves in reach once one is eaten.
  expect report.visits.map(visit => (visit.stings(), visit.leaves_left())) == [(6, 5)]

  // There are 23 leaves left, the bark makes 4, and the borers drink 1.
  expect report.entry == Entry { made: 26, rent: 3, eaten: 1, seeds: 0 }
  expect (game.season(), game.purse.sugar()) == (2, 53)
}

test "both of a season's giraffes browse, before the leaves make sugar" {
  report = season_with(
    [
      (left_bough, Branch { leaves: 5 }),
      (limb(1), Branch { leaves: 2 }),
      (branch(6), Branch { leaves: 3 }),
    ],
    Visitors { giraffes: [cow, calf] },
  )
  expect report.visits.map(visit => visit.bites)
    == [[branch(6), branch(6), branch(6)], [limb(1), limb(1)]]
  expect report.entry == Entry { made: 9, rent: 0, eaten: 5, seeds: 0 }
}

test "a flower sets seed only for the leaves that the giraffe left" {
  branch = Branch { ..held(:hermits, 3, thorns: 3, leaves: 6), blossom: :flower }
  report =
    season_with([(limb(1), branch), (left_bough, held(:borers, 1))], Visitors { giraffes: [calf] })

  // Three stings outweigh the last two leaves.
  expect (report.entry.eaten, report.entry.seeds) == (4, 2)
}

test "a band moves in after the contest, and in time to sting and to nip" {
  branch = Branch { leaves: 6, thorns: 3, nectar: 1, blossom: :flower }
  report = season_with([(limb(1), branch)], Visitors {
    giraffes: [calf],
    band: Band { colony: :nippers, ants: 3 },
  })

  // Had they been there for the contest, they would have bred to four and spread.
  expect (report.settled.ants_at(limb(1), :nippers), report.settled.branches_held(:nippers))
    == (3, 1)
  expect (report.entry.eaten, report.entry.seeds) == (4, 0)
}

test "the rent is paid from the sugar that the season has just made" {
  report = season_with(
    [(left_bough, Branch { leaves: 1, nectar: 3 }), (right_bough, Branch { nectar: 3 })],
    Visitors {},
  )
  expect report.entry == Entry { made: 5, rent: 5, eaten: 0, seeds: 0 }
}

test "a flight no longer comes to a pruned branch, even one that's grown again" {
  band = Band { colony: :hermits, ants: 4 }
  visitors = Visitors { giraffes: [cow], band, flight: [limb(1), twig(2), twig(16)] }
  var game = full_game([], visitors: visitors, season: 29)
  game.spend(:prune, limb(1))
  game.spend(:branch, limb(1))
  expect game.visitors == Visitors { ..visitors, flight: [twig(16)] }
}

test "any pruning leaves a game that's read back from its save, and can go on" (sites: List<Site>) {
  var game = full_game([], visitors: Visitors {
    giraffes: [calf, cow],
    flight: [right_bough, branch(3), twig(2)],
  })

  for site in sites {
    game.spend(:prune, site) catch _ { continue }
    expect json.try_decode<Game>(json.encode(game)) == game
  }

  expect game.pass_season() is not none
}

test "the game ends after forty seasons, and then takes no more orders" (luck: Int) {
  var game = Game(luck), seasons = 0
  while game.pass_season() is not none { seasons += 1 }
  expect seasons == 40
  expect game.spend(:thorn, trunk) fails Refusal.game_over
}

test "any orders at all leave a game that can go on" (luck: Int, plans: List<List<(Order, Site)>>) {
  var game = Game(luck)
  for plan in plans {
    for (order, site) in plan {
      game.spend(order, site) catch _ { continue }
    }

    expect game.forecast() == game.pass_season()
  }
}
