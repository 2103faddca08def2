test "the first season, left to itself" {
  var game = Game(1)
  report = game.pass_season() else panic("The game has just begun.")

  // Three guards sting six times, which outweighs the six leaves in reach once one is eaten.
  expect report.visits.map(visit => (visit.stings(), visit.leaves_left())) == [(6, 5)]

  // There are 23 leaves left, the bark makes 4, and the borers' beetles drink 1.
  expect report.entry == Entry { made: 26, rent: 3, eaten: 1, seeds: 0 }
  expect (game.season(), game.purse.sugar()) == (2, 53)
}

test "the game ends after forty seasons, and then takes no more orders" (luck: Int) {
  var game = Game(luck), seasons = 0
  while game.pass_season() is not none { seasons += 1 }
  expect seasons == 40
  expect game.spend(:thorn, 0) fails Refusal.game_over
}

test "any orders at all leave a game that can go on" (luck: Int, plans: List<List<(Order, Site)>>) {
  var game = Game(luck)
  for plan in plans {
    for (order, site) in plan {
      game.spend(order, site) catch _ { continue }
    }

    expect game.forecast() == game.pass_season()
  }
}
