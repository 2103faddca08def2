test "the first season, left to itself" {
  var game = Game(1)
  report = game.pass_season() else panic("The game has just begun.")

  // Three guards sting nine times, which outweighs the six leaves that the calf can reach.
  expect report.visits.map(visit => (visit.stings(), visit.leaves_left())) == [(9, 6)]

  // There are 24 leaves, the bark makes 4, and the borers' beetles drink 1.
  expect report.entry == Entry { made: 27, rent: 3, eaten: 0, seeds: 0 }
  expect (game.season(), game.purse.sugar()) == (2, 54)
}

test "the game ends after forty seasons, and then takes no more orders" (luck: Int) {
  var game = Game(luck), seasons = 0
  while game.pass_season() is not none { seasons += 1 }
  expect seasons == 40
  expect game.spend(:thorn, 0) fails Refusal.game_over
}

test "any orders at all leave a game that can go on" (luck: Int, plans: List<List<(Order, Site)>>) {
  var game = Game(luck)
  for plan in plans {
    for (order, site) in plan {
      game.spend(order, site) catch _ { continue }
    }

    expect game.forecast() == game.pass_season()
  }
}
