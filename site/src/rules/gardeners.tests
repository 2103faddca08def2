// Simple players, by which the tests check that the game's choices matter.
import ./ants { Colony, Nectar, Thorns }
import ./game { Game }
import ./spending { Order }
import ./tree { Branch }
import ./wood { Site, all_sites }

// What a player gives every branch. One who `evicts` floods the freeloaders' branches with nectar.
// One who `sheds` refills each branch that had aphids, and one who `hosts_hermits` dries one of
// branches 1 to 8 for each of their bands, and leaves them there in peace.
pub data Habits {
  thorns: Thorns = 0,
  nectar: Nectar = 0,
  evicts: Bool = false,
  sheds: Bool = false,
  hosts_hermits: Bool = false,
  first_buds: Int = 22,
}

pub fn play(luck: Int, habits: Habits, seasons: Int = 40) -> Game {
  var game = Game(luck)
  for _ in 0..seasons {
    dry = if habits.hosts_hermits { hermitages(game) } else { [] }
    for site in game.tree.grown_sites() {
      tend(
        edit game,
        site,
        if dry.has(site) { Habits { ..habits, nectar: 0, evicts: false } } else { habits },
      )
    }

    for site in reverse all_sites() {
      wants_buds =
        habits.first_buds <= game.season() < 40 and game.tree.colony_at(site) != Colony.nippers
      if wants_buds { _ = buy(edit game, :bud, site) }
    }

    for site in all_sites() {
      if game.season() < 30 and buy(edit game, :branch, site) { tend(edit game, site, habits) }
    }

    _ = game.pass_season()
  }

  game
}

// Those of branches 1 to 8 that hermits hold, and one more if a band of them is coming.
fn hermitages(game: Game) -> List<Site> {
  branches = game.tree.grown_sites().filter(site => 7 <= site <= 14)
  var dry = branches.filter(site => game.tree.colony_at(site) == Colony.hermits)
  is_band_coming = game.visitors.band?.colony == Colony.hermits
  if is_band_coming and branches.first_where(site => not dry.has(site)) is some(lure) {
    dry.push(lure)
  }

  dry
}

fn tend(edit game: Game, site: Site, habits: Habits) {
  branch = copy game.tree.sites[site] else Branch {}
  has_freeloaders = (branch.colony() else :guards) != :guards
  nectar = if habits.evicts and has_freeloaders { 3 } else { habits.nectar }
  if habits.sheds { _ = buy(edit game, :shed, site) }
  _ = buy(edit game, :leaves, site)
  for _ in branch.thorns..habits.thorns { _ = buy(edit game, :thorn, site) }
  for _ in branch.nectar..nectar { _ = buy(edit game, :nectar, site) }
  for _ in nectar..branch.nectar { _ = buy(edit game, :dry_up, site) }
}

fn buy(edit game: Game, order: Order, site: Site) -> Bool {
  game.spend(order, site) catch _ { return false }
  true
}

fn seeds_in_eight_games(habits: Habits) -> Int {
  [1, 2, 3, 4, 5, 6, 7, 8].sum(luck => play(luck, habits).seeds())
}

pub const fair = Habits { thorns: 1, nectar: 1, evicts: true }
pub const shrewd = Habits { ..fair, sheds: true, hosts_hermits: true }

test "shedding aphids sets a quarter more seeds, and hosting hermits a quarter more again" {
  set_time_limit(120s)
  shedding = seeds_in_eight_games(Habits { ..fair, sheds: true })
  expect 4 * shedding >= 5 * seeds_in_eight_games(fair) > 0
  expect 4 * seeds_in_eight_games(shrewd) >= 5 * shedding
}

test "a fair rent and a firm hand beat stinginess, neglect and overpaying" {
  set_time_limit(120s)
  best = seeds_in_eight_games(shrewd)
  expect 4 * best >= 5 * seeds_in_eight_games(Habits {})
  expect 4 * best >= 5 * seeds_in_eight_games(Habits { thorns: 3 })
  expect 4 * best >= 5 * seeds_in_eight_games(Habits { thorns: 1, nectar: 1 })
  expect 4 * best >= 5 * seeds_in_eight_games(Habits { thorns: 3, nectar: 3 })
}

// The sugar made and spent, the leaves eaten and the guards' branches, after twelve seasons.
fn first_twelve(luck: Int, habits: Habits) -> List<Int> {
  game = play(luck, habits, seasons: 12)
  eaten = game.ledger.sum(entry => entry.eaten)
  [game.purse.made, game.purse.spent, eaten, game.tree.branches_held(:guards)]
}

// These figures were taken from the game as it was before it had aphids.
test first_twelve {
  1, fair                     => [627, 584, 9, 19]
  2, fair                     => [612, 573, 10, 19]
  3, fair                     => [603, 564, 11, 18]
  4, fair                     => [623, 580, 9, 19]
  1, Habits { first_buds: 1 } => [329, 308, 66, 0]
  2, Habits { first_buds: 1 } => [242, 232, 85, 0]
}

// The sugar made and spent, the leaves eaten and the seeds set, in forty seasons.
fn whole_game(luck: Int, habits: Habits) -> List<Int> {
  game = play(luck, habits)
  [game.purse.made, game.purse.spent, game.ledger.sum(entry => entry.eaten), game.seeds()]
}

// These figures were taken from the game as it was before it had Prune.
test whole_game {
  1, shrewd                                       => [4343, 4152, 193, 916]
  2, shrewd                                       => [4344, 4133, 182, 1002]
  3, fair                                         => [3470, 3423, 310, 421]
  4, Habits { thorns: 3, nectar: 3, sheds: true } => [1005, 1005, 1, 0]
  5, Habits { first_buds: 1 }                     => [738, 730, 224, 36]
}
