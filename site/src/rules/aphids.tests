import random
import ./game { Game }
import ./helpers { aphid_sites, farmed, full_game, guarded, held, tree_of }
import ./newcomers { Band }
import ./visitors { Visitors }

// Limb n is site n + 2, branch n is site n + 6, and twig n is site n + 14.

// Where the aphids are after a season.
fn outcome(before: Game) -> List<Site> {
  var game = copy before
  _ = game.pass_season()
  aphid_sites(game.tree)
}

fn dry(colony: Colony) -> Branch { held(colony, 2, thorns: 1, leaves: 6) }

test "a flight settles on its branch, and spreads one fork in the next season" {
  var game = full_game([], visitors: Visitors { flight: [3] })
  expect outcome(game) == [3]
  _ = game.pass_season()
  next = full_game([(3, game.tree.sites[3] else guarded)], season: 14)
  expect next.tree == game.tree
  expect outcome(next) == [1, 3, 4, 7, 8]
}

test "aphids die beside hermits before they can spread, and a flight can't settle there" {
  branches: List<(Site, Branch)> = [(3, farmed), (7, dry(:hermits))]
  expect outcome(full_game(branches, visitors: Visitors { flight: [17] })) == [17]
  expect outcome(full_game(branches, visitors: Visitors { flight: [15] })) == []
}

test "aphids spread neither to borers nor to a bare branch" {
  game = full_game([(3, farmed), (1, dry(:borers)), (8, Branch { ..guarded, leaves: 0 })])
  expect outcome(game) == [3, 4, 7]
}

test "a dry branch lures a band of hermits in time to kill the aphids beside it" {
  visitors = Visitors { band: Band { colony: :hermits, ants: 4 } }
  var game = full_game([(19, farmed)], visitors: visitors)
  expect game.forecast()?.newcomers_home is none
  expect outcome(game) == [9, 19, 20]
  game.spend(:less_nectar, 9)
  expect outcome(game) == []
  expect game.pass_season()?.entry.rent == 30
  expect game.tree.ants_at(9, :hermits) == 2
}

// The step as the rules tell it, in three parts, with its own idea of which branches are joined.
fn slow_step(tree: Tree, flight: [Site]) -> List<Site> {
  var living = aphid_sites(tree).filter(site => slowly_suits(tree, site))
  for survivor in copy living {
    living.extend(neighbors(survivor).filter(site => slowly_suits(tree, site)))
  }

  living.extend(flight.filter(site => slowly_suits(tree, site)))
  all_sites().filter(site => living.has(site))
}

fn neighbors(site: Site) -> List<Site> {
  var near: List<Int> = [2 * site + 1, 2 * site + 2]
  if site > 0 {
    near.extend([(site - 1) / 2, if site % 2 == 1 { site + 1 } else { site - 1 }])
  }

  near.filter_map(it => Site.of(it))
}

fn slowly_suits(tree: Tree, site: Site) -> Bool {
  branch = tree.sites[site] else return false
  branch.tenants?.colony == Colony.guards
    and branch.leaves != 0
    and neighbors(site).all(it => tree.sites[it]?.tenants?.colony != Colony.hermits)
}

test "the step agrees with a slow one, on trees that are mostly the guards'" (
  seed: Int,
  flight: List<Site>,
) {
  var rng = random.new(seed), branches = List<(Site, Branch)>()
  for site in all_sites() {
    colony = if rng.below(4) == 0 { Colony.all[rng.below(4)] } else { Colony.guards }
    branch = Branch { ..held(colony, 2, leaves: rng.below(4)), has_aphids: rng.below(4) == 0 }
    if rng.below(8) > 0 { branches.push((site, branch)) }
  }

  tree = tree_of(branches)
  expect aphid_sites(after_aphids(tree, flight)) == slow_step(tree, flight)
}
