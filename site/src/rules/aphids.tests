import random
import ./band { Band }
import ./game { Game }
import ./giraffe { Giraffe }
import ./helpers { aphid_sites, farmed, full_game, game_with, guarded, held, tree_of }
import ./places { branch, left_bough, limb, twig }
import ./swarm { stings_after }
import ./visitors { Visitors }

// Where the aphids are after a season, and the sugar that it made.
fn outcome(before: Game) -> (List<Site>, Int) {
  var game = copy before
  report = game.pass_season() else panic("The game isn't over.")
  (aphid_sites(game.tree), report.entry.made)
}

fn dry(colony: Colony) -> Branch { held(colony, 2, thorns: 1, leaves: 6) }

test "a flight settles on its branch, and spreads one fork in the next season" {
  var game = full_game([], visitors: Visitors { flight: [limb(1)] })
  expect outcome(game) == ([limb(1)], 189)
  _ = game.pass_season()
  next = full_game([(limb(1), game.tree.sites[limb(1)] else guarded)], season: 14)
  expect next.tree == game.tree
  expect outcome(next) == ([left_bough, limb(1), limb(2), branch(1), branch(2)], 92)
}

test "aphids die beside hermits before they can spread, and a flight can't settle there" {
  branches: List<(Site, Branch)> = [(limb(1), farmed), (branch(1), dry(:hermits))]
  expect outcome(full_game(branches, visitors: Visitors { flight: [twig(3)] })) == ([twig(3)], 189)
  expect outcome(full_game(branches, visitors: Visitors { flight: [twig(1)] })) == ([], 190)
}

test "aphids spread neither to borers nor to a bare branch" {
  game = full_game([
    (limb(1), farmed),
    (left_bough, dry(:borers)),
    (branch(2), Branch { ..guarded, leaves: 0 }),
  ])
  expect outcome(game) == ([limb(1), limb(2), branch(1)], 180)
}

test "a dry branch lures a band of hermits in time to kill the aphids beside it" {
  visitors = Visitors { band: Band { colony: :hermits, ants: 4 } }
  var game = full_game([(twig(5), farmed)], visitors: visitors)
  expect game.forecast()?.band_home is none
  expect outcome(game) == ([branch(3), twig(5), twig(6)], 187)
  game.spend(:dry_up, branch(3))
  expect outcome(game) == ([], 190)
  expect game.pass_season()?.entry.rent == 30
  expect game.tree.ants_at(branch(3), :hermits) == 2
}

test "a bull eats twelve leaves where every branch has aphids, and one where none has" {
  visitors = Visitors { giraffes: [Giraffe { stature: :bull, side: :left }] }
  game = full_game(all_sites().map(site => (site, farmed)), visitors: visitors)
  visit = game.forecast()?.visits.first() else panic("A bull is coming.")
  expect (stings_after(visit.swarm, 0), visit.leaves) == (30, 60)
  expect (visit.bites.size, visit.stings()) == (12, 51)
  expect outcome(game) == (all_sites(), 147)
  expect full_game([], visitors: visitors).forecast()?.entry.eaten == 1
}

test "aphids land in time to weaken the guards, and outlast a stripping until their next step" {
  visitors = Visitors { giraffes: [Giraffe { stature: :calf, side: :left }], flight: [limb(1)] }
  var game = game_with(tree_of([(limb(1), held(:guards, 1, leaves: 1))]), visitors: visitors)
    else panic("The game is lawful.")

  // Two stings would have saved the leaf.
  expect game.pass_season()?.entry.eaten == 1
  expect (game.tree.leaves(), aphid_sites(game.tree)) == (0, [limb(1)])
  expect outcome(game) == ([], 4)
}

test "aphids die on a branch that the guards lose" {
  nippers = Band { colony: :nippers, ants: 7 }
  expect outcome(full_game([(twig(16), farmed)], visitors: Visitors { band: nippers })) == ([], 190)
}

test "aphids make no difference to the contest, the breeding or the blossoms" (
  branches: List<(Site, Branch)>,
) {
  (with_aphids, without) = (
    tree_of(
      branches.map(
        ((site, it)) => (site, Branch { ..it, has_aphids: it.colony() == Colony.guards })
      )
    ),
    tree_of(branches.map(((site, it)) => (site, Branch { ..it, has_aphids: false }))),
  )
  reports = [with_aphids, without].map(
    tree => game_with(tree)?.forecast() else panic("The game is lawful.")
  )
  expect reports[0].settled.sites.map(it => it?.tenants)
    == reports[1].settled.sites.map(it => it?.tenants)
  expect reports[0].ripenings == reports[1].ripenings
}

// The step as the rules tell it, in three parts, with its own idea of which branches are joined.
fn slow_step(tree: Tree, flight: [Site]) -> List<Site> {
  var living = aphid_sites(tree).filter(site => slowly_suits(tree, site))
  for survivor in copy living {
    living.extend(neighbors(survivor).filter(site => slowly_suits(tree, site)))
  }

  living.extend(flight.filter(site => slowly_suits(tree, site)))
  all_sites().filter(site => living.has(site))
}

fn neighbors(site: Site) -> List<Site> {
  var near: List<Int> = [2 * site + 1, 2 * site + 2]
  if site > 0 {
    near.extend([(site - 1) / 2, if site % 2 == 1 { site + 1 } else { site - 1 }])
  }

  near.filter_map(it => Site.of(it))
}

fn slowly_suits(tree: Tree, site: Site) -> Bool {
  branch = tree.sites[site] else return false
  branch.tenants?.colony == Colony.guards
    and branch.leaves != 0
    and neighbors(site).all(it => tree.sites[it]?.tenants?.colony != Colony.hermits)
}

test "the step agrees with a slow one, on trees that are mostly the guards'" (
  seed: Int,
  flight: List<Site>,
) {
  var rng = random.new(seed), branches = List<(Site, Branch)>()
  for site in all_sites() {
    colony = if rng.below(4) == 0 { Colony.all[rng.below(4)] } else { Colony.guards }
    branch = Branch { ..held(colony, 2, leaves: rng.below(4)), has_aphids: rng.below(4) == 0 }
    if rng.below(8) > 0 { branches.push((site, branch)) }
  }

  tree = tree_of(branches)
  expect aphid_sites(after_aphids(tree, flight)) == slow_step(tree, flight)
}
