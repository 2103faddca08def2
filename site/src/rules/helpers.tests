import json
import ./ants { AntCount, Colony, Nectar, Thorns }
import ./game { Entry, Game }
import ./purse { Purse }
import ./tree { Branch, Leaves, Tenants, Tree }
import ./visitors { Visitors }
import ./wood { Site, all_sites, parent, route, trunk }

// A tree with these branches, and bare wood wherever it's needed to hold them up.
pub fn tree_of(branches: [(Site, Branch)]) -> Tree {
  var tree = Tree()
  for (site, branch) in branches {
    for step in route(trunk, site) {
      if not tree.has(parent(step)) { panic("A route from the trunk passes each parent first.") }
      if step == site {
        tree.set(step, branch)
      } else if not tree.has(step) {
        tree.set(step, Branch {})
      }
    }
  }

  tree
}

pub fn held(
  colony: Colony,
  ants: AntCount,
  thorns: Thorns = 0,
  nectar: Nectar = 0,
  leaves: Leaves = 0,
) -> Branch {
  Branch { leaves, thorns, nectar, tenants: Tenants { colony, ants } }
}

// A game's fields, without its claims.
data Unchecked { luck: Int, tree: Tree, purse: Purse, visitors: Visitors, ledger: List<Entry> }
Unchecked is json.Json

// The game that's read from a save with this tree and these visitors, unless that's refused.
pub fn game_with(
  tree: Tree,
  visitors: Visitors = Visitors {},
  season: Int = 1,
  sugar: Int = 30,
) -> Game? {
  var purse = Purse(30)
  purse.spend(30 - sugar)
  ledger = List.filled(season - 1, Entry { made: 0, rent: 0, eaten: 0, seeds: 0 })
  json.try_decode<Game>(json.encode(Unchecked { luck: 1, tree, purse, visitors, ledger }))
}

pub const guarded = held(:guards, 3, thorns: 1, nectar: 1, leaves: 6)
pub const farmed = Branch { ..guarded, has_aphids: true }

// A game with 20 sugar and a full tree, whose branches are all `guarded` but for these.
pub fn full_game(
  branches: [(Site, Branch)],
  visitors: Visitors = Visitors {},
  season: Int = 13,
) -> Game {
  tree = tree_of(all_sites().map(site => (site, guarded)) + branches)
  game_with(tree, visitors: visitors, season: season, sugar: 20) else panic("The game is lawful.")
}

pub fn aphid_sites(tree: Tree) -> List<Site> { all_sites().filter(site => tree.has_aphids(site)) }

// A game with this tree and these visitors, less any aphids that no save could hold.
pub fn lawful_game(branches: [(Site, Branch)], visitors: Visitors) -> Game? {
  tree = tree_of(branches.map(((site, branch)) => {
    (site, Branch { ..branch, has_aphids: branch.has_aphids and branch.colony() == Colony.guards })
  }))

  var flight = tree.grown_sites().filter(site => visitors.flight.has(site))
  flight.truncate(3)
  game_with(tree, visitors: Visitors { ..visitors, flight })
}
