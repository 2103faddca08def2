import json
import ./ants { AntCount, Colony, Nectar, Thorns }
import ./game { Game }
import ./purse { Purse }
import ./tree { Branch, Leaves, Tenants, Tree }
import ./visitors { Visitors }
import ./wood { Site, parent, route, trunk }

// A tree with these branches, and bare wood wherever it's needed to hold them up.
pub fn tree_of(branches: [(Site, Branch)]) -> Tree {
  var tree = Tree()
  for (site, branch) in branches {
    for step in route(trunk, site) {
      if not tree.has(parent(step)) { panic("A route from the trunk passes each parent first.") }
      if step == site {
        tree.set(step, branch)
      } else if not tree.has(step) {
        tree.set(step, Branch {})
      }
    }
  }

  tree
}

pub fn held(
  colony: Colony,
  ants: AntCount,
  thorns: Thorns = 0,
  nectar: Nectar = 0,
  leaves: Leaves = 0,
) -> Branch {
  Branch { leaves, thorns, nectar, tenants: Tenants { colony, ants } }
}

// A game's fields, without its claims.
data Unchecked { luck: Int, tree: Tree, purse: Purse, visitors: Visitors }
Unchecked is json.Json

// The game that's read from a save with this tree and these visitors, unless that's refused.
pub fn game_with(tree: Tree, visitors: Visitors = Visitors {}) -> Game? {
  json.try_decode<Game>(json.encode(Unchecked { luck: 1, tree, purse: Purse(30), visitors }))
}
