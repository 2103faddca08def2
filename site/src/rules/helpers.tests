import ./ants { AntCount, Colony, Nectar, Thorns }
import ./tree { Branch, Leaves, Tenants, Tree }
import ./wood { Site, parent, route, trunk }

// A tree with these branches, and bare wood wherever it's needed to hold them up.
pub fn tree_of(branches: [(Site, Branch)]) -> Tree {
  var tree = Tree()
  for (site, branch) in branches {
    for step in route(trunk, site) {
      if not tree.has(parent(step)) { panic("A route from the trunk passes each parent first.") }
      if step == site {
        tree.set(step, branch)
      } else if not tree.has(step) {
        tree.set(step, Branch {})
      }
    }
  }

  tree
}

pub fn held(
  colony: Colony,
  ants: AntCount,
  thorns: Thorns = 0,
  nectar: Nectar = 0,
  leaves: Leaves = 0,
) -> Branch {
  Branch { leaves, thorns, nectar, tenants: Tenants { colony, ants } }
}
