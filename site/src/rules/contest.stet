// Each season the colonies contest every branch at once, and the winners breed.
import ./ants { Colony }
import ./tree { Branch, Tenants, Tree }
import ./wood { Site, all_sites, are_joined, site_count }

// How many ants a branch can gain or lose in a season.
const pace_of_breeding = 2

// The ants that a colony can put on a branch: those that live there, and half of those on each
// branch that's joined to it.
fn fighters(tree: Tree, site: Site, colony: Colony) -> Int {
  claim result >= 0
  claim if result > 0 { is_at_or_beside(tree, site, colony) }

  var count = tree.ants_at(site, colony)
  for other in all_sites() {
    if are_joined(other, site) { count += tree.ants_at(other, colony) / 2 }
  }

  count
}

pub spec fn is_at_or_beside(tree: Tree, site: Site, colony: Colony) -> Bool {
  any other: Site {
    tree.colony_at(other) == colony and (other == site or are_joined(other, site))
  }
}

// How strongly a colony claims a branch.
pub fn strength(tree: Tree, site: Site, colony: Colony) -> Int {
  claim result >= 0
  claim if result > 0 { is_at_or_beside(tree, site, colony) }

  branch = tree.sites[site] else return 0
  fighters(tree, site, colony) * colony.zeal(branch.nectar)
}

// The colony that will hold a branch after the contest. Its tenants win a tie.
pub fn victor(tree: Tree, site: Site) -> Colony? {
  claim if result is some(colony) { is_at_or_beside(tree, site, colony) }
  claim if result is some(colony) {
    every rival: Colony { strength(tree, site, rival) <= strength(tree, site, colony) }
  }

  holder = tree.colony_at(site)
  defense = holder.map(colony => strength(tree, site, colony)) else 0
  strongest = try Colony.all.max_by(colony => strength(tree, site, colony))
  if strength(tree, site, strongest) > defense { strongest } else { holder }
}

// The victor's ants, which breed or dwindle toward the room that the branch has for them.
fn settled(branch: Branch, colony: Colony, ants: Int) -> Tenants {
  room = colony.room(branch.thorns, branch.nectar)
  Tenants { colony, ants: room.clamp(ants - pace_of_breeding, ants + pace_of_breeding) }
}

pub fn after_contest(tree: Tree) -> Tree {
  // A colony only gains a branch that is joined to one that it held.
  claim every site: Site {
    if result.colony_at(site) is some(colony) { is_at_or_beside(tree, site, colony) }
  }

  // The fighting does the tree itself no harm.
  claim every site: Site {
    differs_only_in_tenants(result.sites[site], tree.sites[site])
  }

  var next = tree
  for site in 0..site_count {
    invariant every other: Site {
      differs_only_in_tenants(next.sites[other], tree.sites[other])
    }

    branch = tree.sites[site] else continue
    colony = victor(tree, site) else continue
    next.set(site, Branch {
      ..branch,
      tenants: settled(branch, colony, tree.ants_at(site, colony)),
    })
  }

  next
}

spec fn differs_only_in_tenants(after: Branch?, before: Branch?) -> Bool {
  match (after, before) {
    (some(a), some(b)) => a == Branch { ..b, tenants: a.tenants }
    else => after == before
  }
}
