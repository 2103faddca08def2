// Each season the colonies contest every branch at once, and the winners breed.
import ./ants { Colony }
import ./tree { Branch, Tenants, Tree }
import ./wood { Site, all_sites, are_joined, site_count }

// How many ants a branch can gain or lose in a season.
const pace_of_breeding = 2

// The ants that a colony can put on a branch: those that live there, and half of those on each
// branch that's joined to it.
fn fighters(tree: Tree, site: Site, colony: Colony) -> Int {
  claim result >= 0
  claim if result > 0 { is_at_or_beside(tree, site, colony) }

  var count = tree.ants_at(site, colony)
  for other in all_sites() {
    if are_joined(other, site) { count += tree.ants_at(other, colony) / 2 }
  }

  count
}

pub spec fn is_at_or_beside(tree: Tree, site: Site, colony: Colony) -> Bool {
  any other: Site {
    tree.colony_at(other) == colony and (other == site or are_joined(other, site))
  }
}

// How strongly a colony claims a branch.
pub fn strength(tree: Tree, site: Site, colony: Colony) -> Int {
  spec helpers =
    all_sites().filter(it => are_joined(it, site)).sum(it => tree.ants_at(it, colony) / 2)
  claim result == match tree.sites[site] {
    some(branch) => (tree.ants_at(site, colony) + helpers) * colony.zeal(branch.nectar)
    none => 0
  }

  claim result >= 0
  claim if result > 0 { is_at_or_beside(tree, site, colony) }

  branch = tree.sites[site] else return 0
  fighters(tree, site, colony) * colony.zeal(branch.nectar)
}

// The strength that a challenger has to beat.
pub spec fn defense_of(tree: Tree, site: Site) -> Int {
  if tree.colony_at(site) is some(tenant) { strength(tree, site, tenant) } else { 0 }
}

spec fn rank(colony: Colony) -> Int {
  match colony {
    :guards => 1
    :nippers => 2
    :hermits => 3
    :borers => 4
  }
}

// The colony that will hold a branch after the contest. Its tenants win a tie.
pub fn victor(tree: Tree, site: Site) -> Colony? {
  claim if result is some(colony) { is_at_or_beside(tree, site, colony) }
  claim if result is some(colony) {
    every rival: Colony { strength(tree, site, rival) <= strength(tree, site, colony) }
  }

  // A branch is vacant only if nobody claims it, and tenants lose only to a stronger colony.
  claim if result is none {
    every colony: Colony { strength(tree, site, colony) == 0 }
  }

  claim if result != tree.colony_at(site) {
    result is some(colony) and strength(tree, site, colony) > defense_of(tree, site)
  }

  // Of challengers that tie, the one that's first in the pecking order wins.
  claim if result is some(colony) and result != tree.colony_at(site) {
    every rival: Colony {
      strength(tree, site, rival) < strength(tree, site, colony) or rank(colony) <= rank(rival)
    }
  }

  holder = tree.colony_at(site)
  defense = holder.map(colony => strength(tree, site, colony)) else 0
  strongest = try Colony.all.max_by(colony => strength(tree, site, colony))
  if strength(tree, site, strongest) > defense { strongest } else { holder }
}

// The victor's ants, which breed or dwindle toward the room that the branch has for them.
fn settled(branch: Branch, colony: Colony, ants: Int) -> Tenants {
  room = colony.room(branch.thorns, branch.nectar)
  Tenants { colony, ants: room.clamp(ants - pace_of_breeding, ants + pace_of_breeding) }
}

// The victor holds this site, with as near its room as two births or two deaths can bring it.
spec fn goes_to_victor(site: Site, before: Tree, after: Branch?) -> Bool {
  branch = after else return not before.has(site)
  tenants = branch.tenants else return victor(before, site) is none
  room = tenants.colony.room(branch.thorns, branch.nectar)
  had = before.ants_at(site, tenants.colony)
  victor(before, site) == tenants.colony
    and tenants.ants == if had < room { min(had + 2, room) } else { max(had - 2, room) }
}

pub fn after_contest(tree: Tree) -> Tree {
  // Every branch is fought over as the tree stood, whatever has become of the others.
  claim every site: Site { goes_to_victor(site, tree, result.sites[site]) }

  // A colony only gains a branch that is joined to one that it held.
  claim every site: Site {
    if result.colony_at(site) is some(colony) { is_at_or_beside(tree, site, colony) }
  }

  // The fighting does the tree itself no harm.
  claim result.leaves() == tree.leaves() and result.nectar() == tree.nectar()
  claim every site: Site {
    differs_only_in_tenants(result.sites[site], tree.sites[site])
  }

  var next = tree
  for site in 0..site_count {
    invariant every earlier in 0..site { goes_to_victor(earlier, tree, next.sites[earlier]) }
    invariant every later in site..site_count { next.sites[later] == tree.sites[later] }
    invariant every other: Site {
      differs_only_in_tenants(next.sites[other], tree.sites[other])
    }

    branch = tree.sites[site] else continue
    colony = victor(tree, site) else continue
    next.set(site, Branch {
      ..branch,
      tenants: settled(branch, colony, tree.ants_at(site, colony)),
    })
  }

  next
}

spec fn differs_only_in_tenants(after: Branch?, before: Branch?) -> Bool {
  match (after, before) {
    (some(a), some(b)) => a == Branch { ..b, tenants: a.tenants }
    else => after == before
  }
}
