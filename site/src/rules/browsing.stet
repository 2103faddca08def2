// A giraffe's visit: it eats a leaf at a time, until its stings outweigh the leaves within reach.
import ./giraffe { Giraffe }
import ./swarm { Party, keeps_to_the_wood, muster, stings_after }
import ./tree { Branch, Tree }
import ./wood { Site, all_sites, tip }

pub data Visit {
  giraffe: Giraffe,
  // The tree as it was when the giraffe came.
  found: Tree,
  swarm: List<Party>,
  // The leaves that were within reach when it came.
  leaves: Int,
  // The site of each leaf that it ate, in order.
  bites: List<Site>,
}

pub fn Visit.stings(self) -> Int {
  spec arrived = @swarm.filter(party => party.route.size - 1 <= @bites.size / 6)
  claim result == arrived.sum(party => party.stings())

  stings_after(@swarm, @bites.size)
}

pub fn Visit.leaves_left(self) -> Int { @leaves - @bites.size }

// The visit's figures are true of the tree that it found, and of the tree `after` it.
pub spec fn Visit.is_true(self, after: Tree) -> Bool {
  @swarm == muster(@found, @giraffe)
    and @leaves == @giraffe.leaves_in_reach(@found)
    and @leaves_left() == @giraffe.leaves_in_reach(after)
}

// It goes when its stings outweigh the leaves within reach, or when there are none to eat, and it
// never takes a bite once they do.
pub spec fn Visit.ends_when_outweighed(self) -> Bool {
  (@stings() > @leaves_left() or @leaves_left() == 0)
    and every eaten in 0..@bites.size { stings_after(@swarm, eaten) <= @leaves - eaten }
}

// Each bite is within reach and costs its branch one leaf, and nothing else changes.
pub spec fn Visit.costs_only_its_bites(self, after: Tree) -> Bool {
  @bites.all(site => @giraffe.can_reach(site)) and every site: Site {
    differs_only_in_leaves(after.sites[site], @found.sites[site])
      and after.leaves_at(site) == @found.leaves_at(site) - @bites.count(it => it == site)
  }
}

pub spec fn differs_only_in_leaves(after: Branch?, before: Branch?) -> Bool {
  match (after, before) {
    (some(a), some(b)) => a == Branch { ..b, leaves: a.leaves }
    else => after == before
  }
}

// It never passes over a leaf for a lower one.
pub spec fn Visit.takes_the_highest(self, after: Tree) -> Bool {
  (every site in @bites { has_nothing_above(site, after, @giraffe) })
    and every n in 1..@bites.size { tip(@bites[n]).height <= tip(@bites[n - 1]).height }
}

// No leaf within reach is higher than this site.
spec fn has_nothing_above(site: Site, tree: Tree, giraffe: Giraffe) -> Bool {
  every other: Site {
    if giraffe.can_reach(other) and tree.leaves_at(other) > 0 {
      tip(other).height <= tip(site).height
    }
  }
}

// A giraffe works from the top down.
pub fn next_bite(tree: Tree, giraffe: Giraffe) -> Site? {
  claim if result is some(site) { giraffe.can_reach(site) and tree.leaves_at(site) > 0 }
  claim if result is none { giraffe.leaves_in_reach(tree) == 0 }
  claim if result is some(site) { has_nothing_above(site, tree, giraffe) }

  all_sites()
    .filter(site => giraffe.can_reach(site) and tree.leaves_at(site) > 0)
    .max_by(site => tip(site).height)
}

pub fn eat_leaf(edit tree: Tree, site: Site) {
  require tree.leaves_at(site) > 0
  claim tree.colony_at(site) == (old tree).colony_at(site)
  claim tree.leaves_at(site) == (old tree).leaves_at(site) - 1
  claim differs_only_in_leaves(tree.sites[site], (old tree).sites[site])
  claim tree.leaves() == (old tree).leaves() - 1 and tree.nectar() == (old tree).nectar()
  claim every giraffe: Giraffe {
    if giraffe.can_reach(site) {
      giraffe.leaves_in_reach(tree) == giraffe.leaves_in_reach(old tree) - 1
    }
  }

  claim every other: Site {
    other == site or tree.sites[other] == (old tree).sites[other]
  }

  branch = tree.sites[site] else panic("A site with leaves has a branch.")
  tree.set(site, Branch { ..branch, leaves: branch.leaves - 1 })
}

pub fn browse(edit tree: Tree, giraffe: Giraffe) -> Visit {
  claim result.giraffe == giraffe and result.found == old tree
  claim result.is_true(tree)
  claim result.ends_when_outweighed()
  claim result.costs_only_its_bites(tree)
  claim result.takes_the_highest(tree)
  claim tree.leaves() == (old tree).leaves() - result.bites.size
  claim tree.nectar() == (old tree).nectar()
  claim every site: Site { tree.colony_at(site) == (old tree).colony_at(site) }
  claim every party in result.swarm { keeps_to_the_wood(party, old tree, giraffe) }

  found = copy tree
  swarm = muster(tree, giraffe)
  leaves = giraffe.leaves_in_reach(tree)
  var bites = List<Site>()
  while stings_after(swarm, bites.size) <= leaves - bites.size {
    // The loop's condition counts the leaves that are really left within reach.
    invariant giraffe.leaves_in_reach(tree) == leaves - bites.size
    invariant tree.leaves() == found.leaves() - bites.size
    invariant every bite in bites { has_nothing_above(bite, tree, giraffe) }
    invariant every other: Site {
      differs_only_in_leaves(tree.sites[other], found.sites[other])
        and tree.leaves_at(other) == found.leaves_at(other) - bites.count(it => it == other)
    }

    // Each bite so far was taken before the stings outweighed the leaves.
    invariant every eaten in 0..bites.size { stings_after(swarm, eaten) <= leaves - eaten }

    site = next_bite(tree, giraffe) else break
    eat_leaf(edit tree, site)
    bites.push(site)
  }

  Visit { giraffe, found, swarm, leaves, bites }
}
