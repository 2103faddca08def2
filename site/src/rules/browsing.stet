// A giraffe's visit: it eats a leaf at a time, until its stings outweigh the leaves within reach.
import ./giraffe { Giraffe }
import ./swarm { Party, keeps_to_the_wood, muster, stings_after }
import ./tree { Branch, Tree }
import ./wood { Site, all_sites, tip }

pub data Visit {
  giraffe: Giraffe,
  swarm: List<Party>,
  // The leaves that were within reach when it came.
  leaves: Int,
  // The site of each leaf that it ate, in order.
  bites: List<Site>,
}

pub fn Visit.stings(self) -> Int { stings_after(@swarm, @bites.size) }

pub fn Visit.leaves_left(self) -> Int { @leaves - @bites.size }

// A giraffe works from the top down.
pub fn next_bite(tree: Tree, giraffe: Giraffe) -> Site? {
  claim if result is some(site) { giraffe.can_reach(site) and tree.leaves_at(site) > 0 }
  claim if result is none { giraffe.leaves_in_reach(tree) == 0 }

  all_sites()
    .filter(site => giraffe.can_reach(site) and tree.leaves_at(site) > 0)
    .max_by(site => tip(site).height)
}

pub fn eat_leaf(edit tree: Tree, site: Site) {
  require tree.leaves_at(site) > 0
  claim tree.colony_at(site) == (old tree).colony_at(site)
  claim tree.leaves_at(site) == (old tree).leaves_at(site) - 1
  claim every other: Site {
    other == site or tree.sites[other] == (old tree).sites[other]
  }

  branch = tree.sites[site] else panic("A site with leaves has a branch.")
  tree.set(site, Branch { ..branch, leaves: branch.leaves - 1 })
}

pub fn browse(edit tree: Tree, giraffe: Giraffe) -> Visit {
  // The visit's figures are true.
  claim result.leaves == giraffe.leaves_in_reach(old tree)
  claim result.leaves_left() == giraffe.leaves_in_reach(tree)

  // It goes when its stings outweigh the leaves within reach, or when there are none to eat.
  claim result.stings() > result.leaves_left() or result.leaves_left() == 0

  // It never takes a bite once they do.
  claim every eaten in 0..result.bites.size {
    stings_after(result.swarm, eaten) <= result.leaves - eaten
  }

  // Nothing beyond its reach is harmed.
  claim every site: Site {
    giraffe.can_reach(site) or tree.sites[site] == (old tree).sites[site]
  }

  claim every site: Site { tree.colony_at(site) == (old tree).colony_at(site) }
  claim result.swarm == muster(old tree, giraffe)
  claim every party in result.swarm { keeps_to_the_wood(party, old tree, giraffe) }

  swarm = muster(tree, giraffe)
  leaves = giraffe.leaves_in_reach(tree)
  var bites = List<Site>()
  while stings_after(swarm, bites.size) <= leaves - bites.size {
    invariant giraffe.leaves_in_reach(tree) == leaves - bites.size

    // Each bite so far was taken before the stings outweighed the leaves.
    invariant every eaten in 0..bites.size { stings_after(swarm, eaten) <= leaves - eaten }

    site = next_bite(tree, giraffe) else break
    eat_leaf(edit tree, site)
    bites.push(site)
  }

  Visit { giraffe, swarm, leaves, bites }
}
