// Aphids thrive among the guards, who farm them, and can't live next door to hermits.
import ./ants { Colony }
import ./tree { Branch, Tree }
import ./wood { Site, all_sites, are_joined, site_count }

pub fn suits(tree: Tree, site: Site) -> Bool {
  claim result
    == (tree.colony_at(site) == Colony.guards and tree.leaves_at(site) >= 1 and every other: Site {
      not are_joined(other, site) or tree.colony_at(other) != Colony.hermits
    })

  tree.colony_at(site) == Colony.guards
    and tree.leaves_at(site) > 0
    and not all_sites().any(it => are_joined(it, site) and tree.colony_at(it) == Colony.hermits)
}

// A joined branch whose aphids will survive their step, if there is one.
pub fn survivors_beside(tree: Tree, site: Site) -> Site? {
  claim (result is not none) == is_beside_survivors(tree, site)
  claim if result is some(from) { are_joined(from, site) and survives(tree, from) }

  all_sites().first_where(it => are_joined(it, site) and tree.has_aphids(it) and suits(tree, it))
}

pub spec fn survives(tree: Tree, site: Site) -> Bool { tree.has_aphids(site) and suits(tree, site) }

pub spec fn is_beside_survivors(tree: Tree, site: Site) -> Bool {
  any other: Site { are_joined(other, site) and survives(tree, other) }
}

// A site has aphids if they survive there, spread there or settle there, and the rest is the same.
pub spec fn after_their_step(tree: Tree, flight: [Site], site: Site) -> Branch? {
  branch = try tree.sites[site]
  spreads = is_beside_survivors(tree, site) and suits(tree, site)
  settles = flight.has(site) and suits(tree, site)
  Branch { ..branch, has_aphids: survives(tree, site) or spreads or settles }
}

// Every branch is judged as the tree stood, so aphids that have just arrived go no farther.
pub fn after_aphids(tree: Tree, flight: [Site]) -> Tree {
  claim every site: Site { result.sites[site] == after_their_step(tree, flight, site) }
  claim result.leaves() == tree.leaves() and result.nectar() == tree.nectar()
  claim every site: Site { result.colony_at(site) == tree.colony_at(site) }
  claim are_aphids_in_bounds(result)
  claim arise_lawfully(tree, flight, result)

  var next = tree
  for site in 0..site_count {
    invariant every earlier in 0..site {
      next.sites[earlier] == after_their_step(tree, flight, earlier)
    }

    invariant every later in site..site_count { next.sites[later] == tree.sites[later] }

    branch = tree.sites[site] else continue
    is_exposed = branch.has_aphids or survivors_beside(tree, site) is not none or flight.has(site)
    next.set(site, Branch { ..branch, has_aphids: is_exposed and suits(tree, site) })
  }

  next
}

// Aphids appear only where the flight was bound, or beside some that were there and still are.
pub spec fn arise_lawfully(before: Tree, flight: [Site], after: Tree) -> Bool {
  every site: Site {
    if after.has_aphids(site) and not before.has_aphids(site) {
      flight.has(site) or any other: Site {
        are_joined(other, site) and before.has_aphids(other) and after.has_aphids(other)
      }
    }
  }
}

// Only guards' branches have aphids, and never one that's joined to a hermits' branch.
pub spec fn are_aphids_in_bounds(tree: Tree) -> Bool {
  every site: Site {
    if tree.has_aphids(site) {
      tree.colony_at(site) == Colony.guards and every other: Site {
        not are_joined(other, site) or tree.colony_at(other) != Colony.hermits
      }
    }
  }
}

pub type Turn = dies | spreads(from: Site) | lands

// A branch that loses or gains aphids in their step.
pub data AphidChange { site: Site, turn: Turn }

// What the step did, for the outlook, the marks and the replay.
pub fn aphid_changes(before: Tree, after: Tree) -> List<AphidChange> {
  claim result.map(it => it.site)
    == all_sites().filter(site => before.has_aphids(site) != after.has_aphids(site))
  claim every change in result {
    match change.turn {
      :dies => before.has_aphids(change.site)
      :spreads(from) =>
        after.has_aphids(change.site) and are_joined(from, change.site) and survives(before, from)
      :lands => after.has_aphids(change.site) and not is_beside_survivors(before, change.site)
    }
  }

  all_sites()
    .filter(site => before.has_aphids(site) != after.has_aphids(site))
    .map(site => AphidChange { site, turn: turn_at(site, before) })
}

fn turn_at(site: Site, before: Tree) -> Turn {
  if before.has_aphids(site) { return :dies }
  if survivors_beside(before, site) is some(from) { :spreads(from) } else { :lands }
}
