// The ants that run to meet a giraffe.
import ./ants { AntCount, Colony }
import ./giraffe { Giraffe }
import ./tree { Tree }
import ./wood { Site, all_sites, is_walk, route, site_count }

// A giraffe eats this many leaves while an ant runs the length of one branch.
pub const leaves_per_branch_run = 6

// The ants of one branch. Their route begins at home, and ends within the giraffe's reach.
pub data Party { colony: Colony, ants: AntCount, route: List<Site> } where route.size > 0

// How many leaves the giraffe has eaten when the party gets to it.
pub fn Party.delay(self) -> Int { (@route.size - 1) * leaves_per_branch_run }

pub fn Party.stings(self) -> Int { @ants * @colony.stings }

// The stings that a giraffe has taken by the time it has eaten this many leaves.
pub fn stings_after(swarm: [Party], eaten: Int) -> Int {
  swarm.sum(party => if party.delay() <= eaten { party.stings() } else { 0 })
}

// Ants cross their own branches and vacant ones, but not a rival's.
fn can_cross(tree: Tree, colony: Colony, site: Site) -> Bool {
  tree.has(site) and (tree.colony_at(site) else colony) == colony
}

// The party is a branch's real tenants, and walks to the giraffe on grown wood that no rival holds.
pub spec fn keeps_to_the_wood(party: Party, tree: Tree, giraffe: Giraffe) -> Bool {
  tree.ants_at(party.route[0], party.colony) == party.ants
    and giraffe.can_reach(party.route[party.route.size - 1])
    and is_walk(party.route)
    and every site in party.route {
      tree.has(site) and (tree.colony_at(site) is none or tree.colony_at(site) == party.colony)
    }
}

// Returns none if nobody at this site stings, or if they have no way through.
fn party_from(home: Site, tree: Tree, giraffe: Giraffe) -> Party? {
  claim if result is some(party) {
    party.route[0] == home and keeps_to_the_wood(party, tree, giraffe)
  }

  // Ants that can sting never stand by while a giraffe is at their own branch.
  claim if giraffe.can_reach(home) and tree.colony_at(home) is some(colony) and colony != :borers {
    result is some(party) and party.delay() == 0
  }

  tenants = try tree.sites[home]?.tenants
  if tenants.colony.stings == 0 { return none }
  var nearest: Party? = none
  for goal in 0..site_count {
    invariant if home < goal and giraffe.can_reach(home) {
      nearest is some(party) and party.route.size == 1
    }

    if not giraffe.can_reach(goal) { continue }
    way = route(home, goal)
    if nearest is some(party) and party.route.size <= way.size { continue }
    if way.all(site => can_cross(tree, tenants.colony, site)) {
      nearest = Party { colony: tenants.colony, ants: tenants.ants, route: way }
    }
  }

  nearest
}

pub fn muster(tree: Tree, giraffe: Giraffe) -> List<Party> {
  claim every party in result { keeps_to_the_wood(party, tree, giraffe) }

  // No branch's ants are counted twice.
  claim every n in 1..result.size { result[n - 1].route[0] < result[n].route[0] }

  all_sites().filter_map(home => party_from(home, tree, giraffe))
}
