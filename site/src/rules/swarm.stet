// The ants that run to meet a giraffe.
import ./ants { AntCount, Colony }
import ./giraffe { Giraffe }
import ./tree { Tree }
import ./wood { Site, all_sites, is_walk, route, route_is_unavoidable, site_count }

// A giraffe eats this many leaves while an ant runs the length of one branch.
pub const leaves_per_branch_run = 6

// The ants of one branch. Their route begins at home, and ends within the giraffe's reach.
pub data Party { colony: Colony, ants: AntCount, has_aphids_at_home: Bool, route: List<Site> }
  where route.size > 0

// How many leaves the giraffe has eaten when the party gets to it.
pub fn Party.delay(self) -> Int {
  claim result == 6 * (@route.size - 1)

  (@route.size - 1) * leaves_per_branch_run
}

pub fn Party.stings(self) -> Int {
  claim result == match @colony {
    :guards => if @has_aphids_at_home { @ants } else { 2 * @ants }
    :nippers | :hermits => @ants
    :borers => 0
  }

  if @colony == :guards and @has_aphids_at_home { @ants } else { @ants * @colony.stings }
}

// The stings that a giraffe has taken by the time it has eaten this many leaves.
pub fn stings_after(swarm: [Party], eaten: Int) -> Int {
  claim result == swarm.filter(party => party.delay() <= eaten).sum(party => party.stings())

  swarm.sum(party => if party.delay() <= eaten { party.stings() } else { 0 })
}

// Ants cross their own branches and vacant ones, but not a rival's.
fn can_cross(tree: Tree, colony: Colony, site: Site) -> Bool {
  tree.has(site) and (tree.colony_at(site) else colony) == colony
}

// A walk to the giraffe, on grown wood that no rival holds.
pub spec fn is_clear_way(way: [Site], colony: Colony, tree: Tree, giraffe: Giraffe) -> Bool {
  way.size > 0 and giraffe.can_reach(way[way.size - 1]) and is_walk(way) and every site in way {
    tree.has(site) and (tree.colony_at(site) is none or tree.colony_at(site) == colony)
  }
}

// The party is a branch's real tenants, and its way is clear.
pub spec fn keeps_to_the_wood(party: Party, tree: Tree, giraffe: Giraffe) -> Bool {
  tree.ants_at(party.route[0], party.colony) == party.ants
    and party.has_aphids_at_home == tree.has_aphids(party.route[0])
    and is_clear_way(party.route, party.colony, tree, giraffe)
}

// Returns none if nobody at this site stings, or if they have no way through.
fn party_from(home: Site, tree: Tree, giraffe: Giraffe) -> Party? {
  claim if result is some(party) {
    party.route[0] == home and keeps_to_the_wood(party, tree, giraffe)
  }

  // Ants that can sting come if any route to the giraffe is clear, and they take the shortest.
  claim if tree.colony_at(home) is some(colony) and colony != :borers {
    every goal: Site {
      if is_clear_way(route(home, goal), colony, tree, giraffe) {
        result is some(party) and party.route.size <= route(home, goal).size
      }
    }
  }

  tenants = try tree.sites[home]?.tenants
  if tenants.colony.stings == 0 { return none }
  var nearest: Party? = none
  for goal in 0..site_count {
    invariant every tried in 0..goal {
      if is_clear_way(route(home, tried), tenants.colony, tree, giraffe) {
        nearest is some(party) and party.route.size <= route(home, tried).size
      }
    }

    if not giraffe.can_reach(goal) { continue }
    way = route(home, goal)
    if nearest is some(party) and party.route.size <= way.size { continue }
    if way.all(site => can_cross(tree, tenants.colony, site)) {
      nearest = Party {
        colony: tenants.colony,
        ants: tenants.ants,
        has_aphids_at_home: tree.has_aphids(home),
        route: way,
      }
    }
  }

  nearest
}

pub fn muster(tree: Tree, giraffe: Giraffe) -> List<Party> {
  claim every party in result { keeps_to_the_wood(party, tree, giraffe) }

  // No branch's ants are counted twice.
  claim every n in 1..result.size { result[n - 1].route[0] < result[n].route[0] }

  all_sites().filter_map(home => party_from(home, tree, giraffe))
}

// Ants that can sting all come if there's any clear way from their branch, however long or winding,
// and the way that they take is no longer.
pub proof fn nobody_stays_home(tree: Tree, giraffe: Giraffe, colony: Colony, way: [Site]) {
  require is_clear_way(way, colony, tree, giraffe)
  require tree.colony_at(way[0]) == colony and colony != :borers
  claim any party in muster(tree, giraffe) {
    party.route[0] == way[0] and party.route.size <= way.size
  }

  route_is_unavoidable(way)
  prove is_clear_way(route(way[0], way[way.size - 1]), colony, tree, giraffe)
}
