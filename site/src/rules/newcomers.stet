// Now and then a band of ants walks in from the grass, climbs the trunk and looks for a branch.
import ./ants { AntCount, Colony }
import ./contest { strength }
import ./tree { Branch, Tenants, Tree }
import ./wood { Site, all_sites, parent, route, trunk }

pub data Band { colony: Colony, ants: AntCount }

// How much stronger the band is than a branch's tenants, or none if it can't take the branch.
fn Band.advantage(self, tree: Tree, site: Site) -> Int? {
  branch = try tree.sites[site]
  if branch.colony() == @colony { return none }
  defense = branch.colony().map(holder => strength(tree, site, holder)) else 0
  lead = @ants * @colony.zeal(branch.nectar) - defense
  if lead > 0 { lead } else { none }
}

// The band takes the branch where its advantage is greatest. Returns none if it's turned away.
pub fn Band.move_in(self, edit tree: Tree) -> Site? {
  claim every site: Site { result == site or tree.sites[site] == (old tree).sites[site] }
  claim if result is some(site) { (old tree).has(site) and tree.colony_at(site) == @colony }

  site = try all_sites()
    .filter(site => @advantage(tree, site) is not none)
    .max_by(site => (@advantage(tree, site) else 0, site))
  branch = try tree.sites[site]
  ants = min(@ants, @colony.room(branch.thorns, branch.nectar))
  tree.set(site, Branch { ..branch, tenants: Tenants { colony: @colony, ants } })
  site
}

// Whichever branch a band picks, its way there from the trunk is all grown wood.
pub proof fn way_up_is_grown(tree: Tree, site: Site) {
  require tree.has(site)
  claim every step in route(trunk, site) { tree.has(step) }
  decreases site

  if site != trunk { way_up_is_grown(tree, parent(site)) }
}
