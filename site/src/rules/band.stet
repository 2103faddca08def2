// Now and then a band of ants walks in from the grass, climbs the trunk and looks for a branch.
import ./ants { AntCount, Colony }
import ./contest { defense_of, strength }
import ./tree { Branch, Tenants, Tree }
import ./wood { Site, all_sites, parent, route, trunk }

pub data Band { colony: Colony, ants: AntCount }

// How much stronger the band is than a branch's tenants, or none if it can't take the branch.
fn Band.advantage(self, tree: Tree, site: Site) -> Int? {
  branch = try tree.sites[site]
  if branch.colony() == @colony { return none }
  defense = branch.colony().map(holder => strength(tree, site, holder)) else 0
  lead = @ants * @colony.zeal(branch.nectar) - defense
  if lead > 0 { lead } else { none }
}

// How far the band outdoes a site's defense. It has no designs on its own colony's branches.
spec fn Band.lead(self, tree: Tree, site: Site) -> Int {
  branch = tree.sites[site] else return 0
  if tree.colony_at(site) == @colony { return 0 }
  @ants * @colony.zeal(branch.nectar) - defense_of(tree, site)
}

// Home is where its lead is greatest, and the last such site. It has none if it leads nowhere.
pub spec fn Band.chooses(self, home: Site?, tree: Tree) -> Bool {
  site = home else return every other: Site { @lead(tree, other) <= 0 }
  @lead(tree, site) > 0 and every other: Site {
    @lead(tree, other) < @lead(tree, site)
      or (@lead(tree, other) == @lead(tree, site) and other <= site)
  }
}

// A site with as many of the band as it has room for, in place of its tenants.
pub spec fn Band.lodged_in(self, site: Branch?) -> Branch? {
  branch = try site
  ants = min(@ants, @colony.room(branch.thorns, branch.nectar))
  Branch { ..branch, tenants: Tenants { colony: @colony, ants } }
}

// The band takes the branch where its advantage is greatest. Returns none if it's turned away.
pub fn Band.move_in(self, edit tree: Tree) -> Site? {
  claim @chooses(result, old tree)
  claim if result is some(site) { tree.sites[site] == @lodged_in((old tree).sites[site]) }
  claim every site: Site { result == site or tree.sites[site] == (old tree).sites[site] }
  claim if result is some(site) { (old tree).has(site) and tree.colony_at(site) == @colony }
  claim tree.leaves() == (old tree).leaves() and tree.nectar() == (old tree).nectar()

  site = try all_sites()
    .filter(site => @advantage(tree, site) is not none)
    .max_by(site => (@advantage(tree, site) else 0, site))
  branch = try tree.sites[site]
  ants = min(@ants, @colony.room(branch.thorns, branch.nectar))
  tree.set(site, Branch { ..branch, tenants: Tenants { colony: @colony, ants } })
  site
}

// Whichever branch a band picks, its way there from the trunk is all grown wood.
pub proof fn way_up_is_grown(tree: Tree, site: Site) {
  require tree.has(site)
  claim every step in route(trunk, site) { tree.has(step) }
  decreases site

  if site != trunk { way_up_is_grown(tree, parent(site)) }
}
