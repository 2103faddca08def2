// The branches that have grown, and what is on each.
import json { Json }
import ./ants { AntCount, Colony, Nectar, Thorns }
import ./wood { Site, all_sites, parent, site_count, stems_from, trunk }

pub const max_leaves = 6

pub type Leaves = Int where 0 <= it <= max_leaves
pub type Blossom = bud | flower

pub data Tenants { colony: Colony, ants: AntCount }

// A branch has one place for tenants, so it can't belong to two colonies.
pub data Branch {
  leaves: Leaves = 0,
  thorns: Thorns = 0,
  nectar: Nectar = 0,
  blossom: Blossom? = none,
  tenants: Tenants? = none,
  has_aphids: Bool = false,
}

pub fn Branch.colony(self) -> Colony? { @tenants?.colony }

pub type Tree { pub readonly sites: List<Branch?> }
  claim @sites.size == site_count
  // The wood is all in one piece, since it has a trunk and every other branch grows from another.
  claim @sites[trunk] is not none
  claim every site in 1..site_count { @sites[site] is none or @sites[parent(site)] is not none }

pub Tree is Json

// A bare trunk.
pub fn Tree.new() -> Tree {
  var sites: List<Branch?> = List.filled(site_count, none)
  sites[trunk] = Branch {}
  Tree { sites }
}

pub fn Tree.has(self, site: Site) -> Bool { @sites[site] is not none }

pub fn Tree.colony_at(self, site: Site) -> Colony? { (try @sites[site]).colony() }

pub fn Tree.leaves_at(self, site: Site) -> Leaves { @sites[site]?.leaves else 0 }

pub fn Tree.has_aphids(self, site: Site) -> Bool { @sites[site]?.has_aphids else false }

// How many of this colony's ants live at a site.
pub fn Tree.ants_at(self, site: Site, colony: Colony) -> Int {
  tenants = @sites[site]?.tenants else return 0
  if tenants.colony == colony { tenants.ants } else { 0 }
}

pub fn Tree.grown_sites(self) -> List<Site> { all_sites().filter(site => @has(site)) }

pub fn Tree.branches_held(self, colony: Colony) -> Int {
  all_sites().count(site => @colony_at(site) == colony)
}

pub fn Tree.branches_with_aphids(self) -> Int { all_sites().count(site => @has_aphids(site)) }

pub fn Tree.leaves(self) -> Int { @sites.sum(branch => branch?.leaves else 0) }

pub fn Tree.nectar(self) -> Int { @sites.sum(branch => branch?.nectar else 0) }

// The rules and their claims both read a tree by the functions above, so a slip in one of those
// would fool both. This ties them to what's really on the branches.
pub proof fn is_read_truly(tree: Tree, site: Site, colony: Colony) {
  claim match tree.sites[site] {
    some(branch) => tree.has(site) and tree.leaves_at(site) == branch.leaves
    none => not tree.has(site) and tree.leaves_at(site) == 0
  }

  claim if tree.sites[site]?.tenants is some(tenants) and tenants.colony == colony {
    tree.colony_at(site) == colony and tree.ants_at(site, colony) == tenants.ants
  } else {
    tree.colony_at(site) != colony and tree.ants_at(site, colony) == 0
  }

  claim tree.has_aphids(site) == (tree.sites[site] is some(branch) and branch.has_aphids)
  claim tree.grown_sites() == all_sites().filter(it => tree.sites[it] is not none)
  claim tree.branches_held(colony) == tree.sites.count(it => it?.tenants?.colony == colony)
  claim tree.branches_with_aphids() == tree.sites.count(it => it?.has_aphids == true)
  claim tree.leaves() == all_sites().sum(it => tree.leaves_at(it))
  claim tree.nectar() == all_sites().sum(it => tree.sites[it]?.nectar else 0)
}

// The first place, from this one down to the trunk, that's a grown branch or a shoot on one.
pub fn Tree.foothold(self, site: Site) -> Site {
  claim stems_from(site, result) and @has(parent(result))
  claim every place: Site {
    if stems_from(site, place) and @has(parent(place)) { stems_from(result, place) }
  }

  decreases site

  if @has(parent(site)) { site } else { @foothold(parent(site)) }
}

// Grows a branch, or replaces the one that's there.
pub fn Tree.set(edit self, site: Site, take branch: Branch) {
  proved require @has(site) or @has(parent(site))
  claim @sites[site] == branch
  claim every other in 0..site_count { other == site or @sites[other] == old @sites[other] }

  @sites[site] = branch
}

// Takes off a branch, and with it every branch that would be left in the air.
pub fn Tree.cut_off(edit self, branch: Site) {
  proved require branch != trunk
  claim every site: Site {
    @sites[site] == if stems_from(site, branch) { none } else { old @sites[site] }
  }

  // A parent always comes before the branches that grow from it.
  for site in 1..site_count {
    if site == branch or @sites[parent(site)] is none { @sites[site] = none }
  }
}
