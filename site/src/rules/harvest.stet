// The close of a season: blossoms ripen, leaves make sugar, and the rent is paid.
import ./ants { Colony }
import ./calendar { Weather }
import ./purse { Purse, Sugar }
import ./tree { Branch, Tree }
import ./wood { Site, all_sites, site_count }

// Green bark makes a little sugar, so a stripped tree can always recover.
pub const sugar_from_bark = 4

pub type Fate = opened | nipped | seeded(seeds: Size)

pub data Ripening { site: Site, fate: Fate }

pub fn Ripening.seeds(self) -> Size {
  if @fate is :seeded(seeds) { seeds } else { 0 }
}

// A flower sets a seed for each leaf on its branch. Wood that borers have riddled sets half as many
// again, as a tree under stress does.
fn fate_of(branch: Branch) -> Fate? {
  claim (result is none) == (branch.blossom is none)
  claim if result is some(fate) { (fate == :nipped) == (branch.colony() == Colony.nippers) }
  claim if result is some(:seeded(seeds)) {
    branch.blossom is some(:flower)
      and branch.colony() != Colony.nippers
      and branch.leaves <= seeds <= branch.leaves * 3 / 2
  }

  match (try branch.blossom, branch.colony()) {
    (_, some(:nippers)) => :nipped
    (:bud, _) => :opened
    (:flower, some(:borers)) => :seeded(branch.leaves * 3 / 2)
    (:flower, _) => :seeded(branch.leaves)
  }
}

// The seeds that a site sets.
pub spec fn crop(site: Branch?) -> Int {
  branch = site else return 0
  if branch.blossom is not some(:flower) or branch.colony() == Colony.nippers { return 0 }
  branch.leaves + (if branch.colony() == Colony.borers { branch.leaves / 2 } else { 0 })
}

// A bud that nippers spare is now a flower, any other blossom is gone, and the rest is the same.
pub spec fn ripened(site: Branch?) -> Branch? {
  branch = try site
  opens = branch.blossom is some(:bud) and branch.colony() != Colony.nippers
  Branch { ..branch, blossom: if opens { :flower } else { none } }
}

// What becomes of each of a tree's blossoms.
pub spec fn fates(tree: Tree) -> [Ripening] { all_sites().filter_map(it => ripening_at(tree, it)) }

spec fn ripening_at(tree: Tree, site: Site) -> Ripening? {
  Ripening { site, fate: try fate_of(try tree.sites[site]) }
}

pub fn ripen(edit tree: Tree) -> List<Ripening> {
  claim result == fates(old tree)
  claim result.size <= site_count and result.all(it => it.seeds() <= 9)
  claim result.sum(it => it.seeds()) == (old tree).sites.sum(crop)
  claim every site: Site { tree.sites[site] == ripened((old tree).sites[site]) }
  claim tree.leaves() == (old tree).leaves() and tree.nectar() == (old tree).nectar()
  claim every site: Site { tree.colony_at(site) == (old tree).colony_at(site) }

  // It makes no difference to the sugar or the rent, which are worked out after it.
  claim every weather: Weather { sunlight(tree, weather) == sunlight(old tree, weather) }
  claim every site: Site { nectar_before(tree, site) == nectar_before(old tree, site) }

  var ripenings = List<Ripening>()
  for site in 0..site_count {
    invariant every later in site..site_count { tree.sites[later] == (old tree).sites[later] }
    invariant ripenings == all_sites()[..site].filter_map(it => ripening_at(old tree, it))

    branch = tree.sites[site] else continue
    fate = fate_of(branch) else continue
    tree.set(site, Branch { ..branch, blossom: if fate == :opened { :flower } else { none } })
    ripenings.push(Ripening { site, fate })
  }

  ripenings
}

// A leaf makes one sugar in the rains, and it takes two in a dry season. Borers drink one from
// each of their branches, and so do aphids.
pub fn sunlight(tree: Tree, weather: Weather) -> Sugar {
  spec leaves_per_sugar = if weather is :long_rains | :short_rains { 1 } else { 2 }
  spec borers = all_sites().count(site => tree.colony_at(site) == Colony.borers)
  spec aphids = all_sites().count(site => tree.has_aphids(site))
  claim result == max(4, 4 + tree.leaves() / leaves_per_sugar - borers - aphids)

  sugar_from_bark + sap(tree, weather) - lost_to_aphids(tree, weather)
}

// The leaves' sugar that the borers leave.
fn sap(tree: Tree, weather: Weather) -> Sugar {
  from_leaves = if weather.is_wet { tree.leaves() } else { tree.leaves() / 2 }
  max(0, from_leaves - tree.branches_held(:borers))
}

// How much more sugar the same tree would make if it had no aphids.
pub fn lost_to_aphids(tree: Tree, weather: Weather) -> Sugar {
  min(tree.branches_with_aphids(), sap(tree, weather))
}

// Refills the nectar for the next season, at one sugar a drop, from the trunk outward. A drop that
// can't be paid for dries up.
pub fn pay_rent(edit tree: Tree, edit purse: Purse) {
  claim purse.spent == (old purse).spent + tree.nectar() and purse.made == (old purse).made
  claim tree.nectar() == min((old tree).nectar(), (old purse).sugar())
  claim tree.leaves() == (old tree).leaves()
  claim every site: Site { tree.colony_at(site) == (old tree).colony_at(site) }
  claim every site: Site {
    tree.sites[site] == refilled(old tree, site, (old purse).sugar())
  }

  for site in 0..site_count {
    invariant every earlier in 0..site {
      tree.sites[earlier] == refilled(old tree, earlier, (old purse).sugar())
    }

    invariant every later in site..site_count { tree.sites[later] == (old tree).sites[later] }
    invariant purse.spent == (old purse).spent + nectar_before(tree, site)
    invariant nectar_before(tree, site) == min(nectar_before(old tree, site), (old purse).sugar())

    branch = tree.sites[site] else continue
    nectar = min(branch.nectar, purse.sugar())
    purse.spend(nectar)
    tree.set(site, Branch { ..branch, nectar })
  }
}

// A site keeps as much nectar as the sites before it leave sugar for, and the rest is the same.
pub spec fn refilled(tree: Tree, site: Site, sugar: Int) -> Branch? {
  branch = try tree.sites[site]
  Branch { ..branch, nectar: min(branch.nectar, max(0, sugar - nectar_before(tree, site))) }
}

spec fn nectar_before(tree: Tree, site: Int) -> Int {
  tree.sites[..site].sum(branch => branch?.nectar else 0)
}
