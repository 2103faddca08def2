// Which branches changed hands in a season, and the way that their new tenants walked there.
import ./ants { Colony }
import ./band { way_up_is_grown }
import ./game { Report }
import ./tree { Tree }
import ./wood { Site, all_sites, are_joined, is_walk, route, trunk }

pub data Takeover { site: Site, colony: Colony, route: List<Site> }

spec fn has_new_tenants(site: Site, before: Tree, report: Report) -> Bool {
  report.band_home == site
    or (report.settled.colony_at(site) is some(colony) and before.colony_at(site) != colony)
}

// The new tenants walk on grown wood: a band from the trunk, and others from their branch next
// door.
spec fn Takeover.keeps_to_the_wood(self, before: Tree, report: Report) -> Bool {
  report.settled.colony_at(@site) == @colony
    and is_walk(@route)
    and @route.last() == @site
    and @route.all(step => before.has(step))
    and if report.band_home == @site {
      @route[0] == trunk
    } else {
      @route.size == 2 and before.colony_at(@route[0]) == @colony
    }
}

pub fn takeovers(before: Tree, report: Report) -> List<Takeover> {
  claim if report.follows(before) {
    every takeover in result { takeover.keeps_to_the_wood(before, report) }
  }

  claim if report.follows(before) {
    result.map(it => it.site) == all_sites().filter(site => has_new_tenants(site, before, report))
  }

  all_sites().filter_map(site => takeover_at(site, before, report))
}

pub fn takeover_at(site: Site, before: Tree, report: Report) -> Takeover? {
  claim if result is some(takeover) { is_walk(takeover.route) and takeover.route.last() == site }
  claim if report.follows(before) {
    match result {
      some(takeover) =>
        has_new_tenants(site, before, report) and takeover.keeps_to_the_wood(before, report)
      none => not has_new_tenants(site, before, report)
    }
  }

  colony = try report.settled.colony_at(site)
  is_band = report.band_home == site

  // A band may win back a branch that its colony lost in the contest, and still has to walk there.
  if before.colony_at(site) == colony and not is_band { return none }
  from = if is_band { trunk } else { try largest_nest_beside(site, colony, before) }
  proof if before.has(site) { way_up_is_grown(before, site) }
  Takeover { site, colony, route: route(from, site) }
}

fn largest_nest_beside(site: Site, colony: Colony, tree: Tree) -> Site? {
  claim every other: Site {
    if are_joined(other, site) and tree.ants_at(other, colony) > 0 {
      result is some(nest)
        and are_joined(nest, site)
        and tree.ants_at(nest, colony) >= tree.ants_at(other, colony)
    }
  }

  all_sites().filter(other => are_joined(other, site)).max_by(it => tree.ants_at(it, colony))
}
