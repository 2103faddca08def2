// Which branches changed hands in a season, and the way that their new tenants walked there.
import ./ants { Colony }
import ./game { Report }
import ./tree { Tree }
import ./wood { Site, all_sites, are_joined, is_walk, route, trunk }

pub data Takeover { site: Site, colony: Colony, route: List<Site> }

pub fn takeovers(before: Tree, report: Report) -> List<Takeover> {
  all_sites().filter_map(site => takeover_at(site, before, report))
}

pub fn takeover_at(site: Site, before: Tree, report: Report) -> Takeover? {
  claim if result is some(takeover) { is_walk(takeover.route) and takeover.route.last() == site }

  colony = try report.settled.colony_at(site)
  is_newcomer = report.newcomers_home == site

  // A band may win back a branch that its colony lost in the contest, and still has to walk there.
  if before.colony_at(site) == colony and not is_newcomer { return none }
  neighbors = all_sites().filter(other => are_joined(other, site))
  from = if is_newcomer { trunk } else { try neighbors.max_by(it => before.ants_at(it, colony)) }
  Takeover { site, colony, route: route(from, site) }
}
