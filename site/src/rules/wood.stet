// The shape of a full-grown acacia: where each branch can grow, and which branches are joined.
// The trunk is site 0, and site n forks into sites 2n + 1 and 2n + 2.

pub const site_count = 31

pub type Site = Int where 0 <= it < site_count

pub const trunk: Site = 0

// Centimeters to the right of the trunk's foot, and above the ground.
pub data Place { x: Int, height: Int }

// Where each branch ends. Each line is one fork further from the ground, from left to right.
const tips: List<(Int, Int)> = [
  (-6, 125),
  (-100, 210), (105, 200),
  (-222, 250), (-108, 325), (92, 322), (228, 246),
  (-322, 248), (-272, 352), (-192, 412), (-62, 420), (52, 426), (186, 408), (282, 346), (330, 240),
  (-412, 212), (-410, 312), (-384, 398), (-322, 458), (-244, 500), (-172, 512), (-102, 532),
  (-34, 540), (36, 542), (106, 530), (176, 514), (248, 498), (326, 454), (390, 392), (416, 308),
  (418, 204),
]

pub fn all_sites() -> List<Site> {
  claim result.size == site_count
  claim every site in 0..site_count { result[site] == site }

  List.filled_by(site_count, site => Site(site))
}

pub fn tip(site: Site) -> Place {
  (x, height) = tips[site]
  Place { x, height }
}

// The branch that this one grows from. The trunk counts as its own parent.
pub fn parent(site: Site) -> Site {
  if site == trunk { trunk } else { (site - 1) / 2 }
}

// The site is this branch, or grows from it at any remove.
pub spec fn stems_from(site: Site, branch: Site) -> Bool {
  decreases site

  site == branch or (site != trunk and stems_from(parent(site), branch))
}

// Two branches are joined if they meet at a fork.
pub fn are_joined(a: Site, b: Site) -> Bool {
  spec low = min(a, b)
  spec high = max(a, b)
  claim result == (high == 2 * low + 1 or high == 2 * low + 2 or (low % 2 == 1 and high == low + 1))

  a != b and (parent(a) == b or parent(b) == a or parent(a) == parent(b))
}

// Whether an ant could walk these sites in order, without a jump.
pub spec fn is_walk(sites: [Site]) -> Bool {
  every step in 1..sites.size { are_joined(sites[step - 1], sites[step]) }
}

// The shortest walk between two sites, including both.
pub fn route(from: Site, to: Site) -> List<Site> {
  claim result.size > 0 and result[0] == from and result[result.size - 1] == to
  claim is_walk(result)
  claim from != to or result.size == 1
  claim if are_joined(from, to) { result.size == 2 }
  claim terminates
  decreases from + to

  if from == to { return [from] }
  if are_joined(from, to) { return [from, to] }
  if from > to { [from] + route(parent(from), to) } else { route(from, parent(to)) + [to] }
}

// The wood offers no way round: every walk passes all the sites of the route between its ends, and
// none is shorter.
pub proof fn route_is_unavoidable(walk: [Site]) {
  require walk.size > 0 and is_walk(walk)
  claim route(walk[0], walk[walk.size - 1]).size <= walk.size
  claim every site in route(walk[0], walk[walk.size - 1]) { walk.has(site) }

  if walk.size > 1 {
    route_is_unavoidable(walk[1..])
    step_is_no_shortcut(walk[0], walk[1], walk[walk.size - 1])
  }
}

proof fn step_is_no_shortcut(from: Site, next: Site, to: Site) {
  require are_joined(from, next)
  claim route(from, to).size <= route(next, to).size + 1
  claim every site in route(from, to) { site == from or route(next, to).has(site) }
  decreases to

  if to > from and to > next { step_is_no_shortcut(from, next, parent(to)) }
}
