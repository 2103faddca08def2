import ../rules/game { Game }
import ./acacia { drop_place, thorn_place }
import ./geometry { nearest_site }

expect Game(1).forecast()?.visits.map(warning) == ["A calf will eat 1 of 6"]

// A branch's emblem or +, its challenger, its count of missing leaves from end to end, and its
// thorns and drops.
fn marks_of(site: Site) -> List<Point> {
  [tip_of(site), challenger_place(site)]
    + [-16.0, 0.0, 16.0].map(x => missing_leaves_place(site).plus(x, 0))
    + [0, 1, 2].flat_map(n => [thorn_place(site, n), drop_place(site, n)])
}

// A full-grown tree is the hardest case, since a smaller one has fewer branches to be nearer.
test "each of a branch's marks is nearest to its own wood, so a drag over it means that branch" {
  astray = all_sites().filter(site => {
    marks_of(site).any(mark => nearest_site(mark, all_sites()) != site)
  })

  expect astray == []
}
