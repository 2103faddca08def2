import ../rules/wood { all_sites, are_joined, route }

test "every branch runs from its parent's tip to its own" (site: Site) {
  expect site == trunk or along(site, 0).distance_to(tip_of(parent(site))) < 0.001
  expect along(site, 1).distance_to(tip_of(site)) < 0.001
}

test "a wide canvas centers the tree, and stands it near the bottom" {
  camera = Camera { width: 2000, height: 345 }
  expect camera.to_canvas(Point(100, -200)) == Point(1050, 210)
  expect camera.to_scene(1050, 210) == Point(100, -200)
}

test "a walking ant never jumps from one branch to another" (from: Site, to: Site) {
  way = route(from, to)
  for step in -10..way.size * 20 {
    progress = F64(step) / 20.0
    expect on_route(way, progress).distance_to(on_route(way, progress + 0.05)) < 8.0
  }
}

test "spreading aphids go from tip to tip, and never jump" (from: Site) {
  for to in all_sites().filter(it => are_joined(from, it)) {
    expect between_tips(from, to, 0).distance_to(tip_of(from)) < 0.001
    expect between_tips(from, to, 1).distance_to(tip_of(to)) < 0.001
    for step in 0..50 {
      share = F64(step) / 50.0
      expect between_tips(from, to, share).distance_to(between_tips(from, to, share + 0.02)) < 8.0
    }
  }
}
