test "every branch runs from its parent's tip to its own" (site: Site) {
  expect site == trunk or along(site, 0).distance_to(tip_of(parent(site))) < 0.001
  expect along(site, 1).distance_to(tip_of(site)) < 0.001
}

test "a wide canvas centers the tree, and stands it near the bottom" {
  camera = Camera { width: 2000, height: 345 }
  expect camera.to_canvas(Point(100, -200)) == Point(1050, 210)
  expect camera.to_scene(1050, 210) == Point(100, -200)
}
