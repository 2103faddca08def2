test "a branch is joined to its parent, its twin and its two shoots" {
  expect all_sites().filter(site => are_joined(4, site)) == [1, 3, 9, 10]
  expect all_sites().filter(site => are_joined(trunk, site)) == [1, 2]
  expect all_sites().filter(site => are_joined(30, site)) == [14, 29]
}

test "twigs that hang side by side can be a long walk apart" {
  expect route(22, 23) == [22, 10, 4, 1, 2, 5, 11, 23]
  expect route(trunk, 17) == [0, 1, 3, 8, 17]
  expect route(7, 4) == [7, 3, 4]
}

test "the way back is the way there, reversed" (from: Site, to: Site) {
  expect route(to, from) == route(from, to).reversed()
}

expect tips.size == site_count
