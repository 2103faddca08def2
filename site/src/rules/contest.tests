import ./helpers { held, tree_of }

test "a colony spreads one fork in a season" {
  tree = tree_of([(3, held(:guards, 3, thorns: 1, nectar: 1)), (4, Branch {}), (2, Branch {})])
  next = after_contest(tree)
  expect all_sites().filter(site => next.colony_at(site) == Colony.guards) == [1, 3, 4]
}

test "a lone ant holds its branch, but can't take another" {
  tree = tree_of([(1, held(:guards, 1))])
  expect after_contest(tree) == tree
}

test "the nectar on a vacant branch decides which neighbor gets it" {
  var tree = tree_of([(2, held(:guards, 4)), (3, held(:nippers, 4)), (4, held(:hermits, 4))])
  for nectar, expected in [Colony.hermits, :nippers, :guards, :guards] {
    tree.set(1, Branch { nectar })
    expect victor(tree, 1) == expected
  }
}

test "tenants keep their branch in a tie, and lose it to one more drop" {
  var tree = tree_of([(1, held(:nippers, 4, nectar: 2)), (2, held(:guards, 7))])
  expect (strength(tree, 1, :nippers), strength(tree, 1, :guards)) == (12, 12)
  expect victor(tree, 1) == Colony.nippers
  tree.set(1, held(:nippers, 4, nectar: 3))
  expect victor(tree, 1) == Colony.guards
}

test "challengers that tie are ranked guards, nippers, hermits, borers, whichever side they're on" {
  (first, second, nectar) = each(
    (held(:guards, 6), held(:nippers, 4), 1),
    (held(:nippers, 6), held(:hermits, 2), 0),
    (held(:hermits, 2), held(:borers, 2), 1),
  )
  (here, there) = each((1, 2), (2, 1))
  tree = tree_of([(0, Branch { nectar }), (here, first), (there, second)])
  strengths = Colony.all.map(colony => strength(tree, 0, colony)).sorted()
  expect strengths[2] == strengths[3]
  expect victor(tree, 0) == first.colony()
}

test "guards breed by two a season while they're fed, and dwindle when they aren't" {
  var tree = tree_of([(0, held(:guards, 2, thorns: 3, nectar: 2))])
  var counts = List<Int>()
  for season in 0..6 {
    if season == 3 { tree.set(0, held(:guards, 5, thorns: 3)) }
    tree = after_contest(tree)
    counts.push(tree.ants_at(0, :guards))
  }

  expect counts == [4, 5, 5, 3, 1, 1]
}

test "seven guards and three drops evict even the best entrenched nippers" {
  nest = held(:nippers, Colony.nippers.room(3, 3), thorns: 3, nectar: 3)
  tree = tree_of([(1, held(:guards, 7)), (3, nest), (4, nest), (7, nest), (8, nest)])
  expect victor(tree, 3) == Colony.guards
}
