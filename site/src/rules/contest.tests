import ./helpers { held, tree_of }
import ./places { branch, left_bough, limb, right_bough }
import ./wood { trunk }

test "a colony spreads one fork in a season" {
  tree = tree_of([
    (limb(1), held(:guards, 3, thorns: 1, nectar: 1)),
    (limb(2), Branch {}),
    (right_bough, Branch {}),
  ])
  next = after_contest(tree)
  expect all_sites().filter(site => next.colony_at(site) == Colony.guards)
    == [left_bough, limb(1), limb(2)]
}

test "a lone ant holds its branch, but can't take another" {
  tree = tree_of([(left_bough, held(:guards, 1))])
  expect after_contest(tree) == tree
}

test "the nectar on a vacant branch decides which neighbor gets it" {
  var tree = tree_of([
    (right_bough, held(:guards, 4)),
    (limb(1), held(:nippers, 4)),
    (limb(2), held(:hermits, 4)),
  ])
  for nectar, expected in [Colony.hermits, :nippers, :guards, :guards] {
    tree.set(left_bough, Branch { nectar })
    expect victor(tree, left_bough) == expected
  }
}

test "tenants keep their branch in a tie, and lose it to one more drop" {
  var tree = tree_of([(left_bough, held(:nippers, 4, nectar: 2)), (right_bough, held(:guards, 7))])
  expect (strength(tree, left_bough, :nippers), strength(tree, left_bough, :guards)) == (12, 12)
  expect victor(tree, left_bough) == Colony.nippers
  tree.set(left_bough, held(:nippers, 4, nectar: 3))
  expect victor(tree, left_bough) == Colony.guards
}

test "challengers that tie are ranked guards, nippers, hermits, borers, whichever side they're on" {
  (first, second, nectar) = each(
    (held(:guards, 6), held(:nippers, 4), 1),
    (held(:nippers, 6), held(:hermits, 2), 0),
    (held(:hermits, 2), held(:borers, 2), 1),
  )
  (here, there) = each((left_bough, right_bough), (right_bough, left_bough))
  tree = tree_of([(trunk, Branch { nectar }), (here, first), (there, second)])
  strengths = Colony.all.map(colony => strength(tree, trunk, colony)).sorted()
  expect strengths[2] == strengths[3]
  expect victor(tree, trunk) == first.colony()
}

test "guards breed by two a season while they're fed, and dwindle when they aren't" {
  var tree = tree_of([(trunk, held(:guards, 2, thorns: 3, nectar: 2))])
  var counts = List<Int>()
  for season in 0..6 {
    if season == 3 { tree.set(trunk, held(:guards, 5, thorns: 3)) }
    tree = after_contest(tree)
    counts.push(tree.ants_at(trunk, :guards))
  }

  expect counts == [4, 5, 5, 3, 1, 1]
}

test "seven guards and three drops evict even the best entrenched nippers" {
  nest = held(:nippers, Colony.nippers.room(3, 3), thorns: 3, nectar: 3)
  tree = tree_of([
    (left_bough, held(:guards, 7)),
    (limb(1), nest),
    (limb(2), nest),
    (branch(1), nest),
    (branch(2), nest),
  ])
  expect victor(tree, limb(1)) == Colony.guards
}
