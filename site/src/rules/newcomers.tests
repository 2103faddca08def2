import ./helpers { held, tree_of }

const nippers = Band { colony: :nippers, ants: 4 }

test "newcomers take the branch whose guards are underpaid" {
  var tree = tree_of([
    (0, held(:guards, 5, thorns: 2, nectar: 2)),
    (1, held(:guards, 3, thorns: 1, nectar: 1)),
  ])

  // The band's 4 × 3 beats the guards' (3 + 2) × 2, and one thorn has room for three nippers.
  expect nippers.move_in(edit tree) == 1
  expect tree.ants_at(1, :nippers) == 3
}

test "newcomers are turned away when they can only tie" {
  var tree = tree_of([(0, held(:guards, 3, thorns: 1, nectar: 2))])
  expect nippers.move_in(edit tree) is none
}

test "of equal branches, a band takes the one furthest from the trunk, and then the rightmost" {
  sweet = Branch { nectar: 1 }
  var tree = tree_of([(6, sweet), (7, sweet), (8, sweet), (15, Branch {})])
  expect nippers.move_in(edit tree) == 8
}

test "a band passes over its own colony's branch" {
  var tree = tree_of([(1, held(:nippers, 1, nectar: 1))])
  expect nippers.move_in(edit tree) == 0
}
