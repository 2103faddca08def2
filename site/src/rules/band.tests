import ./helpers { held, tree_of }
import ./places { branch, left_bough, limb, twig }

const nippers = Band { colony: :nippers, ants: 4 }

test "a band takes the branch whose guards are underpaid" {
  var tree = tree_of([
    (trunk, held(:guards, 5, thorns: 2, nectar: 2)),
    (left_bough, held(:guards, 3, thorns: 1, nectar: 1)),
  ])

  // The band's 4 × 3 beats the guards' (3 + 2) × 2, and one thorn has room for three nippers.
  expect nippers.move_in(edit tree) == left_bough
  expect tree.ants_at(left_bough, :nippers) == 3
}

test "a band is turned away when it can only tie" {
  var tree = tree_of([(trunk, held(:guards, 3, thorns: 1, nectar: 2))])
  expect nippers.move_in(edit tree) is none
}

test "of equal branches, a band takes the one furthest from the trunk, and then the rightmost" {
  sweet = Branch { nectar: 1 }
  var tree =
    tree_of([(limb(4), sweet), (branch(1), sweet), (branch(2), sweet), (twig(1), Branch {})])
  expect nippers.move_in(edit tree) == branch(2)
}

test "a band passes over its own colony's branch" {
  var tree = tree_of([(left_bough, held(:nippers, 1, nectar: 1))])
  expect nippers.move_in(edit tree) == trunk
}
