import ./helpers { held, tree_of }
import ./places { branch, left_bough, limb, right_bough }
import ./wood { all_sites, route }

test "each order has its price" {
  var tree = Tree(), purse = Purse(40)
  var left = List<Int>()
  for order in Order.all.filter(it => it != :shed and it != :prune) {
    carry_out(edit tree, edit purse, order, right_bough)
    left.push(purse.sugar())
  }

  expect left == [34, 16, 13, 12, 12, 2]
  expect tree.sites[right_bough] == Branch { leaves: 6, thorns: 1, blossom: :bud }
}

test "shedding is free, and takes just the leaves and the aphids" {
  kept = Branch { ..held(:guards, 3, thorns: 1, nectar: 1), blossom: :flower }
  var tree = tree_of([(left_bough, Branch { ..kept, leaves: each(0, 6), has_aphids: true })])
  var purse = Purse(0)
  carry_out(edit tree, edit purse, :shed, left_bough)
  expect (tree.sites[left_bough], purse.sugar()) == (kept, 0)
  expect refusal(tree, 99, :shed, left_bough) == Refusal.no_aphids
  expect refusal(tree, 99, :shed, right_bough) == Refusal.no_branch
}

test "pruning is free, and leaves a shoot that grows again bare and vacant" {
  var tree =
    tree_of([(left_bough, Branch { ..held(:nippers, 3, thorns: 1, leaves: 6), blossom: :bud })])
  var purse = Purse(6)
  expect refusal(tree, 0, :prune, left_bough) is none
  carry_out(edit tree, edit purse, :prune, left_bough)
  expect (tree, purse) == (Tree(), Purse(6))
  expect refusal(tree, 6, :prune, left_bough) == Refusal.no_branch
  carry_out(edit tree, edit purse, :branch, left_bough)
  expect (tree.sites[left_bough], purse.sugar()) == (Branch {}, 0)
}

test "a pruned branch takes with it just those whose way to the ground it was on" {
  site = Site(each(1..31))
  var tree = tree_of(all_sites().map(it => (it, held(:guards, 3)))), purse = Purse(0)
  carry_out(edit tree, edit purse, :prune, site)
  expect tree.grown_sites() == all_sites().filter(it => not route(it, trunk).has(site))
}

expect refusal(Tree(), 99, :prune, trunk) == Refusal.is_trunk

test "eight sugar buys two leaves, and the last two buy none" {
  var tree = Tree(), purse = Purse(8)
  carry_out(edit tree, edit purse, :leaves, trunk)
  expect (tree.leaves(), purse.sugar()) == (2, 2)
  expect carry_out(edit tree, edit purse, :leaves, trunk) fails Refusal.too_little_sugar
}

test "a branch grows only from wood that is free of nippers" {
  tree = tree_of([(left_bough, held(:nippers, 2)), (right_bough, held(:hermits, 2))])
  expect refusal(tree, 6, :branch, limb(3)) is none
  expect refusal(tree, 5, :branch, limb(3)) == Refusal.too_little_sugar
  expect refusal(tree, 10, :branch, limb(1)) == Refusal.nipped
  expect refusal(tree, 10, :branch, branch(5)) == Refusal.nothing_to_grow_from
  expect refusal(tree, 10, :branch, right_bough) == Refusal.already_grown
  expect refusal(tree, 10, :thorn, limb(3)) == Refusal.no_branch
}

test "a full branch takes no more" {
  tree = tree_of([(left_bough, Branch { leaves: 6, thorns: 3, nectar: 3, blossom: :flower })])
  expect refusal(tree, 99, :leaves, left_bough) == Refusal.full_of_leaves
  expect refusal(tree, 99, :thorn, left_bough) == Refusal.full_of_thorns
  expect refusal(tree, 99, :nectar, left_bough) == Refusal.full_of_nectar
  expect refusal(tree, 99, :bud, left_bough) == Refusal.already_in_blossom
  expect refusal(tree, 99, :dry_up, trunk) == Refusal.already_dry
}
