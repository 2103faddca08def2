import ./helpers { held, tree_of }

test "each order has its price" {
  var tree = Tree(), purse = Purse(40)
  var left = List<Int>()
  for order in Order.all.filter(it => it != :shed) {
    carry_out(edit tree, edit purse, order, 2)
    left.push(purse.sugar())
  }

  expect left == [34, 16, 13, 12, 12, 2]
  expect tree.sites[2] == Branch { leaves: 6, thorns: 1, blossom: :bud }
}

test "shedding is free, and takes just the leaves and the aphids" {
  kept = Branch { ..held(:guards, 3, thorns: 1, nectar: 1), blossom: :flower }
  var tree = tree_of([(1, Branch { ..kept, leaves: each(0, 6), has_aphids: true })])
  var purse = Purse(0)
  carry_out(edit tree, edit purse, :shed, 1)
  expect (tree.sites[1], purse.sugar()) == (kept, 0)
  expect refusal(tree, 99, :shed, 1) == Refusal.no_aphids
  expect refusal(tree, 99, :shed, 2) == Refusal.no_branch
}

test "eight sugar buys two leaves, and the last two buy none" {
  var tree = Tree(), purse = Purse(8)
  carry_out(edit tree, edit purse, :leaves, 0)
  expect (tree.leaves(), purse.sugar()) == (2, 2)
  expect carry_out(edit tree, edit purse, :leaves, 0) fails Refusal.too_little_sugar
}

test "a branch grows only from wood that is free of nippers" {
  tree = tree_of([(1, held(:nippers, 2)), (2, held(:hermits, 2))])
  expect refusal(tree, 6, :branch, 5) is none
  expect refusal(tree, 5, :branch, 5) == Refusal.too_little_sugar
  expect refusal(tree, 10, :branch, 3) == Refusal.nipped
  expect refusal(tree, 10, :branch, 11) == Refusal.nothing_to_grow_from
  expect refusal(tree, 10, :branch, 2) == Refusal.already_grown
  expect refusal(tree, 10, :thorn, 5) == Refusal.no_branch
}

test "a full branch takes no more" {
  tree = tree_of([(1, Branch { leaves: 6, thorns: 3, nectar: 3, blossom: :flower })])
  expect refusal(tree, 99, :leaves, 1) == Refusal.full_of_leaves
  expect refusal(tree, 99, :thorn, 1) == Refusal.full_of_thorns
  expect refusal(tree, 99, :nectar, 1) == Refusal.full_of_nectar
  expect refusal(tree, 99, :bud, 1) == Refusal.already_in_blossom
  expect refusal(tree, 99, :less_nectar, 0) == Refusal.already_dry
}
