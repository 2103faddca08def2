import ./helpers { held, tree_of }

test "a bud opens in one season, and sets a seed for each leaf in the next" {
  var tree = tree_of([(1, Branch { leaves: 5, blossom: :bud })])
  expect ripen(edit tree) == [Ripening { site: 1, fate: :opened }]
  expect ripen(edit tree) == [Ripening { site: 1, fate: :seeded(5) }]
  expect ripen(edit tree).is_empty()
}

test "nippers destroy buds and flowers, and borers add half to the crop" {
  var tree = tree_of([
    (1, Branch { ..held(:nippers, 2, leaves: 6), blossom: :bud }),
    (2, Branch { ..held(:nippers, 2, leaves: 6), blossom: :flower }),
    (3, Branch { ..held(:borers, 2, leaves: 5), blossom: :flower }),
    (4, Branch { blossom: :flower }),
  ])
  expect ripen(edit tree).map(it => it.fate) == [:nipped, :nipped, :seeded(7), :seeded(0)]
  expect tree.sites.all(branch => branch?.blossom is none)
}

test "leaves make half as much in a dry season, and beetles take their share" {
  tree = tree_of([(1, Branch { leaves: 6 }), (2, held(:borers, 2, leaves: 5))])
  expect sunlight(tree, :long_rains) == 14
  expect sunlight(tree, :hot_dry) == 8
  expect sunlight(tree_of([(0, held(:borers, 2))]), :hot_dry) == 4
}

test "aphids drink one sugar a branch after the beetles, but never the bark's" {
  farm = Branch { ..held(:guards, 1, leaves: 1), has_aphids: true }
  tree = tree_of([(0, held(:borers, 2, leaves: 2)), (1, farm), (2, farm), (3, farm)])
  expect (sunlight(tree, :long_rains), lost_to_aphids(tree, :long_rains)) == (5, 3)
  expect (sunlight(tree, :hot_dry), lost_to_aphids(tree, :hot_dry)) == (4, 1)
}

test "when sugar runs short, the outer branches go dry first" {
  var tree =
    tree_of([(1, Branch { nectar: 3 }), (2, Branch { nectar: 2 }), (5, Branch { nectar: 1 })])
  var purse = Purse(4)
  pay_rent(edit tree, edit purse)
  expect tree == tree_of([(1, Branch { nectar: 3 }), (2, Branch { nectar: 1 }), (5, Branch {})])
  expect purse.sugar() == 0
}
