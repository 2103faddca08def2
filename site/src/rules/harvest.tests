import ./helpers { held, tree_of }
import ./places { left_bough, limb, right_bough }
import ./wood { trunk }

test "a bud opens in one season, and sets a seed for each leaf in the next" {
  var tree = tree_of([(left_bough, Branch { leaves: 5, blossom: :bud })])
  expect ripen(edit tree) == [Ripening { site: left_bough, fate: :opened }]
  expect ripen(edit tree) == [Ripening { site: left_bough, fate: :seeded(5) }]
  expect ripen(edit tree).is_empty()
}

test "nippers destroy buds and flowers, and borers add half to the crop" {
  var tree = tree_of([
    (left_bough, Branch { ..held(:nippers, 2, leaves: 6), blossom: :bud }),
    (right_bough, Branch { ..held(:nippers, 2, leaves: 6), blossom: :flower }),
    (limb(1), Branch { ..held(:borers, 2, leaves: 5), blossom: :flower }),
    (limb(2), Branch { blossom: :flower }),
  ])
  expect ripen(edit tree).map(it => it.fate) == [:nipped, :nipped, :seeded(7), :seeded(0)]
  expect tree.sites.all(branch => branch?.blossom is none)
}

test "leaves make half as much in a dry season, and borers take their share" {
  tree = tree_of([(left_bough, Branch { leaves: 6 }), (right_bough, held(:borers, 2, leaves: 5))])
  expect sunlight(tree, :long_rains) == 14
  expect sunlight(tree, :hot_dry) == 8
  expect sunlight(tree_of([(trunk, held(:borers, 2))]), :hot_dry) == 4
}

test "aphids drink one sugar a branch after the borers, but never the bark's" {
  farm = Branch { ..held(:guards, 1, leaves: 1), has_aphids: true }
  tree = tree_of([
    (trunk, held(:borers, 2, leaves: 2)),
    (left_bough, farm),
    (right_bough, farm),
    (limb(1), farm),
  ])
  expect (sunlight(tree, :long_rains), lost_to_aphids(tree, :long_rains)) == (5, 3)
  expect (sunlight(tree, :hot_dry), lost_to_aphids(tree, :hot_dry)) == (4, 1)
}

test "when sugar runs short, the outer branches go dry first" {
  var tree = tree_of([
    (left_bough, Branch { nectar: 3 }),
    (right_bough, Branch { nectar: 2 }),
    (limb(3), Branch { nectar: 1 }),
  ])
  var purse = Purse(4)
  pay_rent(edit tree, edit purse)
  expect tree == tree_of([
    (left_bough, Branch { nectar: 3 }),
    (right_bough, Branch { nectar: 1 }),
    (limb(3), Branch {}),
  ])
  expect purse.sugar() == 0
}
