import ./giraffe { Side }
import ./helpers { held, tree_of }
import ./places { branch, left_bough, limb, right_bough, twig }

// It reaches limb 1, branch 1, and twigs 1 and 2.
const calf = Giraffe { stature: :calf, side: :left }

fn visit_to(branches: [(Site, Branch)]) -> Visit {
  var tree = tree_of(branches)
  browse(edit tree, calf)
}

test "an unguarded tree is stripped from the top down, but only within reach" {
  var tree = tree_of([
    (limb(1), Branch { leaves: 2 }),
    (twig(2), Branch { leaves: 1 }),
    (branch(2), Branch { leaves: 6 }),
    (left_bough, Branch { leaves: 5 }),
  ])
  expect browse(edit tree, calf).bites == [twig(2), limb(1), limb(1)]
  expect tree.leaves() == 11
}

test "stings that only equal the leaves cost one leaf" {
  expect visit_to([(limb(1), held(:guards, 3, leaves: 6))]).bites.size == 1
  expect visit_to([(limb(1), held(:guards, 3, leaves: 5))]).bites.size == 0
}

test "guards from two branches away arrive after twelve leaves" {
  leafy = Branch { leaves: 6 }
  visit = visit_to([
    (limb(1), leafy),
    (branch(1), leafy),
    (twig(1), leafy),
    (right_bough, held(:guards, 7)),
  ])
  expect visit.swarm.map(party => party.route) == [[right_bough, left_bough, limb(1)]]
  expect (visit.bites.size, visit.stings(), visit.leaves_left()) == (12, 14, 6)
}

test "guards come from the far side of the tree, to the nearest branch in reach" {
  leafy = Branch { leaves: 6 }
  var tree = tree_of(
    [(twig(16), held(:guards, 7))]
      + [limb(1), branch(1), branch(2), branch(3), twig(1), twig(2), twig(3)].map(
        site => (site, leafy)
      )
  )
  visit = browse(edit tree, Giraffe { stature: :cow, side: :left })
  expect visit.swarm.map(party => party.route)
    == [[twig(16), branch(8), limb(4), right_bough, left_bough, limb(1)]]
  expect (visit.bites.size, visit.stings(), visit.leaves_left()) == (30, 14, 12)
}

test "ants whose nearest way is barred by a rival take a longer one" {
  var tree = tree_of([
    (left_bough, held(:guards, 3)),
    (limb(1), held(:borers, 2)),
    (branch(3), Branch { leaves: 6 }),
  ])
  visit = browse(edit tree, Giraffe { stature: :cow, side: :left })
  expect visit.swarm.map(party => party.route) == [[left_bough, limb(2), branch(3)]]
}

test "borers don't sting, and don't let the guards past" {
  visit = visit_to([
    (limb(1), Branch { leaves: 6 }),
    (left_bough, held(:borers, 2)),
    (right_bough, held(:guards, 7)),
  ])
  expect (visit.swarm.size, visit.bites.size) == (0, 6)
}

test "the stings of rival colonies add up" {
  visit =
    visit_to([(limb(1), held(:hermits, 4, leaves: 6)), (branch(1), held(:nippers, 3, leaves: 6))])
  expect (visit.stings(), visit.bites.size) == (7, 6)
}

test "guards sting once if their own branch has aphids, whatever the branch that they run to has" {
  (home_has, goal_has, stings) = each((true, false, 3 + 2), (false, true, 6 + 1))
  visit = visit_to([
    (left_bough, Branch { ..held(:guards, 3), has_aphids: home_has }),
    (limb(1), Branch { ..held(:guards, 1, leaves: 6), has_aphids: goal_has }),
    (branch(1), Branch { leaves: 6 }),
  ])
  expect stings_after(visit.swarm, 6) == stings
}

test "only the two topmost twigs are above every giraffe" {
  bulls = Side.all.map(side => Giraffe { stature: :bull, side })
  expect all_sites().filter(site => not bulls.any(bull => bull.can_reach(site)))
    == [twig(8), twig(9)]
}
