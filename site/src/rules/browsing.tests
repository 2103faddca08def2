import ./giraffe { Side }
import ./helpers { held, tree_of }

// It reaches sites 3, 7, 15 and 16.
const calf = Giraffe { stature: :calf, side: :left }

fn visit_to(branches: [(Site, Branch)]) -> Visit {
  var tree = tree_of(branches)
  browse(edit tree, calf)
}

test "an unguarded tree is stripped from the top down, but only within reach" {
  var tree = tree_of([
    (3, Branch { leaves: 2 }),
    (16, Branch { leaves: 1 }),
    (8, Branch { leaves: 6 }),
    (1, Branch { leaves: 5 }),
  ])
  expect browse(edit tree, calf).bites == [16, 3, 3]
  expect tree.leaves() == 11
}

test "stings that only equal the leaves cost one leaf" {
  expect visit_to([(3, held(:guards, 3, leaves: 6))]).bites.size == 1
  expect visit_to([(3, held(:guards, 3, leaves: 5))]).bites.size == 0
}

test "guards from two branches away arrive after twelve leaves" {
  leafy = Branch { leaves: 6 }
  visit = visit_to([(3, leafy), (7, leafy), (15, leafy), (2, held(:guards, 7))])
  expect visit.swarm.map(party => party.route) == [[2, 1, 3]]
  expect (visit.bites.size, visit.stings(), visit.leaves_left()) == (12, 14, 6)
}

test "guards come from the far side of the tree, to the nearest branch in reach" {
  leafy = Branch { leaves: 6 }
  var tree =
    tree_of([(30, held(:guards, 7))] + [3, 7, 8, 9, 15, 16, 17].map(site => (Site(site), leafy)))
  visit = browse(edit tree, Giraffe { stature: :cow, side: :left })
  expect visit.swarm.map(party => party.route) == [[30, 14, 6, 2, 1, 3]]
  expect (visit.bites.size, visit.stings(), visit.leaves_left()) == (30, 14, 12)
}

test "ants whose nearest way is barred by a rival take a longer one" {
  var tree = tree_of([(1, held(:guards, 3)), (3, held(:borers, 2)), (9, Branch { leaves: 6 })])
  visit = browse(edit tree, Giraffe { stature: :cow, side: :left })
  expect visit.swarm.map(party => party.route) == [[1, 4, 9]]
}

test "borers don't sting, and don't let the guards past" {
  visit = visit_to([(3, Branch { leaves: 6 }), (1, held(:borers, 2)), (2, held(:guards, 7))])
  expect (visit.swarm.size, visit.bites.size) == (0, 6)
}

test "the stings of rival colonies add up" {
  visit = visit_to([(3, held(:hermits, 4, leaves: 6)), (7, held(:nippers, 3, leaves: 6))])
  expect (visit.stings(), visit.bites.size) == (7, 6)
}

test "guards sting once if their own branch has aphids, whatever the branch that they run to has" {
  (home_has, goal_has, stings) = each((true, false, 3 + 2), (false, true, 6 + 1))
  visit = visit_to([
    (1, Branch { ..held(:guards, 3), has_aphids: home_has }),
    (3, Branch { ..held(:guards, 1, leaves: 6), has_aphids: goal_has }),
    (7, Branch { leaves: 6 }),
  ])
  expect stings_after(visit.swarm, 6) == stings
}

test "only the two topmost twigs are above every giraffe" {
  bulls = Side.all.map(side => Giraffe { stature: :bull, side })
  expect all_sites().filter(site => not bulls.any(bull => bull.can_reach(site))) == [22, 23]
}
