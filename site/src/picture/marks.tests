import test_tabs { css }
import ../helpers { open_game }
import ../rules/game { Game }
import ../rules/helpers as trees { game_with, tree_of }
import ../rules/places { left_bough, limb, right_bough }
import ../rules/tree { Branch }
import ../rules/wood { trunk }
import ./acacia { drop_place, thorn_place }
import ./geometry { nearest_site }
import ./pests { aphid_mark_place, aphid_places }
import ./shapes { Lettering, NoLettering, next_words }

expect Game(1).forecast()?.visits.map(warning) == ["A calf will eat 1 of 6"]

// A branch's emblem or +, its challenger, its count of missing leaves from end to end, and its
// aphids, their mark, its thorns and its drops.
fn marks_of(site: Site) -> List<Point> {
  [tip_of(site), challenger_place(site)]
    + [-16.0, 0.0, 16.0].map(x => missing_leaves_place(site).plus(x, 0))
    + aphid_places(site, Print {})
    + [aphid_mark_place(site, Print {})]
    + [0, 1, 2].flat_map(n => [thorn_place(site, n), drop_place(site, n)])
}

// A full-grown tree is the hardest case, since a smaller one has fewer branches to be nearer.
test "each of a branch's marks is nearest to its own wood, so a drag over it means that branch" {
  astray = all_sites().filter(site => {
    marks_of(site).any(mark => nearest_site(mark, all_sites()) != site)
  })

  expect astray == []
}

// Each count in the picture, with the branch whose wood it's on.
fn counts() -> List<(Site?, Text)> {
  next_words()
    .filter(it => it.words.starts_with("+") and it.words != "+")
    .map(it => (nearest_site(it.at, all_sites()), it.words))
}

test "the Leaves tool shows what the sapling's branches lack"
    with test_tabs, Lettering = NoLettering {} {
  tab = open_game()
  expect counts() == []
  tab.click(css(".tool-leaves"))
  expect counts() == [(trunk, "+6"), (limb(2), "+4"), (limb(3), "+2")]
}

test "each count is what would fill its branch" with test_tabs, Lettering = NoLettering {} {
  tree = tree_of(all_sites()[..7].map(site => (site, Branch { leaves: site })))
  tab = open_game(saved: game_with(tree))
  tab.click(css(".tool-leaves"))
  expect counts() == [
    (trunk, "+6"),
    (left_bough, "+5"),
    (right_bough, "+4"),
    (limb(1), "+3"),
    (limb(2), "+2"),
    (limb(3), "+1"),
  ]
}
