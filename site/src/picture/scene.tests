import random
import test_tabs { css, wait }
import ../helpers { open_game, paint_at, paint_of_pixel }
import ../outlook { named_sites }
import ../rules/ants { Colony }
import ../rules/helpers as trees { game_with, tree_of }
import ../rules/places { branch, left_bough, limb, right_bough, twig }
import ../rules/takeovers { takeovers }
import ../rules/tree { Blossom, Branch, Tenants }
import ../rules/wood { all_sites, trunk }
import ./geometry { along, girth }
import ./livery { color_of }
import ./marks { missing_leaves_place }
import ./tags { place_tags, with_chosen_place }

fn scene_of(tree: Tree, tool: Order?) -> Scene {
  Scene { tree, climate: Climate { from: :long_rains, to: :long_rains }, seeds: 0, tool }
}

fn site_meant(branches: [(Site, Branch)], point: Point, tool: Order? = none) -> Site? {
  scene_of(tree_of(branches), tool).site_at(point)
}

// Each of these points is nearer to a limb's wood than to its bough's.
test "only leaves and blossoms that are really there count" {
  (fifth_leaf, blossom) = (tip_of(right_bough).plus(-30, -30), tip_of(left_bough).plus(-30, -17))
  expect [4, 5].map(
    leaves => site_meant([(right_bough, Branch { leaves }), (limb(3), Branch {})], fifth_leaf)
  ) == [limb(3), right_bough]

  // A flower is wider than a bud.
  for (offset, expected) in [
    (0.0, [limb(1), left_bough, left_bough]),
    (-8.0, [limb(1), limb(1), left_bough]),
  ] {
    meant = [none, some(Blossom.bud), some(Blossom.flower)].map(it => {
      site_meant(
        [(left_bough, Branch { blossom: it }), (limb(1), Branch {})],
        blossom.plus(offset, 0),
      )
    })

    expect meant == expected.map(site => some(site))
  }
}

test "a count of missing leaves counts only while it shows" {
  // The end of branch 1's count covers one of limb 1's leaves.
  point = missing_leaves_place(branch(1)).plus(14, -9)
  meant = [(5, Order.leaves), (5, Order.thorn), (6, Order.leaves)].map(((leaves, tool)) => {
    site_meant([(limb(1), Branch { leaves: 6 }), (branch(1), Branch { leaves })], point, tool: tool)
  })

  expect meant == [branch(1), limb(1), limb(1)]
}

test "where two branches' leaves overlap, a press means the one in front" with test_tabs {
  // Twig 8's fourth leaf covers part of twig 9's first, which is of another green.
  branches: List<(Site, Branch)> = [
    (twig(8), Branch { leaves: 4 }),
    (twig(9), Branch { leaves: 1 }),
  ]
  point = tip_of(twig(8)).plus(44, -14)
  tab = open_game(saved: game_with(tree_of(branches)), is_calm: true)
  wait(1s)
  expect site_meant(branches[1..] + [(twig(8), Branch {})], point) == twig(9)
  expect (paint_at(tab, point), site_meant(branches, point)) == ("#498637", twig(8))
}

test "the roots are the trunk's, and the open sky is nobody's" {
  expect [Point(34, 6), Point(60, 6)].map(point => site_meant([], point)) == [some(trunk), none]
}

// Every site has grown, and most lack any one part, so that a part's color hints at its owner.
fn motley_tree(seed: Int) -> Tree {
  var rng = random.new(seed), branches = List<(Site, Branch)>()
  for site in all_sites() {
    var branch = Branch { leaves: [0, 0, 1, 3, 6, 6][rng.below(6)] }
    if rng.below(3) == 0 { branch.thorns = rng.below(3) + 1 }
    if rng.below(3) == 0 { branch.nectar = rng.below(3) + 1 }
    if rng.below(2) == 0 { branch.blossom = Blossom.all[rng.below(2)] }
    if rng.below(2) == 0 {
      branch.tenants = Tenants { colony: Colony.all[rng.below(4)], ants: rng.below(4) + 1 }
    }

    branches.push((site, branch))
  }

  tree_of(branches)
}

// The same, but with guards on two branches in three, and aphids on half of those.
fn infested_tree(seed: Int) -> Tree {
  tree = motley_tree(seed)
  tree_of(all_sites().filter_map(site => {
    branch = try tree.sites[site]
    guards = Tenants { colony: :guards, ants: 1 }
    (
      site,
      if site % 3 == 0 {
        branch
      } else {
        Branch { ..branch, tenants: guards, has_aphids: site % 3 == 1 }
      },
    )
  }))
}

type Part =
  | wood
  | leaf
  | thorn
  | drop
  | bud
  | flower
  | count
  | emblem
  | livery(Colony)
  | aphid
  | strike
  | label

fn part_painted(color: Str) -> Part? {
  match color {
    "#6b4c33" | "#a07c54" => :wood
    "#2f5f2e" | "#5c9a3f" | "#498637" | "#79b04b" => :leaf
    "#3b2620" | "#fffaea" => :thorn
    "#ffb91f" => :drop
    "#8d2f4b" | "#f5a3b5" => :bud
    "#fffdf2" | "#ffe680" => :flower
    "#23481f" => :count
    "#fffaf0" => :emblem
    "#5ff5d0" | "#06302a" => :aphid
    "#e0005a" => :strike
    "#2b1d12" | "#ffe6a3" => :label
    else => :livery(try Colony.all.first_where(colony => color_of(colony) == color))
  }
}

// Whether this branch could have painted such a part at this point.
fn could_paint(scene: Scene, site: Site, part: Part, point: Point) -> Bool {
  branch = scene.tree.sites[site] else return false
  challenger = scene.challengers.first_where(it => it.site == site)?.colony
  shares = List.filled_by(101, n => F64(n) / 100.0)
  match part {
    :wood => (site == trunk and point.y > -35.0)
      or shares.any(share => along(site, share).distance_to(point) < girth(site, share) + 1.0)
    :leaf => branch.leaves > 0
    :thorn => branch.thorns > 0
    :drop => branch.nectar > 0
    :bud => branch.blossom is some(:bud)
    :flower => branch.blossom is some(:flower)
    :count => branch.leaves < 6
    :emblem => branch.tenants is not none or challenger is not none
    :aphid => branch.has_aphids or scene.aphid_marks.any(it => it.site == site)
    :strike => scene.aphid_marks.any(it => it.site == site and it.turn == :dies)
    :label => scene.tags.any(it => it.site == site)
    :livery(colony) => branch.colony() == colony or challenger == colony
  }
}

// This goes by the canvas's own pixels, and knows nothing of the parts' shapes or layers.
test "a press on any painted part means a branch that has such a part" with test_tabs {
  set_time_limit(300s)
  (seed, tool, is_phone) = each(
    (1, Order.leaves, false),
    (2, Order.thorn, false),
    (6, Order.shed, false),
    (7, Order.shed, true),
  )
  game = game_with(if tool == :shed { infested_tree(seed) } else { motley_tree(seed) })
    else panic("The tree is whole.")
  challengers = game.forecast().map(report => takeovers(game.tree, report)) else []
  expect challengers.size > 3
  tab = open_game(saved: game, is_calm: true, is_phone: is_phone)
  tab.click(css(".tool-{tool.name}"))
  wait(1s)

  box = tab.bounding_box(css("canvas"))
  camera = Camera { width: box.width, height: box.height }
  aphid_marks = game.forecast()?.aphid_changes() else []
  print = camera.print()
  named = game.forecast().map(report => named_sites(game, report)) else []
  tags = with_chosen_place(place_tags(named, game.tree, print), limb(1), game.tree, print)
  scene = Scene { ..scene_of(game.tree, tool), challengers, aphid_marks, print, tags }
  var rng = random.new(seed), seen = Set<Part>(), astray = List<(Part, Point)>()
  for site in all_sites() {
    for _ in 0..100 {
      near = along(site, rng.float() * 1.3).step(rng.float() * 6.3, rng.float() * 45.0)
      at = camera.to_canvas(near)
      pixel = Point(at.x.floor() + 0.5, at.y.floor() + 0.5)
      part = part_painted(paint_of_pixel(tab, pixel)) else continue
      seen.add(part)
      point = camera.to_scene(pixel.x, pixel.y)
      is_right = scene.site_at(point).map(meant => could_paint(scene, meant, part, point))
      if is_right != true { astray.push((part, point)) }
    }
  }

  expect astray == []
  expect seen.size == match tool {
    :leaves => 13
    :shed => 14
    else => 12
  }
}
