import random
import test_tabs { css, wait }
import ../helpers { open_game, paint_of_pixel }
import ../rules/ants { Colony }
import ../rules/helpers as trees { game_with, tree_of }
import ../rules/takeovers { takeovers }
import ../rules/tree { Blossom, Branch, Tenants }
import ../rules/wood { all_sites, trunk }
import ./geometry { along, girth }
import ./livery { color_of }

// Every site has grown, and most lack any one part, so that a part's color hints at its owner.
fn motley_tree(seed: Int) -> Tree {
  var rng = random.new(seed), branches = List<(Site, Branch)>()
  for site in all_sites() {
    var branch = Branch { leaves: [0, 0, 1, 3, 6, 6][rng.below(6)] }
    if rng.below(3) == 0 { branch.thorns = rng.below(3) + 1 }
    if rng.below(3) == 0 { branch.nectar = rng.below(3) + 1 }
    if rng.below(2) == 0 { branch.blossom = Blossom.all[rng.below(2)] }
    if rng.below(2) == 0 {
      branch.tenants = Tenants { colony: Colony.all[rng.below(4)], ants: 1 }
    }

    branches.push((site, branch))
  }

  tree_of(branches)
}

type Part = wood | leaf | thorn | drop | bud | flower | count | emblem | livery(Colony)

fn part_painted(color: Str) -> Part? {
  match color {
    "#6b4c33" | "#a07c54" => :wood
    "#2f5f2e" | "#5c9a3f" | "#498637" | "#79b04b" => :leaf
    "#3b2620" | "#fffaea" => :thorn
    "#ffb91f" => :drop
    "#8d2f4b" | "#f5a3b5" => :bud
    "#fffdf2" | "#ffe680" => :flower
    "#23481f" => :count
    "#fffaf0" => :emblem
    else => :livery(try Colony.all.first_where(colony => color_of(colony) == color))
  }
}

// Whether this branch could have painted such a part at this point.
fn could_paint(scene: Scene, site: Site, part: Part, point: Point) -> Bool {
  branch = scene.tree.sites[site] else return false
  challenger = scene.challengers.first_where(it => it.site == site)?.colony
  shares = List.filled_by(101, n => F64(n) / 100.0)
  match part {
    :wood => (site == trunk and point.y > -35.0)
      or shares.any(share => along(site, share).distance_to(point) < girth(site, share) + 1.0)
    :leaf => branch.leaves > 0
    :thorn => branch.thorns > 0
    :drop => branch.nectar > 0
    :bud => branch.blossom is some(:bud)
    :flower => branch.blossom is some(:flower)
    :count => branch.leaves < 6
    :emblem => branch.tenants is not none or challenger is not none
    :livery(colony) => branch.colony() == colony or challenger == colony
  }
}

// This goes by the canvas's own pixels, and knows nothing of the parts' shapes or layers.
test "a press on any painted part means a branch that has such a part" with test_tabs {
  set_time_limit(300s)
  (seed, tool) = each((1, Order.leaves), (2, Order.thorn))
  game = game_with(motley_tree(seed)) else panic("The tree is whole.")
  challengers = game.forecast().map(report => takeovers(game.tree, report)) else []
  climate = Climate { from: :long_rains, to: :long_rains }
  scene = Scene { tree: game.tree, climate, seeds: 0, tool, challengers }
  tab = open_game(saved: game, is_calm: true)
  tab.click(css(".tool-{tool.name}"))
  wait(1s)

  box = tab.bounding_box(css("canvas"))
  camera = Camera { width: box.width, height: box.height }
  var rng = random.new(seed), seen = Set<Part>(), astray = List<(Part, Point)>()
  for site in all_sites() {
    for _ in 0..100 {
      near = along(site, rng.float() * 1.3).step(rng.float() * 6.3, rng.float() * 45.0)
      at = camera.to_canvas(near)
      pixel = Point(at.x.floor() + 0.5, at.y.floor() + 0.5)
      part = part_painted(paint_of_pixel(tab, pixel)) else continue
      seen.add(part)
      point = camera.to_scene(pixel.x, pixel.y)
      is_right = scene.site_at(point).map(meant => could_paint(scene, meant, part, point))
      if is_right != true { astray.push((part, point)) }
    }
  }

  expect (astray.size, astray.first()) == (0, none)
  expect seen.size == if tool == :leaves { 12 } else { 11 }
}
