// The whole picture, from the back to the front.
import browser
import ../rules/aphids { AphidChange }
import ../rules/browsing { Visit }
import ../rules/giraffe { Giraffe }
import ../rules/spending { Order }
import ../rules/takeovers { Takeover }
import ../rules/tree { Tree }
import ../rules/wood { Site, all_sites }
import ./acacia { draw_fittings, draw_wood, is_on_fittings, wood_at }
import ./beast { Pose, draw_body, draw_head }
import ./encounter { Encounter }
import ./foliage { Foliage, foliage_at }
import ./geometry { Camera, Point, Print, nearest_site, tip_of }
import ./growth { Growth }
import ./insects { Column, draw_column, draw_emblem, draw_patrol, is_on_emblem }
import ./land { Climate, draw_land, draw_seedlings }
import ./marks {
  center_of, draw_challenger, draw_glow, draw_missing_leaves, draw_reach, draw_shoots,
  is_on_challenger, missing_leaves_at,
}
import ./pests { Drift, draw_aphid_mark, draw_aphids, draw_drift, is_on_aphid_mark, is_on_aphids }
import ./shapes { Pen, label }
import ./tags { Tag, draw_tag_lines, draw_tags, tag_at }

// Large print shows `brief` in place of the words.
pub data Caption { words: Text, at: Point, color: Text, brief: Text? = none }

pub data Scene {
  tree: Tree,
  climate: Climate,
  seeds: Int,
  far_giraffes: List<Giraffe> = [],
  print: Print = Print {},
  tags: List<Tag> = [],
  // These show while the player plans.
  chosen: Site? = none,
  tool: Order? = none,
  expected: List<Visit> = [],
  challengers: List<Takeover> = [],
  aphid_marks: List<AphidChange> = [],
  // These show while a season passes.
  columns: List<Column> = [],
  drifts: List<Drift> = [],
  encounter: Encounter? = none,
  captions: List<Caption> = [],
}

// `clock` is in seconds, and drives the wind, the rain and the ants' patrols.
pub fn draw_scene(
  pen: Pen,
  camera: Camera,
  scene: Scene,
  foliage: Foliage,
  growth: Growth,
  clock: F64,
) {
  origin = camera.to_canvas(Point(0, 0))
  pen.set_transform(camera.scale(), 0, 0, camera.scale(), origin.x, origin.y)
  pen.line_cap = :round
  pen.line_join = :round
  draw_land(pen, camera.to_scene(0, 0), scene.climate, clock)
  draw_seedlings(pen, scene.seeds)
  for visit in scene.expected { draw_reach(pen, visit, scene.print) }
  for giraffe in scene.far_giraffes { draw_far_giraffe(pen, giraffe, clock) }
  foliage.draw(pen, growth, clock)
  if scene.encounter is some(encounter) { draw_body(pen, encounter.pose(), clock) }
  if scene.chosen is some(site) { draw_glow(pen, site) }
  if scene.tool is some(:branch) { draw_shoots(pen, scene.tree, scene.print) }
  draw_wood(pen, scene.tree, growth)
  draw_tag_lines(pen, scene.tags, scene.print)
  draw_branch_life(pen, scene, clock)
  if scene.tool is some(:leaves) { draw_missing_leaves(pen, scene.tree, scene.print) }
  for change in scene.aphid_marks { draw_aphid_mark(pen, change, scene.print) }
  for takeover in scene.challengers { draw_challenger(pen, takeover, scene.print, clock) }
  draw_tags(pen, scene.tags, scene.print)
  for column in scene.columns { draw_column(pen, column, clock) }
  for drift in scene.drifts { draw_drift(pen, drift, scene.print) }
  if scene.encounter is some(encounter) {
    draw_head(pen, encounter.pose(), clock)
    encounter.draw_swarm(pen)
    encounter.draw_scales(pen, scene.print)
  }

  for caption in scene.captions {
    brief = if scene.print.is_large() { caption.brief } else { none }
    label(pen, brief else caption.words, caption.at, caption.color, scene.print)
  }
}

fn draw_branch_life(pen: Pen, scene: Scene, clock: F64) {
  swarming = scene.encounter.map(it => it.visit.swarm.map(party => party.route[0])) else []
  for site, grown in scene.tree.sites {
    branch = grown else continue
    draw_fittings(pen, site, branch)
    tenants = branch.tenants else continue
    if not swarming.has(site) { draw_patrol(pen, site, tenants, clock) }
    if branch.has_aphids { draw_aphids(pen, tip_of(site), scene.print) }
    draw_emblem(pen, tip_of(site), tenants, scene.print)
  }
}

// The branch whose own part is painted on top at a point, or else the one whose wood is
// nearest. These are the layers of `draw_scene`, from the front to the back.
pub fn Scene.site_at(self, point: Point) -> Site? {
  if tag_at(@tags, point) is some(site) { return site }
  if @challengers.last_where(it => is_on_challenger(point, it)) is some(it) { return it.site }

  if @aphid_marks.last_where(it => is_on_aphid_mark(point, it, @print)) is some(it) {
    return it.site
  }

  if @tool is some(:leaves) and missing_leaves_at(@tree, point) is some(site) { return site }
  branch_life_at(@tree, point, @print)
    else wood_at(@tree, point)
    else foliage_at(@tree, point)
    else nearest_site(point, @tree.grown_sites())
}

fn branch_life_at(tree: Tree, point: Point, print: Print) -> Site? {
  all_sites().last_where(site => {
    branch = tree.sites[site] else return false
    is_on_fittings(point, site, branch)
      or (branch.has_aphids and is_on_aphids(point, site, print))
      or (branch.tenants is some(tenants) and is_on_emblem(point, tip_of(site), tenants, print))
  })
}

fn draw_far_giraffe(pen: Pen, giraffe: Giraffe, clock: F64) {
  (height, ground) = (F64(giraffe.stature.reach) * 0.2, -16.0)
  facing = if giraffe.side == :right { -1.0 } else { 1.0 }
  mouth = Point(center_of(giraffe.side) - facing * 38.0, ground - height * 0.92)
  pose = Pose { mouth, height, facing, ground }
  draw_body(pen, pose, clock)
  draw_head(pen, pose, clock)
}
