// The whole picture, from the back to the front.
import browser
import ../rules/browsing { Visit }
import ../rules/giraffe { Giraffe }
import ../rules/takeovers { Takeover }
import ../rules/tree { Tree }
import ../rules/wood { Site }
import ./acacia { draw_fittings, draw_foliage, draw_wood }
import ./beast { Pose, draw_body, draw_head }
import ./geometry { Camera, Point, tip_of }
import ./growth { Growth }
import ./insects { draw_emblem, draw_patrol }
import ./land { Climate, draw_land }
import ./marks { center_of, draw_challenger, draw_cursor, draw_reach, draw_shoots }
import ./shapes { Pen }

pub data Scene {
  tree: Tree,
  climate: Climate,
  cursor: Site? = none,
  shows_shoots: Bool = false,
  expected: List<Visit> = [],
  challengers: List<Takeover> = [],
}

// `clock` is in seconds, and drives the wind, the rain and the ants' patrols.
pub fn draw_scene(pen: Pen, camera: Camera, scene: Scene, growth: Growth, clock: F64) {
  origin = camera.to_canvas(Point(0, 0))
  pen.set_transform(camera.scale(), 0, 0, camera.scale(), origin.x, origin.y)
  pen.line_cap = :round
  pen.line_join = :round
  draw_land(pen, camera.to_scene(0, 0), scene.climate, clock)
  for visit in scene.expected {
    draw_reach(pen, visit)
    draw_far_giraffe(pen, visit.giraffe, clock)
  }

  draw_foliage(pen, growth, clock)
  if scene.cursor is some(site) { draw_cursor(pen, site) }
  if scene.shows_shoots { draw_shoots(pen, scene.tree) }
  draw_wood(pen, scene.tree, growth)
  for site, grown in scene.tree.sites {
    branch = grown else continue
    draw_fittings(pen, site, branch)
    tenants = branch.tenants else continue
    draw_patrol(pen, site, tenants, clock)
    draw_emblem(pen, tip_of(site), tenants)
  }

  for takeover in scene.challengers { draw_challenger(pen, takeover, clock) }
}

fn draw_far_giraffe(pen: Pen, giraffe: Giraffe, clock: F64) {
  (height, ground) = (F64(giraffe.stature.reach) * 0.27, -26.0)
  facing = if giraffe.side == :right { -1.0 } else { 1.0 }
  mouth = Point(center_of(giraffe.side) - facing * 38.0, ground - height * 0.92)
  pose = Pose { mouth, height, facing, ground }
  draw_body(pen, pose, clock)
  draw_head(pen, pose, clock)
}
