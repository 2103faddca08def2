// A press uses the tool on a branch, and a sweep uses it once on each branch that it crosses.
import ./picture/geometry { Camera, Point, nearest_site }
import ./rules/wood { Site }
import ./session

// A hand that slips by fewer pixels than this is still making one press.
const slip = 14.0

data Sweep { pointer: Int, start: Point, visited: List<Site> }

var sweep: Sweep? = none

fn site_under(event: PointerEvent) -> Site? {
  point = Camera { width: event.width, height: event.height }.to_scene(event.x, event.y)
  nearest_site(point, session.targets)
}

pub fn press(event: PointerEvent) {
  if event.button != 0 { return }
  site = site_under(event) else return
  @sweep = Sweep { pointer: event.id, start: Point(event.x, event.y), visited: [site] }
  session.point_at(site)
  session.use_tool()
}

pub fn move(event: PointerEvent) {
  site = site_under(event) else return
  session.point_at(site)
  if edit @sweep is some(sweep) {
    has_moved = sweep.start.distance_to(Point(event.x, event.y)) > slip
    if sweep.pointer != event.id or not has_moved or sweep.visited.has(site) { return }
    sweep.visited.push(site)
    session.use_tool()
  }
}

pub fn release() { @sweep = none }
