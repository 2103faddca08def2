// A press uses the tool on a branch, and a sweep uses it once on each branch that it crosses.
import browser
import ./chosen_place
import ./double_presses
import ./orders
import ./picture/geometry { Camera, Point, nearest_site }
import ./picture/scene { Scene }
import ./rules/wood { Site }
import ./tools { Tool }

// A press means the branch whose own part is painted there, or the one whose wood is nearest.
type Aim = painted_part | nearest_wood

// How a tool takes a press. One that `cuts` is used only once by a double press.
data Manner { aim: Aim = :painted_part, sweeps: Bool = true, cuts: Bool = false }

table manner_of(tool: Tool) -> Manner {
  :branch => Manner { aim: :nearest_wood }  // Shoots stand among other branches' leaves.
  :shed   => Manner { cuts: true }
  :prune  => Manner { cuts: true, sweeps: false }  // It's too drastic to sweep.
  else    => Manner {}
}

live manner = manner_of(tools.in_hand)

// A hand that slips by fewer pixels than this is still making one press.
const slip = 14.0

// A quick pointer is reported only now and then, so the way between is tried every few pixels.
const stride = 4.0

// Its points are in the canvas's pixels. It does nothing within `slack` of its start.
data Sweep { pointer: Int, start: Point, latest: Point, visited: List<Site>, slack: F64 }

var sweep: Sweep? = none

fn in_scene(pixel: Point, event: PointerEvent) -> Point {
  Camera { width: event.width, height: event.height }.to_scene(pixel.x, pixel.y)
}

fn nearest_wood(pixel: Point, event: PointerEvent) -> Site? {
  nearest_site(in_scene(pixel, event), chosen_place.choices)
}

fn site_to_press(pixel: Point, event: PointerEvent, scene: Scene) -> Site? {
  match @manner.aim {
    :painted_part => scene.site_at(in_scene(pixel, event))
    :nearest_wood => nearest_wood(pixel, event)
  }
}

pub fn press(event: PointerEvent, scene: Scene) {
  // A finger that joins another is never the primary pointer.
  is_primary = browser.event_of(event.handle)?.as<browser.PointerEvent>()?.is_primary
  if event.button != 0 or is_primary == false { return }

  if double_presses.absorb_repeat(event) is some(cut_site) {
    // It may yet turn out to be a drag.
    begin_sweep(event, cut_site, double_presses.reach)
  } else if site_to_press(Point(event.x, event.y), event, scene) is some(site) {
    begin_sweep(event, site, slip)
    chosen_place.choose(site)
    was_used = orders.use_tool(by_finger: event.touch)
    if was_used and @manner.cuts { double_presses.note_cut(site, event) }
  }
}

fn begin_sweep(event: PointerEvent, site: Site, slack: F64) {
  start = Point(event.x, event.y)
  @sweep = Sweep { pointer: event.id, start, latest: start, visited: [site], slack }
}

pub fn move(event: PointerEvent, scene: Scene) {
  here = Point(event.x, event.y)
  var is_sweeping = false
  if @sweep is some(sweep) and sweep.pointer == event.id {
    is_sweeping = sweep.start.distance_to(here) > sweep.slack
    from = copy sweep.latest
    steps = (from.distance_to(here) / stride).ceil().to_int_clamped(1, 1000)
    for step in 1..=steps { sweep_over(from.toward(here, F64(step) / F64(steps)), event) }
  }

  under = if is_sweeping { nearest_wood(here, event) } else { site_to_press(here, event, scene) }
  if under is some(site) { chosen_place.choose(site) }
}

fn sweep_over(pixel: Point, event: PointerEvent) {
  if edit @sweep is some(sweep) {
    sweep.latest = pixel
    site = nearest_wood(pixel, event) else return
    if sweep.start.distance_to(pixel) <= sweep.slack or sweep.visited.has(site) { return }
    sweep.visited.push(site)
    chosen_place.choose(site)
    if @manner.sweeps { orders.use_tool(by_finger: event.touch) }
  }
}

pub fn release() { @sweep = none }
