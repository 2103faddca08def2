// A press uses the tool on a branch, and a sweep uses it once on each branch that it crosses.
// Prune is too drastic to sweep, and a double click sheds or prunes only once.
import browser
import ./chosen_place
import ./orders
import ./picture/geometry { Camera, Point, nearest_site }
import ./picture/scene { Scene }
import ./rules/spending { Order }
import ./rules/tree { Branch }
import ./rules/wood { Site }
import ./session
import ./tools

// A hand that slips by fewer pixels than this is still making one press.
const slip = 14.0

// A quick pointer is reported only now and then, so the way between is tried every few pixels.
const stride = 4.0

// Its points are in the canvas's pixels. It does nothing within `slack` of its start.
data Sweep { pointer: Int, start: Point, latest: Point, visited: List<Site>, slack: F64 = slip }

var sweep: Sweep? = none

// A double click's presses are within this many milliseconds and pixels of each other. The browser
// doesn't count clicks until after a press, or for a finger until it has lifted.
const double_click_time = 500.0
const double_click_reach = 20.0

pub data Press { pixel: Point, time: F64 }

pub fn Press.is_repeated_by(self, next: Press) -> Bool {
  next.time - @time <= double_click_time and next.pixel.distance_to(@pixel) <= double_click_reach
}

// The latest press that shed or pruned a branch, and what it left there.
data Cut { order: Order, site: Site, left: Branch?, press: Press }

var last_cut: Cut? = none

// Whether a press only repeats this one, and would take a neighbor instead.
fn Cut.is_repeated_by(self, next: Press) -> Bool {
  tools.in_hand.order == @order
    and session.game.tree.sites[@site] == @left
    and @press.is_repeated_by(next)
}

fn in_scene(pixel: Point, event: PointerEvent) -> Point {
  Camera { width: event.width, height: event.height }.to_scene(pixel.x, pixel.y)
}

fn nearest_wood(pixel: Point, event: PointerEvent) -> Site? {
  nearest_site(in_scene(pixel, event), chosen_place.choices)
}

// The Branch tool is aimed at shoots, which stand among other branches' leaves.
fn site_to_press(pixel: Point, event: PointerEvent, scene: Scene) -> Site? {
  if tools.in_hand.order is some(:branch) { return nearest_wood(pixel, event) }
  scene.site_at(in_scene(pixel, event))
}

pub fn press(event: PointerEvent, scene: Scene) {
  // A finger that joins another is never the primary pointer.
  is_primary = browser.event_of(event.handle)?.as<browser.PointerEvent>()?.is_primary
  if event.button != 0 or is_primary == false { return }
  here = Point(event.x, event.y)
  this_press = Press { pixel: here, time: event.time_stamp }
  if edit @last_cut is some(cut) and cut.is_repeated_by(this_press) {
    cut.press.time = this_press.time

    // It may yet turn out to be a drag.
    @sweep = Sweep {
      pointer: event.id,
      start: here,
      latest: here,
      visited: [cut.site],
      slack: double_click_reach,
    }

    return
  }

  site = site_to_press(here, event, scene) else return
  @sweep = Sweep { pointer: event.id, start: here, latest: here, visited: [site] }
  chosen_place.choose(site)
  before = copy session.game.tree.sites[site]
  orders.use_tool(by_finger: event.touch)
  left = session.game.tree.sites[site]
  if tools.in_hand.order is some(order) and order is :shed | :prune and left != before {
    @last_cut = Cut { order, site, left, press: this_press }
  }
}

pub fn move(event: PointerEvent, scene: Scene) {
  here = Point(event.x, event.y)
  var is_sweeping = false
  if @sweep is some(sweep) and sweep.pointer == event.id {
    is_sweeping = sweep.start.distance_to(here) > sweep.slack
    from = copy sweep.latest
    steps = (from.distance_to(here) / stride).ceil().to_int_clamped(1, 1000)
    for step in 1..=steps { sweep_over(from.toward(here, F64(step) / F64(steps)), event) }
  }

  under = if is_sweeping { nearest_wood(here, event) } else { site_to_press(here, event, scene) }
  if under is some(site) { chosen_place.choose(site) }
}

fn sweep_over(pixel: Point, event: PointerEvent) {
  if edit @sweep is some(sweep) {
    sweep.latest = pixel
    site = nearest_wood(pixel, event) else return
    if sweep.start.distance_to(pixel) <= sweep.slack or sweep.visited.has(site) { return }
    sweep.visited.push(site)
    chosen_place.choose(site)
    if tools.in_hand.order is not some(:prune) { orders.use_tool(by_finger: event.touch) }
  }
}

pub fn release() { @sweep = none }
