// Where things are in the picture. A unit is a centimeter, the trunk's foot is at (0, 0), and y
// runs downward as it does on a canvas.
import ../rules/wood { Site, parent, tip, trunk }

pub data Point { x: F64, y: F64 }

pub fn Point.new(x: F64, y: F64) -> Point { Point { x, y } }

pub fn Point.plus(self, x: F64, y: F64) -> Point { Point(@x + x, @y + y) }

pub fn Point.distance_to(self, other: Point) -> F64 { (other.x - @x).hypot(other.y - @y) }

pub fn Point.angle_to(self, other: Point) -> F64 { (other.y - @y).atan2(other.x - @x) }

pub fn Point.step(self, angle: F64, length: F64) -> Point {
  @plus(angle.cos() * length, angle.sin() * length)
}

pub fn Point.toward(self, other: Point, share: F64) -> Point {
  Point(blend(@x, other.x, share), blend(@y, other.y, share))
}

// Whether it's inside this outline, or within `margin` of its edge. One corner makes a disc, and
// two make a pill.
pub fn Point.is_within(self, corners: [Point], margin: F64 = 0.0) -> Bool {
  var is_inside = false
  for n, from in corners {
    to = corners[(n + 1) % corners.size]
    if @distance_to_line(from, to) <= margin { return true }

    // A ray to the right from inside an outline crosses it an odd number of times.
    is_level = (from.y > @y) != (to.y > @y)
    if is_level and @x < blend(from.x, to.x, (@y - from.y) / (to.y - from.y)) {
      is_inside = not is_inside
    }
  }

  is_inside
}

pub fn Point.is_in_oval(self, center: Point, across: F64, down: F64, tilt: F64) -> Bool {
  angle = center.angle_to(self) - tilt
  center.distance_to(self) * (angle.cos() / across).hypot(angle.sin() / down) <= 1.0
}

pub fn Point.distance_to_line(self, from: Point, to: Point) -> F64 {
  if from == to { return @distance_to(from) }
  (x, y) = (to.x - from.x, to.y - from.y)
  share = ((@x - from.x) * x + (@y - from.y) * y) / (x * x + y * y)
  @distance_to(from.toward(to, share.clamp(0, 1)))
}

pub fn blend(from: F64, to: F64, share: F64) -> F64 { from + (to - from) * share }

// A number from 0 to 1 that looks random, and is the same in every frame.
pub fn scatter(n: Int) -> F64 { ((F64(n) * 12.9898 + 1.0).sin() * 43758.5453).floor_mod(1.0) }

pub fn tip_of(site: Site) -> Point { Point(F64(tip(site).x), -F64(tip(site).height)) }

// A point on a branch's curve, where 0 is its fork and 1 is its tip.
pub fn along(site: Site, share: F64) -> Point {
  base = if site == trunk { Point(0, 0) } else { tip_of(parent(site)) }
  end = tip_of(site)
  bow = if site % 2 == 0 { 0.13 } else { -0.13 }
  bend = base.toward(end, 0.5).plus((base.y - end.y) * bow, (end.x - base.x) * bow)
  base.toward(bend, share).toward(bend.toward(end, share), share)
}

pub fn heading(site: Site, share: F64) -> F64 {
  along(site, share - 0.02).angle_to(along(site, share + 0.02))
}

// A point on a walk through joined branches. At a whole `progress` it's in the middle of a branch,
// and half way to the next it's at the fork that they share.
pub fn on_route(route: [Site], progress: F64) -> Point {
  index = progress.round().to_int_clamped(0, route.size - 1)
  offset = (progress - F64(index)).clamp(-0.5, 0.5)
  site = route[index]
  is_climbing = if index + 1 < route.size and (offset > 0.0 or index == 0) {
    parent(route[index + 1]) == site
  } else {
    index == 0 or parent(route[index - 1]) != site
  }

  along(site, if is_climbing { 0.5 + offset } else { 0.5 - offset })
}

// A point on the wood between the tips of two joined branches.
pub fn between_tips(from: Site, to: Site, share: F64) -> Point {
  if parent(to) == from { return along(to, share) }
  if parent(from) == to { return along(from, 1.0 - share) }
  if share < 0.5 { along(from, 1.0 - share * 2.0) } else { along(to, share * 2.0 - 1.0) }
}

// Half a branch's thickness. It tapers to the thickness at which its shoots begin.
pub fn girth(site: Site, share: F64) -> F64 {
  forks = F64(site + 1).log2().floor()
  17.0 * 0.69.pow(forks + share)
}

// How far a point is from a branch. The stretch nearest the fork counts as the parent's.
fn distance_to_branch(point: Point, site: Site) -> F64 {
  var nearest = point.distance_to(tip_of(site))
  for share in [0.4, 0.55, 0.7, 0.85] {
    nearest = min(nearest, point.distance_to(along(site, share)))
  }

  nearest
}

// The branch whose wood is nearest, or none if the point is in open sky.
pub fn nearest_site(point: Point, sites: [Site]) -> Site? {
  site = try sites.min_by(site => distance_to_branch(point, site))
  if distance_to_branch(point, site) < 52.0 { site } else { none }
}

// The tree always fits the canvas, and the land and sky fill whatever room is left.
const scene_width = 980.0
const scene_height = 690.0
const foreground = 70.0

// Whether a disc shows whole on a canvas of any shape.
pub fn is_in_view(center: Point, radius: F64) -> Bool {
  center.x.abs() + radius <= scene_width / 2.0
    and foreground - scene_height + radius <= center.y <= foreground - radius
}

pub data Camera { width: F64, height: F64 }

pub fn Camera.scale(self) -> F64 { min(@width / scene_width, @height / scene_height) }

pub fn Camera.to_canvas(self, point: Point) -> Point {
  Point(@width / 2.0 + point.x * @scale(), @height + (point.y - foreground) * @scale())
}

pub fn Camera.to_scene(self, x: F64, y: F64) -> Point {
  Point((x - @width / 2.0) / @scale(), (y - @height) / @scale() + foreground)
}

// Words don't shrink with the picture below this many CSS pixels.
const least_pixels = 9.1

// How large the picture's words have to be. `least` is in the picture's own units.
pub data Print { least: F64 = 0.0 }

// This takes a camera that measures in CSS pixels.
pub fn Camera.print(self) -> Print { Print { least: least_pixels / @scale() } }

pub fn Print.size(self, usual: F64) -> F64 { max(usual, @least) }

// Print this large needs fewer words, or neighboring labels would collide.
pub fn Print.is_large(self) -> Bool { @least > 18.0 }

// How much a badge grows to hold its figure. That's less than the figure does, to spare the leaves.
pub fn Print.swell(self) -> F64 { blend(1, @size(14) / 14.0, 0.5) }
