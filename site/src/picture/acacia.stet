// The tree itself: its wood, thorns, nectar and blossoms.
import browser
import math { pi, tau }
import ../rules/tree { Blossom, Branch, Tree }
import ../rules/wood { Site, trunk }
import ./geometry { Point, along, girth, heading, tip_of }
import ./growth { Growth }
import ./livery { color_of }
import ./shapes { Pen, disc, line, polygon }

const bark = "#6b4c33"
const sunlit_bark = "#a07c54"

const edging = 2.6

// The padding that leaves just a branch's sunlit middle.
fn sunlit_padding(site: Site) -> F64 { -girth(site, 1) * 0.45 }

const roots = [
  (-36.0, 7.0), (-19.0, -5.0), (-11.0, -34.0), (17.0, -34.0), (21.0, -4.0), (38.0, 7.0),
  (2.0, 10.0),
].map(((x, y)) => Point(x, y))

// A branch is edged in the color of the colony that holds it.
pub fn draw_wood(pen: Pen, tree: Tree, growth: Growth) {
  for site in tree.grown_sites() {
    colony = tree.colony_at(site) else continue
    draw_limb(pen, site, growth.wood[site], edging, color_of(colony))
  }

  polygon(pen, roots, bark)
  for site in tree.grown_sites() { draw_limb(pen, site, growth.wood[site], 0, bark) }
  for site in tree.grown_sites() {
    draw_limb(pen, site, growth.wood[site], sunlit_padding(site), sunlit_bark)
  }

  polygon(pen, roots.map(it => Point(it.x * 0.66, it.y - 3.0)), sunlit_bark)
}

// The branch whose wood is on top at a point.
pub fn wood_at(tree: Tree, point: Point) -> Site? {
  if point.is_within(roots) { return trunk }
  sites = tree.grown_sites()
  sites.last_where(site => is_on_limb(point, site, sunlit_padding(site)))
    else sites.last_where(site => is_on_limb(point, site, 0))
    else sites.last_where(
      site => tree.colony_at(site) is not none and is_on_limb(point, site, edging)
    )
}

fn limb_outline(site: Site, length: F64, padding: F64) -> List<Point> {
  var left = List<Point>(), right = List<Point>()
  for step in 0..=6 {
    share = length * F64(step) / 6.0
    (center, across) = (along(site, share), heading(site, share) + pi / 2.0)
    left.push(center.step(across, -girth(site, share) - padding))
    right.push(center.step(across, girth(site, share) + padding))
  }

  left + right.reversed()
}

fn draw_limb(pen: Pen, site: Site, length: F64, padding: F64, color: Str) {
  polygon(pen, limb_outline(site, length, padding), color)
  disc(pen, along(site, length), girth(site, length) + padding, color)
}

fn is_on_limb(point: Point, site: Site, padding: F64) -> Bool {
  point.is_within(limb_outline(site, 1, padding))
    or point.distance_to(tip_of(site)) <= girth(site, 1) + padding
}

pub fn draw_fittings(pen: Pen, site: Site, branch: Branch) {
  for n in 0..branch.thorns { draw_thorn(pen, thorn_place(site, n), upward(site)) }
  for n in 0..branch.nectar { draw_drop(pen, drop_place(site, n)) }
  if branch.blossom is some(blossom) {
    for center in blossom_places(site) { draw_blossom(pen, center, blossom) }
  }
}

pub fn is_on_fittings(point: Point, site: Site, branch: Branch) -> Bool {
  for n in 0..branch.thorns {
    if is_on_thorn(point, thorn_place(site, n), upward(site)) { return true }
  }

  for n in 0..branch.nectar {
    if is_on_drop(point, drop_place(site, n)) { return true }
  }

  blossom = branch.blossom else return false
  blossom_places(site).any(center => is_on_blossom(point, center, blossom))
}

// The direction of a branch's upper side. Thorns grow on that side, and nectar hangs from the
// other.
fn upward(site: Site) -> F64 {
  angle = heading(site, 0.5)
  if angle.cos() > 0.0 { angle - pi / 2.0 } else { angle + pi / 2.0 }
}

const fitting_places = [0.53, 0.72, 0.34]

pub fn thorn_place(site: Site, n: Int) -> Point {
  along(site, fitting_places[n]).step(upward(site), girth(site, fitting_places[n]) + 6.0)
}

pub fn drop_place(site: Site, n: Int) -> Point {
  along(site, fitting_places[n]).step(upward(site), -girth(site, fitting_places[n]) - 9.0)
}

pub fn blossom_places(site: Site) -> List<Point> {
  [(-30.0, -17.0), (0.0, -29.0), (30.0, -18.0)].map(((x, y)) => tip_of(site).plus(x, y))
}

// The width of the line around a spine or a drop.
const hairline = 1.2

const thorn_radius = 7.5

fn spines(center: Point, angle: F64) -> List<List<Point>> {
  [-0.5, 0.5].map(spread => [
    center.step(angle + 1.5, 3.5),
    center.step(angle + spread, 23),
    center.step(angle - 1.5, 3.5),
  ])
}

fn is_on_thorn(point: Point, center: Point, angle: F64) -> Bool {
  point.distance_to(center) <= thorn_radius
    or spines(center, angle).any(spine => point.is_within(spine, margin: hairline / 2.0))
}

fn draw_thorn(pen: Pen, center: Point, angle: F64) {
  for spine in spines(center, angle) {
    line(pen, spine, hairline, "rgb(70 45 25 / 0.5)")
    polygon(pen, spine, "#fffaea")
  }

  disc(pen, center, thorn_radius, "#3b2620")
  disc(pen, center.plus(-2.2, -2.4), 2.6, "#7a5546")
  disc(pen, center.plus(2.4, 1.8), 1.7, "#0d0705")
}

// A drop is round, but for a peak that begins at this angle above its center.
const drop_shoulder = 0.55
const drop_radius = 5.4
const drop_peak = 10.0

fn is_on_drop(point: Point, center: Point) -> Bool {
  peak = [
    center.step(-drop_shoulder, drop_radius),
    center.plus(0, -drop_peak),
    center.step(pi + drop_shoulder, drop_radius),
  ]
  point.distance_to(center) <= drop_radius + hairline / 2.0
    or point.is_within(peak, margin: hairline / 2.0)
}

fn draw_drop(pen: Pen, center: Point) {
  pen.begin_path()
  pen.move_to(center.x, center.y - drop_peak)
  pen.arc(center.x, center.y, drop_radius, -drop_shoulder, pi + drop_shoulder)
  pen.close_path()
  pen.fill_style = "#ffb91f"
  pen.fill()
  pen.line_width = hairline
  pen.stroke_style = "#9a5a08"
  pen.stroke()
  disc(pen, center.plus(-2, -1.6), 1.2, "#fff6d6")
}

const heart_radius = 6.0
const petal_radius = 2.8

fn petals(center: Point) -> List<Point> {
  List.filled_by(9, n => center.step(F64(n) * tau / 9.0, 7))
}

fn is_on_blossom(point: Point, center: Point, blossom: Blossom) -> Bool {
  point.distance_to(center) <= heart_radius
    or (blossom == :flower and petals(center).any(it => point.distance_to(it) <= petal_radius))
}

fn draw_blossom(pen: Pen, center: Point, blossom: Blossom) {
  match blossom {
    :bud => {
      disc(pen, center, heart_radius, "#8d2f4b")
      disc(pen, center.plus(0, -0.6), 4.6, "#f5a3b5")
    }
    :flower => {
      for petal in petals(center) { disc(pen, petal, petal_radius, "#fffdf2") }
      disc(pen, center, heart_radius, "#ffe680")
    }
  }
}
