// The tree itself: its wood, thorns, nectar and blossoms.
import browser
import math { pi, tau }
import ../rules/tree { Blossom, Branch, Tree }
import ../rules/wood { Site }
import ./geometry { Point, along, girth, heading, scatter, tip_of }
import ./growth { Growth }
import ./livery { color_of }
import ./shapes { Pen, disc, line, oval, polygon }

const bark = "#6b4c33"
const sunlit_bark = "#a07c54"

// A branch is edged in the color of the colony that holds it.
pub fn draw_wood(pen: Pen, tree: Tree, growth: Growth) {
  for site in tree.grown_sites() {
    colony = tree.colony_at(site) else continue
    draw_limb(pen, site, growth.wood[site], 2.6, color_of(colony))
  }

  roots = [
    (-36.0, 7.0), (-19.0, -5.0), (-11.0, -34.0), (17.0, -34.0), (21.0, -4.0), (38.0, 7.0),
    (2.0, 10.0),
  ]
  polygon(pen, roots.map(((x, y)) => Point(x, y)), bark)
  for site in tree.grown_sites() { draw_limb(pen, site, growth.wood[site], 0, bark) }
  for site in tree.grown_sites() {
    draw_limb(pen, site, growth.wood[site], -girth(site, 1) * 0.45, sunlit_bark)
  }

  polygon(pen, roots.map(((x, y)) => Point(x * 0.66, y - 3.0)), sunlit_bark)
}

fn draw_limb(pen: Pen, site: Site, length: F64, padding: F64, color: Str) {
  var left = List<Point>(), right = List<Point>()
  for step in 0..=6 {
    share = length * F64(step) / 6.0
    (center, across) = (along(site, share), heading(site, share) + pi / 2.0)
    left.push(center.step(across, -girth(site, share) - padding))
    right.push(center.step(across, girth(site, share) + padding))
  }

  polygon(pen, left + right.reversed(), color)
  disc(pen, along(site, length), girth(site, length) + padding, color)
}

pub fn draw_fittings(pen: Pen, site: Site, branch: Branch) {
  for n in 0..branch.thorns { draw_thorn(pen, thorn_place(site, n), upward(site)) }
  for n in 0..branch.nectar { draw_drop(pen, drop_place(site, n)) }
  if branch.blossom is some(blossom) {
    for (x, y) in [(-30.0, -17.0), (0.0, -29.0), (30.0, -18.0)] {
      draw_blossom(pen, tip_of(site).plus(x, y), blossom)
    }
  }
}

// The direction of a branch's upper side. Thorns grow on that side, and nectar hangs from the
// other.
fn upward(site: Site) -> F64 {
  angle = heading(site, 0.5)
  if angle.cos() > 0.0 { angle - pi / 2.0 } else { angle + pi / 2.0 }
}

const fitting_places = [0.53, 0.72, 0.34]

pub fn thorn_place(site: Site, n: Int) -> Point {
  along(site, fitting_places[n]).step(upward(site), girth(site, fitting_places[n]) + 6.0)
}

pub fn drop_place(site: Site, n: Int) -> Point {
  along(site, fitting_places[n]).step(upward(site), -girth(site, fitting_places[n]) - 9.0)
}

fn draw_thorn(pen: Pen, center: Point, angle: F64) {
  for spread in [-0.5, 0.5] {
    spine = [
      center.step(angle + 1.5, 3.5),
      center.step(angle + spread, 23),
      center.step(angle - 1.5, 3.5),
    ]
    line(pen, spine, 1.2, "rgb(70 45 25 / 0.5)")
    polygon(pen, spine, "#fffaea")
  }

  disc(pen, center, 7.5, "#3b2620")
  disc(pen, center.plus(-2.2, -2.4), 2.6, "#7a5546")
  disc(pen, center.plus(2.4, 1.8), 1.7, "#0d0705")
}

fn draw_drop(pen: Pen, center: Point) {
  pen.begin_path()
  pen.move_to(center.x, center.y - 10.0)
  pen.arc(center.x, center.y, 5.4, -0.55, pi + 0.55)
  pen.close_path()
  pen.fill_style = "#ffb91f"
  pen.fill()
  pen.line_width = 1.2
  pen.stroke_style = "#9a5a08"
  pen.stroke()
  disc(pen, center.plus(-2, -1.6), 1.2, "#fff6d6")
}

fn draw_blossom(pen: Pen, center: Point, blossom: Blossom) {
  match blossom {
    :bud => {
      disc(pen, center, 6, "#8d2f4b")
      disc(pen, center.plus(0, -0.6), 4.6, "#f5a3b5")
    }
    :flower => {
      for n in 0..9 {
        disc(pen, center.step(F64(n) * tau / 9.0, 7), 2.8, "#fffdf2")
      }

      disc(pen, center, 6, "#ffe680")
    }
  }
}
