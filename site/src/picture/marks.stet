// The marks that help the player to plan.
import browser
import ../rules/browsing { Visit }
import ../rules/giraffe { Side }
import ../rules/spending { misfit }
import ../rules/takeovers { Takeover }
import ../rules/tree { Tree, max_leaves }
import ../rules/wood { Site, all_sites }
import ./geometry { Point, Print, along, girth, tip_of }
import ./livery { color_of, emblem }
import ./shapes { Pen, disc, label, line, polygon, write }

// Shows a + where a branch can grow, and a × where nippers would bite it off.
pub fn draw_shoots(pen: Pen, tree: Tree, print: Print) {
  for site in all_sites() {
    (sign, color) = match misfit(tree, :branch, site) {
      none => ("+", "#2f6b2a")
      some(:nipped) => ("×", color_of(:nippers))
      else => continue
    }

    pen.set_line_dash([2.0, 8.0])
    line(pen, List.filled_by(7, n => along(site, F64(n) / 6.0)), 3, "rgb(80 58 36 / 0.55)")
    pen.set_line_dash([])
    disc(pen, tip_of(site), 15, color)
    disc(pen, tip_of(site), 13, "#fffaf0")
    write(pen, sign, tip_of(site).plus(0, -1), print.size(20), color)
  }
}

// A glow behind the chosen place.
pub fn draw_glow(pen: Pen, site: Site) {
  glow = "rgb(255 244 170 / 0.8)"
  line(
    pen,
    List.filled_by(7, n => along(site, F64(n + 1) / 7.0)),
    girth(site, 0.5) * 2.0 + 18.0,
    glow,
  )
  disc(pen, tip_of(site), 21, glow)
}

pub fn center_of(side: Side) -> F64 { F64(side.from + side.to) / 2.0 }

fn warning(visit: Visit) -> Text {
  "A {visit.giraffe.stature.name} will eat {visit.bites.size} of {visit.leaves}"
}

fn brief_warning(visit: Visit) -> Text {
  name = visit.giraffe.stature.name
  "{name[..1].upper_ascii()}{name[1..]} eats {visit.bites.size} of {visit.leaves}"
}

// Shades all that a giraffe will reach, and says what it will eat if nothing changes.
pub fn draw_reach(pen: Pen, visit: Visit, print: Print) {
  (side, reach) = (visit.giraffe.side, F64(visit.giraffe.stature.reach))
  color = if visit.bites.is_empty() { "#2f6b2a" } else { "#b4500f" }
  pen.begin_path()
  pen.round_rect(F64(side.from) + 2.0, -reach, F64(side.to - side.from) - 4.0, reach + 36.0, 16)
  pen.fill_style = "rgb(255 225 160 / 0.22)"
  pen.fill()
  pen.set_line_dash([7.0, 8.0])
  pen.line_width = 2
  pen.stroke_style = color
  pen.stroke()
  pen.set_line_dash([])
  words = if print.is_large() { brief_warning(visit) } else { warning(visit) }
  label(pen, words, Point(center_of(side), 36), color, print)
}

pub fn challenger_place(site: Site) -> Point { tip_of(site).plus(16, -13) }

// It throbs a little to either side of this.
const challenger_size = 12.0

pub fn is_on_challenger(point: Point, takeover: Takeover) -> Bool {
  point.is_within(emblem(takeover.colony, challenger_place(takeover.site), challenger_size))
}

// A branch that's about to change hands has its next tenants' emblem beside its own. Large print
// fills more of it, since a larger one would cover the tenants' figure.
pub fn draw_challenger(pen: Pen, takeover: Takeover, print: Print, clock: F64) {
  at = challenger_place(takeover.site)
  polygon(pen, emblem(takeover.colony, at, challenger_size + (clock * 4.0).sin() * 1.5), "#fffaf0")
  polygon(
    pen,
    emblem(takeover.colony, at, min(8.5 * print.swell(), 10.5)),
    color_of(takeover.colony),
  )
  write(pen, "!", at, print.size(13), "white")
}

// The count sits on the wood, since a drag among the leaves may be nearer to the next branch up.
pub fn missing_leaves_place(site: Site) -> Point { along(site, 0.62) }

// The count's pill is the same in any font, so that a press can find it.
const pill_radius = 12.25

fn pill_ends(site: Site) -> List<Point> {
  [-10.5, 10.5].map(x => missing_leaves_place(site).plus(x, 0))
}

// The branch whose count of missing leaves is on top at a point.
pub fn missing_leaves_at(tree: Tree, point: Point) -> Site? {
  tree.grown_sites().last_where(site => {
    tree.leaves_at(site) < max_leaves and point.is_within(pill_ends(site), margin: pill_radius)
  })
}

// One missing leaf is hard to see, so each branch that's short says by how many.
pub fn draw_missing_leaves(pen: Pen, tree: Tree, print: Print) {
  for site in tree.grown_sites() {
    missing = max_leaves - tree.leaves_at(site)
    if missing > 0 {
      line(pen, pill_ends(site), pill_radius * 2.0, "#23481f")
      write(pen, "+{missing}", missing_leaves_place(site), print.size(14), "white")
    }
  }
}
