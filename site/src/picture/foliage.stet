// The leaves. A full tree has 186, so each shade is drawn once and then stamped.
import browser
import math { pi }
import ../rules/tree { Tree }
import ../rules/wood { Site }
import ./geometry { Point, scatter, tip_of }
import ./growth { Growth }
import ./shapes { Pen, line, oval }

// Where each of a branch's leaves hangs from its tip, in the order that they grow.
const leaf_places = [
  (-15.0, -10.0), (16.0, -11.0), (-38.0, -4.0), (39.0, -5.0), (-20.0, -24.0), (17.0, -25.0),
]

// Half of a leaf's length, and half of its width.
const half_length = 28.0
const half_width = 14.0

fn droop(site: Int, n: Int) -> F64 {
  leaf_places[n].0 * 0.003 + (scatter(site * 6 + n) - 0.5) * 0.24
}

pub type Foliage { stamps: List<HTMLCanvasElement> }

pub fn Foliage.new() -> Foliage {
  Foliage { stamps: [leaf_stamp("#5c9a3f"), leaf_stamp("#498637"), leaf_stamp("#79b04b")] }
}

// A stamp is 56 by 28, at two pixels to the unit. It's wiped when the browser's graphics restart.
fn leaf_stamp(color: Str) -> HTMLCanvasElement {
  stamp = document.create_element("canvas")
  stamp.width = 112
  stamp.height = 56
  pen = stamp.get_context("2d") else return stamp
  paint_leaf(pen, color)
  stamp.on_contextrestored(_ => paint_leaf(pen, color))
  stamp
}

// An acacia's leaf is a feather of tiny leaflets.
fn paint_leaf(pen: Pen, color: Str) {
  pen.set_transform(2, 0, 0, 2, 56, 28)
  pen.line_cap = :round
  pen.line_join = :round
  oval(pen, Point(0, 0), 24, 9, "#2f5f2e")
  for pair, length in [8.0, 11.5, 13.0, 13.5, 13.0, 11.0, 8.0] {
    stem = Point(F64(pair) * 6.4 - 23.0, 0)
    line(pen, [stem.step(-0.95, length), stem, stem.step(0.95, length)], 3.7, color)
  }
}

pub fn Foliage.draw(self, pen: Pen, growth: Growth, clock: F64) {
  oval(pen, Point(0, 5), 70.0 + growth.leaves.sum() * 1.8, 14, "rgb(40 50 20 / 0.17)")
  for site, leaves in reverse growth.leaves {
    for n, (x, y) in reverse leaf_places {
      size = min(leaves - F64(n), 1.0)
      if size <= 0.0 { continue }
      center = tip_of(site).plus(x * size, y * size)
      sway = (clock * 1.4 + F64(site + n)).sin() * 0.04
      pen.save()
      pen.translate(center.x, center.y)
      pen.rotate(droop(site, n) + sway + (if x < 0.0 { pi } else { 0.0 }))
      pen.scale(size, size)
      pen.draw_image(@stamps[n / 2], -half_length, -half_width, half_length * 2.0, half_width * 2.0)
      pen.restore()
    }
  }
}

// The branch whose leaf is on top at a point. A leaf counts as a plain oval, in still air.
pub fn foliage_at(tree: Tree, point: Point) -> Site? {
  for site in tree.grown_sites() {
    for n, (x, y) in leaf_places[..tree.leaves_at(site)] {
      if point.is_in_oval(tip_of(site).plus(x, y), half_length, half_width, droop(site, n)) {
        return site
      }
    }
  }

  none
}
