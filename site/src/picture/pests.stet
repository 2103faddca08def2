// The aphids, and the marks that show where they'll arrive and die.
import browser
import math { pi }
import ../rules/aphids { AphidChange, Turn }
import ../rules/wood { Site }
import ./geometry { Point, Print, between_tips, tip_of }
import ./shapes { Pen, disc, line, oval, polygon }

const aphid_green = "#5ff5d0"
const aphid_ink = "#06302a"

// Half an aphid's length, and half its width, in its usual size.
const half_length = 8.5
const half_width = 6.5

fn legs(at: Point, angle: F64, size: F64) -> List<List<Point>> {
  [-0.5, 0.0, 0.5].map(slant => [-9.5, 9.5].map(it => at.step(angle + pi / 2.0 + slant, it * size)))
}

// A plump bug that faces along `angle`.
fn draw_aphid(pen: Pen, at: Point, angle: F64, size: F64) {
  for pair in legs(at, angle, size) { line(pen, pair, size, aphid_ink) }
  oval(pen, at, half_length * size, half_width * size, aphid_ink, tilt: angle)
  oval(pen, at.step(angle, -1.2 * size), 6.0 * size, 5.2 * size, aphid_green, tilt: angle)
}

// A branch's aphids stand round its emblem and face outward, below where its blossoms grow.
const stances = [0.25, pi / 2.0, pi - 0.25]

fn aphid_place(center: Point, angle: F64, print: Print) -> Point {
  center.step(angle, 19.5 * print.swell())
}

pub fn aphid_places(site: Site, print: Print) -> List<Point> {
  stances.map(angle => aphid_place(tip_of(site), angle, print))
}

pub fn draw_aphids(pen: Pen, center: Point, print: Print) {
  for angle in stances {
    draw_aphid(pen, aphid_place(center, angle, print), angle, print.swell())
  }
}

pub fn is_on_aphids(point: Point, site: Site, print: Print) -> Bool {
  size = print.swell()
  stances.any(angle => {
    at = aphid_place(tip_of(site), angle, print)
    point.is_in_oval(at, half_length * size, half_width * size, angle)
      or legs(at, angle, size).any(pair => point.is_within(pair, margin: size / 2.0))
  })
}

// Aphids on their way to or from a site in a replay. `share` runs from 0 to 1.
pub data Drift { site: Site, turn: Turn, share: F64, stays: Bool = true }

// The dead fall, the living crawl, and a flight that can't settle touches down and flies on.
pub fn Drift.center(self) -> Point {
  tip = tip_of(@site)
  match @turn {
    :dies => tip.plus(0, 130.0 * @share * @share)
    :spreads(from) => between_tips(from, @site, @share)
    :lands => {
      to_go = max(1.0 - @share / 0.6, 0.0)
      gone = if @stays { 0.0 } else { max(@share - 0.7, 0.0) / 0.3 }
      tip.plus(300.0 * (gone - to_go), -700.0 * (to_go + gone).pow(2))
    }
  }
}

pub fn draw_drift(pen: Pen, drift: Drift, print: Print) {
  if drift.turn == :lands {
    for angle in stances {
      for side in [-1.0, 1.0] {
        wing = angle + side * (1.9 + (drift.share * 90.0).sin() * 0.3)
        at = aphid_place(drift.center(), angle, print).step(wing, 10.0 * print.swell())
        oval(
          pen,
          at,
          8.0 * print.swell(),
          3.5 * print.swell(),
          "rgb(255 255 255 / 0.8)",
          tilt: wing,
        )
      }
    }
  }

  if drift.turn == :dies { pen.global_alpha = 1.0 - drift.share.pow(3) }
  draw_aphids(pen, drift.center(), print)
  pen.global_alpha = 1
}

pub fn aphid_mark_place(site: Site, print: Print) -> Point {
  tip_of(site).plus(-17.0 * print.swell(), -12.0 * print.swell())
}

fn mark_radius(print: Print) -> F64 { 12.0 * print.swell() }

pub fn is_on_aphid_mark(point: Point, change: AphidChange, print: Print) -> Bool {
  point.distance_to(aphid_mark_place(change.site, print)) <= mark_radius(print)
}

const arrow = [
  (-0.25, -0.7), (0.25, -0.7), (0.25, -0.1), (0.65, -0.1), (0.0, 0.75), (-0.65, -0.1),
  (-0.25, -0.1),
]

// An arrow shows where aphids are about to arrive, and an aphid that's struck out where they'll
// die.
pub fn draw_aphid_mark(pen: Pen, change: AphidChange, print: Print) {
  (at, radius) = (aphid_mark_place(change.site, print), mark_radius(print))
  if change.turn == :dies {
    disc(pen, at, radius, "#ffffff")
    draw_aphid(pen, at, -pi / 2.0, radius / 13.0)
    for angle in [pi / 4.0, -pi / 4.0] {
      line(
        pen,
        [at.step(angle, -radius * 0.8), at.step(angle, radius * 0.8)],
        radius / 4.0,
        "#e0005a",
      )
    }
  } else {
    disc(pen, at, radius, aphid_ink)
    polygon(pen, arrow.map(((x, y)) => at.plus(x * radius, y * radius)), aphid_green)
  }
}
