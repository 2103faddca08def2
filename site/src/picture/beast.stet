// A giraffe. It's drawn a hundred units tall and facing right, with its front feet at (0, 0), and
// then scaled into place.
import browser
import math { pi, tau }
import ./geometry { Point, blend, scatter }
import ./shapes { Pen, disc, line, oval, polygon }

const coat = "#f0cb84"
const shaded_coat = "#d3a75e"
const patch = "#b0652a"
const hoof = "#47301f"

const shoulder = Point { x: -3, y: -55 }
const neck_length = 46.0
const muzzle_length = 12.0

// `facing` is 1 for right and -1 for left, and `flinch` tosses the head by that angle.
pub data Pose { mouth: Point, height: F64, facing: F64, ground: F64 = -6.0, flinch: F64 = 0.0 }

fn Pose.scale(self) -> F64 { @height / 100.0 }

// The neck keeps its length, so the giraffe stands further back to reach a lower leaf.
fn Pose.skull(self) -> Point {
  y = (@mouth.y - @ground) / @scale() - 2.0
  rise = shoulder.y - y
  Point(shoulder.x + max(neck_length * neck_length - rise * rise, 200.0).sqrt(), y)
}

fn Pose.feet(self) -> F64 { @mouth.x - @facing * @scale() * (@skull().x + muzzle_length) }

fn enter(pen: Pen, pose: Pose) {
  pen.save()
  pen.translate(pose.feet(), pose.ground)
  pen.scale(pose.facing * pose.scale(), pose.scale())
}

pub fn draw_body(pen: Pen, pose: Pose, clock: F64) {
  // The legs swing with the ground that's covered, so the feet are still when the giraffe is.
  stride = pose.facing * pose.feet() / pose.scale() / 9.0
  enter(pen, pose)
  oval(pen, Point(-14, 0), 25, 2, "rgb(40 50 20 / 0.17)")
  draw_leg(pen, -5, stride + pi, shaded_coat)
  draw_leg(pen, -25, stride + pi + 0.8, shaded_coat)
  tuft = Point(-36.0 + (clock * 2.5).sin() * 1.5, -32)
  line(pen, [Point(-31, -52), Point(-35, -45), tuft], 0.9, shaded_coat)
  oval(pen, tuft, 1.3, 4, hoof)
  draw_leg(pen, -3, stride, coat)
  draw_leg(pen, -27, stride + 0.8, coat)
  draw_neck(pen, pose.skull())
  draw_torso(pen)
  pen.restore()
}

fn draw_leg(pen: Pen, x: F64, stride: F64, color: Str) {
  hip = Point(x, -47)
  swing = pi / 2.0 - stride.sin() * 0.24
  knee = hip.step(swing, 24)
  foot = knee.step(swing + max(stride.cos(), 0.0) * 0.35, 23)
  polygon(pen, [hip.plus(-5, 0), hip.plus(4.5, 0), knee.plus(1.3, 0), knee.plus(-1.3, 0)], color)
  disc(pen, knee, 1.8, color)
  line(pen, [knee, foot], 2.2, color)
  oval(pen, foot.plus(0.4, 0), 1.9, 1.4, hoof)
  for n in 0..3 {
    draw_patch(pen, hip.toward(knee, 0.34 + F64(n) * 0.18), 1.9 - F64(n) * 0.45, n)
  }
}

fn draw_torso(pen: Pen) {
  oval(pen, Point(-14.5, -51), 18.5, 10, coat, tilt: -0.22)
  pen.save()
  pen.clip()
  for n in 0..24 {
    (column, row) = (F64(n / 3), n % 3)
    x = -35.0 + column * 5.6 + F64(row % 2) * 2.8
    draw_patch(pen, Point(x, -53.5 + F64(row) * 5.0 - column * 1.25), 2.7, n)
  }

  pen.restore()
}

fn draw_neck(pen: Pen, skull: Point) {
  back = shoulder.angle_to(skull) - pi / 2.0
  (withers, nape) = (Point(-13, -60.5), skull.step(back, 2.6))
  crest = shoulder.toward(skull, 0.25).step(back, 5)
  line(pen, [withers, crest, nape], 2.4, "#8a4c22")
  polygon(pen, [withers, crest, nape, skull.step(back, -2.6), Point(2, -49)], coat)
  for n in 0..8 {
    share = 0.14 + F64(n) * 0.105
    center = shoulder.toward(skull, share).step(back, (F64(n % 2) - 0.5) * blend(3.6, 1, share))
    draw_patch(pen, center, blend(2.8, 1.6, share), n)
  }
}

fn draw_patch(pen: Pen, center: Point, size: F64, which: Int) {
  corners = List.filled_by(
    6,
    n => center.step(F64(n) * tau / 6.0 + 0.5, size * (0.78 + scatter(which * 6 + n) * 0.34)),
  )
  polygon(pen, corners, patch)
}

// The head is drawn apart from the body, so that it can be in front of the branches.
pub fn draw_head(pen: Pen, pose: Pose, clock: F64) {
  enter(pen, pose)
  pen.translate(pose.skull().x, pose.skull().y)
  pen.rotate(0.15 + pose.flinch)
  for x in [-0.4, 1.8] {
    line(pen, [Point(x, -2), Point(x - 1.2, -7.4)], 1.1, shaded_coat)
    disc(pen, Point(x - 1.2, -7.6), 1, hoof)
  }

  oval(pen, Point(-4.2, -3), 3.2, 1.3, shaded_coat, tilt: 0.5)
  line(pen, [Point(3, 2), Point(10, 2.4 + (clock * 9.0).sin() * 0.5)], 2, shaded_coat)
  oval(pen, Point(1.5, 0), 5, 3.9, coat)
  polygon(pen, [Point(3, -3.7), Point(10, -1.8), Point(10, 2.2), Point(3, 3)], coat)
  oval(pen, Point(10, 0.2), 2.5, 2.1, "#c99a62")
  disc(pen, Point(10.8, -0.5), 0.45, hoof)
  draw_patch(pen, Point(-0.4, 1.2), 1.3, 0)
  if pose.flinch != 0.0 { disc(pen, Point(3, -1.1), 1.7, "white") }
  disc(pen, Point(3, -1.1), 0.95, "#22150c")
  disc(pen, Point(3.3, -1.4), 0.3, "white")
  pen.restore()
}
