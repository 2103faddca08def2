// The sky and the savanna behind the tree, in the colors of the season.
import browser
import ../rules/calendar { Weather }
import ./geometry { Point, blend, scatter }
import ./shapes { Pen, disc, line, oval, polygon }

table Layer | by_weather: [Int; 4] {
  sky       | [0x7fb0c4, 0x86bfe0, 0x8fb9cf, 0xeeb27a]
  haze      | [0xe2efdc, 0xf7eed2, 0xf3e9d6, 0xfdeab8]
  mountain  | [0x9dbcba, 0xb2bccb, 0xadb6c4, 0xe0ab8e]
  hills     | [0x8db48c, 0xc2bd8c, 0x9fb88a, 0xdcae74]
  plain     | [0xa3c271, 0xd9c67f, 0xb7c673, 0xe8c07a]
  grass     | [0x5f9146, 0xb0964c, 0x7c9a47, 0xc08545]
}

// `change` runs from 0 to 1 as one season's weather gives way to the next.
pub data Climate { from: Weather, to: Weather, change: F64 = 0.0 }

fn Climate.color(self, layer: Layer) -> Text {
  (from, to) = (layer.by_weather[Int(@from)], layer.by_weather[Int(@to)])
  channels = [16, 8, 0].map(shift => {
    blend(F64((from >> shift) & 255), F64((to >> shift) & 255), @change).to_fixed(0)
  })

  "rgb({channels.join(" ")})"
}

fn Climate.wetness(self) -> F64 {
  blend(if @from.is_wet { 1.0 } else { 0.0 }, if @to.is_wet { 1.0 } else { 0.0 }, @change)
}

const horizon = -62.0
const bottom = 72.0

// `corner` is the top left corner of all that shows.
pub fn draw_land(pen: Pen, corner: Point, climate: Climate, clock: F64) {
  fill_band(pen, corner, horizon, climate.color(:sky), climate.color(:haze))
  draw_sun(pen, Point(385, -545), climate.wetness())
  draw_clouds(pen, corner, climate.wetness(), clock)
  draw_skyline(pen, corner.x, climate)
  fill_band(
    pen,
    Point(corner.x, horizon - 1.0),
    bottom,
    climate.color(:plain),
    climate.color(:grass),
  )
  for n in 0..9 {
    foot =
      Point(F64(n - 4) * 215.0 + 60.0 + scatter(n) * 90.0, horizon + 3.0 + scatter(n + 20) * 10.0)
    draw_far_tree(pen, foot, 12.0 + scatter(n + 20) * 20.0)
  }

  draw_grass(pen, corner.x, climate.color(:grass), clock)
  if climate.wetness() > 0.0 { draw_rain(pen, corner, climate.wetness(), clock) }
}

fn fill_band(pen: Pen, corner: Point, down_to: F64, upper: Str, lower: Str) {
  gradient = pen.create_linear_gradient(0, corner.y, 0, down_to)
  gradient.add_color_stop(0, upper)
  gradient.add_color_stop(1, lower)
  pen.fill_style = gradient
  pen.fill_rect(corner.x, corner.y, -2.0 * corner.x, down_to - corner.y)
}

fn draw_sun(pen: Pen, center: Point, wetness: F64) {
  for radius in [104.0, 74.0, 52.0] { disc(pen, center, radius, "rgb(255 246 205 / 0.16)") }
  disc(pen, center, 36, "rgb(255 250 224 / {1.0 - wetness * 0.3})")
}

fn draw_clouds(pen: Pen, corner: Point, wetness: F64, clock: F64) {
  span = 400.0 - 2.0 * corner.x
  pen.fill_style = "rgb(255 255 255 / {0.22 + wetness * 0.22})"
  for n in 0..5 {
    x = (F64(n) * span / 5.0 + clock * (3.0 + scatter(n) * 4.0)).floor_mod(span) - span / 2.0
    y = blend(corner.y + 70.0, -290.0, scatter(n + 43))
    pen.begin_path()
    pen.round_rect(x - 110.0, y, 220, 26, 13)
    pen.round_rect(x - 70.0, y - 20.0, 110, 40, 20)
    pen.round_rect(x - 20.0, y - 34.0, 84, 56, 28)
    pen.fill()
  }
}

fn draw_skyline(pen: Pen, left: F64, climate: Climate) {
  peak = Point(-330, horizon - 128.0)
  slopes = [
    (-330.0, 128.0), (-130.0, 62.0), (-38.0, 10.0), (0.0, 0.0), (44.0, 12.0), (150.0, 72.0),
    (360.0, 128.0),
  ]
  snow = [
    (-66.0, 26.0), (-38.0, 10.0), (0.0, 0.0), (44.0, 12.0), (72.0, 28.0), (34.0, 23.0),
    (10.0, 36.0), (-18.0, 22.0),
  ]
  polygon(pen, slopes.map(((x, y)) => peak.plus(x, y)), climate.color(:mountain))
  polygon(pen, snow.map(((x, y)) => peak.plus(x, y)), "rgb(255 255 255 / 0.6)")
  ridge = List.filled_by(41, n => {
    x = blend(left, -left, F64(n) / 40.0)
    Point(x, horizon - 20.0 - (x / 170.0).sin() * 11.0 - (x / 67.0).cos() * 4.0)
  })

  polygon(pen, ridge + [Point(-left, horizon), Point(left, horizon)], climate.color(:hills))
}

fn draw_far_tree(pen: Pen, foot: Point, height: F64) {
  color = "rgb(84 100 66 / 0.4)"
  crown = foot.plus(0, -height)
  fork = foot.toward(crown, 0.4)
  line(
    pen,
    [foot, fork, crown.plus(-height * 0.3, 3), fork, crown.plus(height * 0.3, 3)],
    1.5,
    color,
  )
  oval(pen, crown, height * 0.8, height * 0.17, color)
}

fn draw_grass(pen: Pen, left: F64, color: Str, clock: F64) {
  pen.begin_path()
  for n in 0..70 {
    root = Point(blend(left, -left, scatter(n + 100)), blend(-36.0, 46.0, scatter(n + 300)))
    height = 13.0 + root.y * 0.16
    sway = (clock * 1.3 + root.x / 90.0).sin() * 2.5
    for lean in [-0.5, 0.0, 0.45] {
      pen.move_to(root.x + lean * 4.0, root.y)
      pen.line_to(root.x + lean * height + sway, root.y - height * (1.0 - lean.abs() * 0.5))
    }
  }

  pen.line_width = 1.6
  pen.stroke_style = color
  pen.stroke()
}

fn draw_rain(pen: Pen, corner: Point, wetness: F64, clock: F64) {
  pen.begin_path()
  for n in 0..60 {
    fall = (scatter(n + 500) + clock * 0.7).floor_mod(1.0)
    x = blend(corner.x, 120.0 - corner.x, scatter(n + 700)) - fall * 120.0
    y = blend(corner.y, 20.0, fall)
    pen.move_to(x, y)
    pen.line_to(x - 3.0, y + 16.0)
  }

  pen.line_width = 1.2
  pen.stroke_style = "rgb(255 255 255 / {0.4 * wetness})"
  pen.stroke()
}

// A seedling comes up for every twenty seeds that the tree has set.
pub fn draw_seedlings(pen: Pen, seeds: Int) {
  for n in 0..min(seeds / 20, 150) {
    root = Point(blend(-480, 480, scatter(n + 900)), blend(-30, 60, scatter(n + 1100)))
    size = 7.0 + root.y * 0.06
    top = root.plus(0, -size * 2.0)
    line(pen, [root, top], 1.8, "#6b4c33")
    oval(pen, top.plus(-size * 0.7, 0), size, size * 0.36, "#3f7a33", tilt: 0.25)
    oval(pen, top.plus(size * 0.7, -2), size, size * 0.36, "#2f5f2e", tilt: -0.25)
  }
}
