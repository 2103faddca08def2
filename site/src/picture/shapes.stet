// The few shapes from which everything is drawn.
import browser
import math { tau }
import ./geometry { Point, Print }

pub type Pen = CanvasRenderingContext2D

pub fn oval(pen: Pen, center: Point, across: F64, down: F64, color: Str, tilt: F64 = 0.0) {
  pen.fill_style = color
  pen.begin_path()
  pen.ellipse(center.x, center.y, across, down, tilt, 0, tau)
  pen.fill()
}

pub fn disc(pen: Pen, center: Point, radius: F64, color: Str) {
  oval(pen, center, radius, radius, color)
}

pub fn outline(pen: Pen, points: [Point]) {
  pen.begin_path()
  for point in points { pen.line_to(point.x, point.y) }
}

pub fn polygon(pen: Pen, points: [Point], color: Str) {
  outline(pen, points)
  pen.fill_style = color
  pen.fill()
}

pub fn line(pen: Pen, points: [Point], width: F64, color: Str) {
  outline(pen, points)
  pen.line_width = width
  pen.stroke_style = color
  pen.stroke()
}

fn set_font(pen: Pen, size: F64) {
  pen.font = "bold {size}px system-ui, sans-serif"
  pen.text_align = :center
}

// Words reach the canvas through a port, since a test can't read them back from the pixels.
pub port Lettering {
  paint(pen: Pen, words: Str, center: Point, size: F64)
}

pub data CanvasLettering {}

pub CanvasLettering is Lettering {
  fn paint(self, pen: Pen, words: Str, center: Point, size: F64) {
    set_font(pen, size)
    pen.fill_text(words, center.x, center.y + size * 0.36)
  }
}

pub fn write(pen: Pen, words: Str, center: Point, size: F64, color: Str) {
  pen.fill_style = color
  Lettering.paint(pen, words, center, size)
}

// White words on a colored pill.
pub fn label(pen: Pen, words: Str, center: Point, color: Str, print: Print) {
  size = print.size(16)
  set_font(pen, size)
  half = pen.measure_text(words).width / 2.0
  line(pen, [center.plus(-half, 0), center.plus(half, 0)], size + 12.0, color)
  write(pen, words, center, size, "white")
}
