// The ants, and the emblem that counts them on each branch.
import browser
import math { pi }
import ../rules/ants { Colony }
import ../rules/tree { Tenants }
import ../rules/wood { Site }
import ./geometry { Point, Print, along, girth, heading, on_route, scatter }
import ./livery { color_of, emblem }
import ./shapes { Pen, disc, oval, polygon, write }

pub fn draw_ant(pen: Pen, colony: Colony, at: Point, angle: F64, clock: F64) {
  pen.begin_path()
  for pair in [-1.0, 0.0, 1.0] {
    across = angle + pi / 2.0 + pair * 0.7 + (clock * 16.0 + pair * 2.0).sin() * 0.2
    (from, to) = (at.step(across, 5), at.step(across, -5))
    pen.move_to(from.x, from.y)
    pen.line_to(to.x, to.y)
  }

  pen.line_width = 0.9
  pen.stroke_style = "#1a100b"
  pen.stroke()
  oval(pen, at.step(angle, -4.6), 3.6, 2.6, "#1a100b", tilt: angle)
  disc(pen, at, 1.9, color_of(colony))
  disc(pen, at.step(angle, 3.8), 2.3, color_of(colony))
}

// Each ant paces up and down its own branch.
pub fn draw_patrol(pen: Pen, site: Site, tenants: Tenants, clock: F64) {
  for n in 0..tenants.ants {
    quirk = scatter(site * 8 + n)
    lap = (clock * (0.14 + quirk * 0.14) + F64(n) * 0.57 + quirk).floor_mod(2.0)
    share = 0.1 + 0.76 * (1.0 - (lap - 1.0).abs())
    angle = heading(site, share) + (if lap < 1.0 { 0.0 } else { pi })
    at = along(site, share)
      .step(heading(site, share) + pi / 2.0, (quirk - 0.5) * girth(site, share))
    draw_ant(pen, tenants.colony, at, angle, clock + quirk)
  }
}

const emblem_size = 12.0

pub fn is_on_emblem(point: Point, center: Point, tenants: Tenants, print: Print) -> Bool {
  point.is_within(emblem(tenants.colony, center, emblem_size * print.swell()))
}

pub fn draw_emblem(pen: Pen, center: Point, tenants: Tenants, print: Print) {
  polygon(pen, emblem(tenants.colony, center, emblem_size * print.swell()), "#fffaf0")
  polygon(pen, emblem(tenants.colony, center, 10.0 * print.swell()), color_of(tenants.colony))
  write(pen, "{tenants.ants}", center, print.size(14), "white")
}

// Ants in single file. `progress` is how many branches along the route their leader has come.
pub data Column { colony: Colony, ants: Int, route: List<Site>, progress: F64 }

pub fn draw_column(pen: Pen, column: Column, clock: F64) {
  for n in 0..column.ants {
    progress = column.progress - F64(n) * 0.1
    at = on_route(column.route, progress)
    draw_ant(pen, column.colony, at, at.angle_to(on_route(column.route, progress + 0.03)), clock)
  }
}
