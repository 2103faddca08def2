// The marks that help the player to plan.
import browser
import ../rules/spending { Refusal, misfit }
import ../rules/tree { Tree }
import ../rules/wood { Site, all_sites }
import ./geometry { along, girth, tip_of }
import ./livery { color_of }
import ./shapes { Pen, disc, line, write }

// Shows a + where a branch can grow, and a × where nippers would bite it off.
pub fn draw_shoots(pen: Pen, tree: Tree) {
  for site in all_sites() {
    (sign, color) = match misfit(tree, :branch, site) {
      none => ("+", "#2f6b2a")
      some(:nipped) => ("×", color_of(:nippers))
      else => continue
    }

    pen.set_line_dash([2.0, 8.0])
    line(pen, List.filled_by(7, n => along(site, F64(n) / 6.0)), 3, "rgb(80 58 36 / 0.55)")
    pen.set_line_dash([])
    disc(pen, tip_of(site), 15, color)
    disc(pen, tip_of(site), 13, "#fffaf0")
    write(pen, sign, tip_of(site).plus(0, -1), 20, color)
  }
}

// A glow behind the branch that the player is pointing at.
pub fn draw_cursor(pen: Pen, site: Site) {
  glow = "rgb(255 244 170 / 0.8)"
  line(
    pen,
    List.filled_by(7, n => along(site, F64(n + 1) / 7.0)),
    girth(site, 0.5) * 2.0 + 18.0,
    glow,
  )
  disc(pen, tip_of(site), 21, glow)
}
