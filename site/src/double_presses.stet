// What counts as a double press, and how one is kept from shedding or pruning twice.
import ./picture/geometry { Point }
import ./rules/tree { Branch }
import ./rules/wood { Site }
import ./session
import ./tools { Tool }

// Its presses are within this many milliseconds and pixels of each other. The browser doesn't count
// clicks until after a press, or for a finger until it has lifted.
const longest_pause = 500.0
pub const reach = 20.0

pub fn is_double_press(pause: F64, distance: F64) -> Bool {
  pause <= longest_pause and distance <= reach
}

// The latest press that shed or pruned a branch, and what it left there. It's placed on the canvas,
// since the page may scroll before the next.
data Cut { tool: Tool, site: Site, left: Branch?, on_canvas: Point, time: F64 }

var last_cut: Cut? = none

pub fn note_cut(site: Site, press: PointerEvent) {
  @last_cut = Cut {
    tool: tools.in_hand,
    site,
    left: session.game.tree.sites[site],
    on_canvas: Point(press.x, press.y),
    time: press.time_stamp,
  }
}

fn Cut.is_repeated_by(self, press: PointerEvent) -> Bool {
  tools.in_hand == @tool
    and session.game.tree.sites[@site] == @left
    and is_double_press(press.time_stamp - @time, @on_canvas.distance_to(Point(press.x, press.y)))
}

// A press that only repeats the last cut would take a neighbor instead. For such a press, this
// returns the site that was cut, and starts the half second again.
pub fn absorb_repeat(press: PointerEvent) -> Site? {
  if edit @last_cut is some(cut) and cut.is_repeated_by(press) {
    cut.time = press.time_stamp
    return cut.site
  }

  none
}
