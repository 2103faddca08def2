import test_tabs { BrowserTab, css, open_blank_tab }
import ./picture/geometry { Camera, Point }

// Few frames are drawn, which keeps the tests quick.
pub fn open_game() -> BrowserTab {
  tab = open_blank_tab()
  tab.set_frame_rate(4)
  tab.visit("/")
  tab
}

pub fn on_canvas(tab: BrowserTab, point: Point) -> Point {
  box = tab.bounding_box(css("canvas"))
  Camera { width: box.width, height: box.height }.to_canvas(point)
}

// The color that's painted at a point of the scene, such as "#cf3a22".
pub fn paint_at(tab: BrowserTab, point: Point) -> Text {
  at = on_canvas(tab, point)
  color = tab.color_at(css("canvas"), at.x, at.y)
  "#{[color.r, color.g, color.b].map(channel => Int(channel).hex(2)).join("")}"
}
