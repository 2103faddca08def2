import json
import test_tabs { BrowserTab, css, open_blank_tab, wait }
import ./picture/geometry { Camera, Point, tip_of }
import ./rules/game { Game }
import ./rules/wood { Site, all_sites }
import ./saving { Saved }

// Few frames are drawn, which keeps the tests quick.
pub fn open_game(
  saved: Game? = none,
  best: Int = 0,
  is_calm: Bool = false,
  is_phone: Bool = false,
) -> BrowserTab {
  tab = open_blank_tab()
  tab.set_frame_rate(4)
  if is_calm { tab.set_reduced_motion(true) }
  if is_phone {
    tab.add_touch_screen()
    tab.resize(390, 800)
  }

  if saved is some(game) { store_game(tab, game, best: best) }
  tab.visit("/")
  tab
}

pub fn on_canvas(tab: BrowserTab, point: Point) -> Point {
  box = tab.bounding_box(css("canvas"))
  Camera { width: box.width, height: box.height }.to_canvas(point)
}

// The color that's painted at a point of the scene, such as "#cf3a22".
pub fn paint_at(tab: BrowserTab, point: Point) -> Text {
  paint_of_pixel(tab, on_canvas(tab, point))
}

pub fn paint_of_pixel(tab: BrowserTab, at: Point) -> Text {
  color = tab.color_at(css("canvas"), at.x, at.y)
  "#{[color.r, color.g, color.b].map(channel => Int(channel).hex(2)).join("")}"
}

pub fn hover_at(tab: BrowserTab, point: Point) {
  at = on_canvas(tab, point)
  tab.point_at(css("canvas"), at.x, at.y)
}

pub fn press_at(tab: BrowserTab, point: Point) {
  hover_at(tab, point)
  tab.pointer_down()
  tab.pointer_up()
}

// Puts a finger down at a point of the scene, and leaves it there.
pub fn touch(tab: BrowserTab, point: Point, finger: Int = 1) {
  at = on_canvas(tab, point)
  tab.finger_down(css("canvas"), at.x, at.y, finger: finger)
}

pub fn slide(tab: BrowserTab, point: Point, finger: Int = 1) {
  at = on_canvas(tab, point)
  tab.finger_move(css("canvas"), at.x, at.y, finger: finger)
}

// Puts a finger down outside the canvas.
pub fn touch_title(tab: BrowserTab, finger: Int) {
  tab.finger_down(css("h1"), 5, 5, finger: finger)
}

// Where a point of the scene is, from the window's top left corner.
pub fn in_window(tab: BrowserTab, point: Point) -> Point {
  box = tab.bounding_box(css("canvas"))
  on_canvas(tab, point).plus(box.x, box.y)
}

// The top layer of the page, and where a pixel of the window is on it. A dialog's backdrop covers
// the whole window.
fn on_top(tab: BrowserTab, pixel: Point) -> (Text, Point) {
  top = css(["dialog.ending", "dialog"].first_where(it => tab.count(css(it)) > 0) else "html")
  box = tab.bounding_box(top)
  (top, pixel.plus(-box.x, -box.y))
}

pub fn hover_pixel(tab: BrowserTab, pixel: Point) {
  (top, at) = on_top(tab, pixel)
  tab.point_at(top, at.x, at.y)
}

// Presses whatever is at a pixel of the window.
pub fn press_pixel(tab: BrowserTab, pixel: Point, by_finger: Bool = false) {
  if by_finger {
    (top, at) = on_top(tab, pixel)
    tab.finger_down(top, at.x, at.y)
    tab.finger_up()
  } else {
    hover_pixel(tab, pixel)
    tab.pointer_down()
    tab.pointer_up()
  }
}

pub fn double_press(tab: BrowserTab, pixel: Point, by_finger: Bool = false) {
  press_pixel(tab, pixel, by_finger: by_finger)
  wait(100ms)
  press_pixel(tab, pixel, by_finger: by_finger)
}

pub fn hover_branch(tab: BrowserTab, site: Site) { hover_at(tab, tip_of(site)) }

pub fn press_branch(tab: BrowserTab, site: Site) { press_at(tab, tip_of(site)) }

// Takes up a tool, such as "leaves", and presses a branch with it.
pub fn use_on(tab: BrowserTab, tool: Str, site: Site) {
  tab.click(css(".tool-{tool}"))
  press_branch(tab, site)
}

pub fn text_of(tab: BrowserTab, selector: Str) -> Text { tab.texts(css(selector)).join(" | ") }

pub fn sugar(tab: BrowserTab) -> Int? { text_of(tab, ".sugar dd").replace(",", "").to_int() }

pub fn outlook_of(tab: BrowserTab) -> List<Text> { tab.texts(css(".outlook li")) }

// Opens the Ledger, and reads the last season's number, sugar, rent, leaves eaten and seeds.
pub fn ledger_line(tab: BrowserTab) -> Text {
  tab.click("Ledger")
  tab.texts(css(".ledger td"))[..5].join(" ")
}

// An open page takes this for another tab's move.
pub fn store_game(tab: BrowserTab, game: Game, best: Int = 0) {
  tab.store(:local, "acacia", json.encode(Saved { game, best }))
}

pub fn stored_game(tab: BrowserTab) -> Game {
  json.decode<Saved>(tab.stored(:local, "acacia") else "").game
}

pub fn missing_sites(tab: BrowserTab) -> List<Site> {
  tree = stored_game(tab).tree
  all_sites().filter(site => not tree.has(site))
}

pub fn stored_best(tab: BrowserTab) -> Int? {
  json.try_decode<Saved>(try tab.stored(:local, "acacia"))?.best
}

pub fn skip_season(tab: BrowserTab) {
  tab.click("End season")
  tab.click("Skip")
}

pub fn is_green_at(tab: BrowserTab, point: Point) -> Bool {
  at = on_canvas(tab, point)
  color = tab.color_at(css("canvas"), at.x, at.y)
  Int(color.g) > Int(color.r) + 35 and Int(color.g) > Int(color.b) + 35
}
