// The canvas, and the loop that paints it.
import browser
import ./chosen_place
import ./keys
import ./outlook { named_sites }
import ./picture/foliage { Foliage }
import ./picture/geometry { Camera, Print }
import ./picture/growth { Growth }
import ./picture/land { Climate }
import ./picture/scene { Scene, draw_scene }
import ./picture/tags { place_tags, with_chosen_place }
import ./pinch
import ./playback
import ./pointer
import ./rules/calendar { weather_of }
import ./rules/takeovers { takeovers }
import ./session
import ./stray_presses { is_stray }
import ./tools

// It follows the canvas's size, so that a press goes by what was last painted.
var print = Print {}

// The labels stay through a replay, as the outlook does.
live named = playback.forecast.map(report => named_sites(playback.shown, report)) else []
live named_tags = place_tags(@named, playback.shown.tree, @print)
live tags = with_chosen_place(@named_tags, chosen_place.site, playback.shown.tree, @print)

fn planning_scene() -> Scene {
  weather = weather_of(session.game.season())
  Scene {
    tree: session.game.tree,
    climate: Climate { from: weather, to: weather },
    seeds: session.game.seeds(),
    far_giraffes: session.game.visitors.giraffes,
    chosen: chosen_place.site,
    tool: if session.game.is_over() { none } else { tools.in_hand.order },
    expected: playback.forecast?.visits else [],
    challengers: playback.forecast.map(report => takeovers(session.game.tree, report)) else [],
    aphid_marks: playback.forecast?.aphid_changes() else [],
  }
}

fn current_scene() -> Scene {
  Scene {
    ..(playback.replay?.scene_at(playback.seconds) else planning_scene()),
    print: @print,
    tags: @tags,
  }
}

fn animate(canvas: HTMLCanvasElement) {
  pen = canvas.get_context("2d") else return
  foliage = Foliage()
  var growth = Growth {}, last_frame = -1.0
  loop {
    now = await Window.next_frame() / 1000.0
    camera = fit_to_screen(canvas) else continue
    scene = current_scene()
    growth.follow(scene.tree, now - last_frame)
    last_frame = now
    draw_scene(pen, camera, scene, foliage, growth, if playback.is_calm() { 0.0 } else { now })
  }
}

// Gives the canvas a pixel for each of the screen's. Returns none while it has no room.
fn fit_to_screen(canvas: HTMLCanvasElement) -> Camera? {
  width = (F64(canvas.client_width) * window.device_pixel_ratio).to_int_clamped(0, 8192)
  height = (F64(canvas.client_height) * window.device_pixel_ratio).to_int_clamped(0, 8192)
  if width == 0 or height == 0 { return none }
  if canvas.width != width { canvas.width = width }
  if canvas.height != height { canvas.height = height }
  needed = Camera { width: F64(canvas.client_width), height: F64(canvas.client_height) }.print()
  if @print != needed { @print = needed }
  Camera { width: F64(width), height: F64(height) }
}

pub view Stage() {
  <div class="stage">
    <canvas
      id="tree"
      role="application"
      tabindex="0"
      aria-label="Your acacia. The arrow keys choose a branch, and Enter uses the tool on it."
      on.keydown={keys.press_on_tree(event)}
      on.mount={
        pinch.watch_fingers(element)
        await animate(element)
      }
      on.pointerdown={if not is_stray(event) { pointer.press(event, current_scene()) }}
      on.pointermove={pointer.move(event, current_scene())}
      on.pointerup={pointer.release()}
      on.pointercancel={pointer.release()}
      on.contextmenu={pointer.release()}
    ></canvas>
    if playback.replay is not none {
      <button class="skip" on.click={playback.end()}>"Skip"</button>
    }
  </div>
}
