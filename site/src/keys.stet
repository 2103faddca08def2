// Playing by keyboard.
import widgets/shortcuts { Command }
import ./chosen_place
import ./orders
import ./playback
import ./rules/wood { Site, parent, trunk }
import ./session
import ./tools { Tool }

pub type Shortcut = tool(Tool) | end_season | skip | undo

pub live commands: List<Command<Shortcut>> = Tool.all.map(tool_command) + [
  Command { id: Shortcut.end_season, label: "End the season", keys: "e" },
  Command { id: Shortcut.skip, label: "Skip the replay", keys: "s" },
  Command { id: Shortcut.undo, label: "Undo", keys: "mod+z" },
]

var listener = shortcuts.Listener()

fn tool_command(tool: Tool) -> Command<Shortcut> {
  Command { id: Shortcut.tool(tool), label: tool.label, keys: "{Int(tool) + 1}" }
}

pub fn press_anywhere(event: KeyEvent) {
  shortcut = @listener.press(event, @commands) else return
  match shortcut {
    :tool(tool) => {
      tools.take_up(tool)
      Window.focus("tree")
    }
    :end_season => if not event.repeat { session.pass_season() }
    :skip => playback.end()
    :undo => orders.undo_latest()
  }
}

// Up and down follow the wood. Left and right go through the branches a tier at a time.
pub fn press_on_tree(event: KeyEvent) {
  (here, sites) = (chosen_place.site, chosen_place.choices)
  next: Site? = match event.key {
    "ArrowUp" => sites.first_where(site => site != trunk and parent(site) == here)
    "ArrowDown" => parent(here)
    "ArrowLeft" => sites.last_where(site => site < here)
    "ArrowRight" => sites.first_where(site => site > here)
    "Enter" | " " => {
      if not event.repeat { orders.use_tool() }
      none
    }
    else => return
  }

  event.prevent_default()
  chosen_place.choose(next else here)
}
