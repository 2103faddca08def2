// The tools under the picture, and the button that lets a season pass.
import icons { Icon }
import ./ending
import ./hint { choose_hint }
import ./orders
import ./playback
import ./session
import ./tools { Tool }

fn price_tag(tool: Tool) -> Text {
  price = tool.order?.price else 0
  if price == 0 { return "free" }
  match tool {
    :leaves => "{price} a leaf"
    :nectar => "{price} a season"
    else => "{price} sugar"
  }
}

pub view Toolbar() {
  live hint = choose_hint(orders.refusal, session.save.is_unreadable, playback.shown, tools.in_hand)

  <div class="toolbar">
    <p class="hint" class.refused={@hint.is_warning()} role="status">
      {@hint.words(playback.shown.tree)}
    </p>
    <div class="tools" role="group" aria-label="Tools">
      for tool in Tool.all {
        <button
          class="plain tool tool-{tool.name}"
          aria-pressed={tools.in_hand == tool}
          on.click={tools.take_up(tool)}
        >
          <Icon name={tool.icon}/>
          <b>{tool.label}</b>
          <small>{price_tag(tool)}</small>
        </button>
      }
    </div>
    if playback.shown.is_over() {
      <button class="primary go" on.click={ending.bring_back()}>"See the count"</button>
    } else {
      // A button that was really disabled would lose the keyboard's focus in every replay.
      // Reduced motion has no replay to absorb a double click or a held Enter.
      <button
        class="primary go"
        aria-disabled={playback.replay is not none}
        on.click={if event.click_count <= 1 { session.pass_season() }}
        on.keydown={if event.key == "Enter" and event.repeat { event.prevent_default() }}
      >
        "End season"
      </button>
    }
  </div>
}
