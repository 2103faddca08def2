// The tools under the picture, and the button that lets a season pass.
import icons { Icon }
import ./rules/spending { Order, misfit }
import ./rules/tree { Tree }
import ./rules/wood { all_sites }
import ./session
import ./words { explain }

pub table Tool | order: Order? | label: Str | icon: icons.Drawing {
  branch       | :branch       | "Branch"   | icons.git_fork
  leaves       | :leaves       | "Leaves"   | icons.leaf
  thorn        | :thorn        | "Thorn"    | icons.house
  nectar       | :nectar       | "Nectar"   | icons.droplet
  dry_up       | :dry_up       | "Dry up"   | icons.droplet_off
  bud          | :bud          | "Bud"      | icons.flower
  look         | none          | "Look"     | icons.search
  shed         | :shed         | "Shed"     | icons.wind
  prune        | :prune        | "Prune"    | icons.scissors
}

table purpose(order: Order) -> Str {
  :branch => "Press a + to grow a branch. It starts bare, with room for six leaves."
  :leaves => "Fill a branch with leaves. Each makes 1 sugar in the rains, and ½ in a dry season."
  :thorn  => "Add a hollow thorn to house more ants. Guards fill it only if it comes with nectar."
  :nectar => "Add a drop, which costs 1 now and 1 every season. Two or three drops favor guards."
  :dry_up => "Take a drop away to cut your rent. A dry branch favors hermits and borers."
  :bud    => "A bud opens this season. At the end of the next, it sets a seed per leaf on its branch."
  :shed   => "Rid a branch of its aphids by dropping all its leaves. Nothing is refunded."
  :prune  => "Cut off a branch, with all that's on it and all that grows from it. Nothing is refunded."
}

fn price_tag(tool: Tool) -> Text {
  order = tool.order else return "free"
  match order {
    :dry_up | :shed | :prune => "free"
    :leaves => "{order.price} a leaf"
    :nectar => "{order.price} a season"
    else => "{order.price} sugar"
  }
}

// What's said in place of "Press a +", if the picture has none.
fn why_nothing_can_grow(tree: Tree) -> Text? {
  reasons = all_sites().map(site => misfit(tree, :branch, site))
  if reasons.has(none) { return none }
  if reasons.has(:nipped) {
    "Nippers bite off every shoot that's left. Evict them first."
  } else {
    "The tree is full, with no shoot left to grow."
  }
}

pub view Toolbar() {
  live dead_end = why_nothing_can_grow(session.shown.tree)

  <div class="toolbar">
    <p
      class="hint"
      class.refused={session.refusal is not none or session.is_save_unreadable}
      role="status"
    >
      if session.refusal is some(refusal) {
        if refusal == :already_grown and @dead_end is some(words) {
          {words}
        } else {
          {explain(refusal)}
        }
      } else if session.is_save_unreadable {
        "Your saved game couldn't be read. Your next move will save this tree in its place."
      } else if session.shown.is_over() {
        {explain(:game_over)}
      } else if session.tool is some(order) {
        if order == :branch and @dead_end is some(words) { {words} } else { {purpose(order)} }
      } else {
        "Press a branch to see who lives there, and who wants to."
      }
    </p>
    <div class="tools" role="group" aria-label="Tools">
      for tool in Tool.all {
        <button
          class="plain tool tool-{tool.name}"
          aria-pressed={session.tool == tool.order}
          on.click={session.choose_tool(tool.order)}
        >
          <Icon name={tool.icon}/>
          <b>{tool.label}</b>
          <small>{price_tag(tool)}</small>
        </button>
      }
    </div>
    if session.shown.is_over() {
      <button class="primary go" on.click={session.put_ending_aside(false)}>"See the count"</button>
    } else {
      // A button that was really disabled would lose the keyboard's focus in every replay.
      // Reduced motion has no replay to absorb a double click or a held Enter.
      <button
        class="primary go"
        aria-disabled={session.replay is not none}
        on.click={if event.click_count <= 1 { session.pass_season() }}
        on.keydown={if event.key == "Enter" and event.repeat { event.prevent_default() }}
      >
        "End season"
      </button>
    }
  </div>
}
