// The nine tools, and the one that's in hand.
import icons
import ./orders
import ./rules/spending { Order }

// `order` is what a press on a branch orders. Look has none.
pub table Tool | order: Order? | label: Str | icon: icons.Drawing {
  branch       | :branch       | "Branch"   | icons.git_fork
  leaves       | :leaves       | "Leaves"   | icons.leaf
  thorn        | :thorn        | "Thorn"    | icons.house
  nectar       | :nectar       | "Nectar"   | icons.droplet
  dry_up       | :dry_up       | "Dry up"   | icons.droplet_off
  bud          | :bud          | "Bud"      | icons.flower
  look         | none          | "Look"     | icons.search
  shed         | :shed         | "Shed"     | icons.wind
  prune        | :prune        | "Prune"    | icons.scissors
}

pub var in_hand = Tool.branch

pub fn take_up(tool: Tool) {
  @in_hand = tool
  orders.clear_refusal()
}
