// The game that's being played, and what the player is doing to it.
import ./rules/game { Game }
import ./rules/spending { Order, Refusal }
import ./rules/wood { Site }

pub var game = Game(Random.below(1_000_000))

pub live forecast = @game.forecast()

// What a press on a branch orders. With no tool in hand, a press only looks.
pub var tool: Order? = :branch

// The branch that the player last pointed at.
pub var cursor: Site = 3

// Why the latest order was refused, if it was.
pub var refusal: Refusal? = none

pub fn choose_tool(order: Order?) {
  @tool = order
  @refusal = none
}

pub fn point_at(site: Site) { @cursor = site }

pub fn use_tool() {
  order = @tool else return
  @refusal = none
  @game.spend(order, @cursor) catch reason { @refusal = reason }
}

pub fn pass_season() {
  _ = @game.pass_season()
  @refusal = none
}
