// The game that's being played, and what the player is doing to it.
import ./picture/replay { Replay }
import ./rules/game { Game }
import ./rules/spending { Order, Refusal }
import ./rules/wood { Site }

pub var game = Game(Random.below(1_000_000))

// A season passes at once, and is then replayed for the player to watch.
pub var replay: Replay? = none
pub var replay_time = 0.0

// The page's figures stay as they were until the replay has ended.
pub live shown: Game = @replay?.before else @game
pub live forecast = @shown.forecast()

// What a press on a branch orders. With no tool in hand, a press only looks.
pub var tool: Order? = :branch

// The branch that the player last pointed at.
pub var cursor: Site = 3

// Why the latest order was refused, if it was.
pub var refusal: Refusal? = none

pub fn choose_tool(order: Order?) {
  @tool = order
  @refusal = none
}

pub fn point_at(site: Site) { @cursor = site }

pub fn use_tool() {
  if @replay is not none { return }
  order = @tool else return
  @refusal = none
  @game.spend(order, @cursor) catch reason { @refusal = reason }
}

pub fn pass_season() {
  if @replay is not none { return }
  before = copy @game
  report = @game.pass_season() else return
  @replay = Replay { before, report, after: @game.tree }
  @replay_time = 0.0
  @refusal = none
}

pub fn end_replay() { @replay = none }

task run_replay {
  run while @replay is not none
  restart on @game.ledger.size

  start = await Window.next_frame()
  while @replay_time < (@replay?.length() else 0.0) {
    @replay_time = (await Window.next_frame() - start) / 1000.0
  }

  end_replay()
}
