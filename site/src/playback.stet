// A season passes at once, and is then replayed for the player to watch, unless motion is reduced.
import ./picture/replay { Replay }
import ./rules/game { Game }
import ./session

pub var replay: Replay? = none
pub var seconds = 0.0

// The page's figures stay as they were until the replay has ended.
pub live shown: Game = @replay?.before else session.game
pub live forecast = @shown.forecast()

// What's replayed is the season that the outlook foretold, and it ends in the game that's played
// on.
tested claim if @replay is some(replay) {
  @forecast == replay.report
    and replay.after == session.game.tree
    and session.game.ledger == replay.before.ledger + [replay.report.entry]
}

pub fn is_calm() -> Bool { Window.matches_media("(prefers-reduced-motion: reduce)") }

pub fn begin(take replay: Replay) {
  if not is_calm() { @replay = replay }
  @seconds = 0.0
}

pub fn end() { @replay = none }

task run_replay {
  run while @replay is not none
  restart on session.game.ledger.size

  start = await Window.next_frame()
  while @seconds < (@replay?.length() else 0.0) {
    @seconds = (await Window.next_frame() - start) / 1000.0
  }

  end()
}
