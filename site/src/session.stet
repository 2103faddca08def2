// The game that's being played, and the ways in which it's replaced.
import ./chosen_place
import ./ending
import ./orders
import ./picture/replay { Replay }
import ./playback
import ./rules/game { Game }
import ./saving { new_game, shared_save }
import ./tools

pub live save = shared_save(on.outside_change: follow_other_tab())

// The game is a var of its own, so that play can go on in a browser that won't save.
pub var game: Game = @save.first_game

// Every change to the game comes through here.
fn replace_game(take game: Game) {
  chosen_place.settle()
  @game = game
}

// Goes on with the game as this tab has changed it, and saves that.
pub fn go_on_with(take game: Game) {
  replace_game(game)
  @save.write(@game)
}

pub fn pass_season() {
  if playback.replay is not none { return }
  var next = copy @game
  report = next.pass_season() else return
  playback.begin(Replay { before: @game, report, after: next.tree })
  orders.settle()
  go_on_with(next)
}

// Takes up a game that doesn't follow from the one that the page was showing.
fn switch_to(take game: Game) {
  replace_game(game)
  ending.bring_back()
  playback.end()
  orders.settle()
}

fn follow_other_tab() {
  if @save.game_to_follow(@game) is some(game) { switch_to(game) }
}

pub fn start_over() {
  switch_to(new_game())
  tools.take_up(:branch)
  chosen_place.reset()
  @save.write(@game)
}
