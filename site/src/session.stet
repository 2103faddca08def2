// The game that's being played, and what the player is doing to it.
import json { Json }
import storage
import ./chosen_place
import ./ending
import ./orders
import ./picture/replay { Replay }
import ./playback
import ./rules/game { Game }
import ./tools

pub data Saved { game: Game, best: Int = 0 }
pub Saved is Json

// What can still be read of a save whose game can't.
data Remnant { best: Int }
Remnant is Json

const save_key = "acacia"

live saved = storage.slot(save_key, Saved { game: Game(0) }, on.outside_change: follow_other_tab())
pub live is_save_unreadable = @saved.is_unreadable

// The game is a var of its own, so that play can go on in a browser that won't save.
pub var game: Game = @saved.found?.game else new_game()

// This tab's game from when there was no save to read, until it saves one itself.
var unsaved_game: Game? = if @saved.found is none { @game } else { none }

// The most seeds that any finished game has set.
pub live best = max(@saved.value.best, if @game.is_over() { @game.seeds() } else { 0 })

fn new_game() -> Game { Game(Random.below(1_000_000)) }

// Every change to the game comes through here.
fn replace_game(take game: Game) {
  chosen_place.settle()
  @game = game
}

// Goes on with the game as this tab has changed it, and saves that.
pub fn go_on_with(take game: Game) {
  replace_game(game)
  save()
}

fn save() {
  @unsaved_game = none
  remnant = json.try_decode<Remnant>(Storage.get(:local, save_key) else "")
  @saved.set(Saved { game: @game, best: max(@best, remnant?.best else 0) })
}

pub fn saved_text() -> Text? { Storage.get(:local, save_key) }

// A save that was missing or unreadable is put back as it was.
pub fn put_back_if_unreadable(text: Text?) {
  if json.try_decode<Saved>(text else "") is none { _ = Storage.set(:local, save_key, text) }
}

fn follow_other_tab() {
  if @saved.found is some(found) {
    switch_to(found.game)
  } else if @unsaved_game is some(own) and own.season() == @game.season() {
    // A pinch in the other tab has taken back the first save, along with its orders.
    switch_to(own)
  } else {
    @unsaved_game = @game
  }
}

fn switch_to(game: Game) {
  replace_game(game)
  ending.bring_back()
  playback.end()
  orders.settle()
}

pub fn start_over() {
  switch_to(new_game())
  tools.take_up(:branch)
  chosen_place.reset()
  save()
}

pub fn pass_season() {
  if playback.replay is not none { return }
  var next = copy @game
  report = next.pass_season() else return
  playback.begin(Replay { before: @game, report, after: next.tree })
  orders.settle()
  go_on_with(next)
}
