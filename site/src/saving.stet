// The save, which all of a browser's tabs share. Nothing else touches storage.
import json { Json }
import storage
import ./rules/game { Game }

pub data Saved { game: Game, best: Int = 0 }
pub Saved is Json

// What can still be read of a save whose game can't.
data Remnant { best: Int }
Remnant is Json

const save_key = "acacia"

// The slot holds only a save that can be read. This is whatever is really there.
pub fn stored_text() -> Text? { Storage.get(:local, save_key) }

pub fn new_game() -> Game { Game(Random.below(1_000_000)) }

pub helper shared_save(on.outside_change) {
  live slot =
    storage.slot(save_key, Saved { game: Game(0) }, on.outside_change: on.outside_change())

  pub live is_unreadable = @slot.is_unreadable

  // The game that this tab opened with.
  pub var first_game: Game = @slot.found?.game else new_game()

  // Until there's a save to read, each tab has a game of its own. If another tab then saves, and a
  // pinch there takes that first save back, this tab returns to its own game.
  var unsaved_game: Game? = if @slot.found is none { @first_game } else { none }

  // The most seeds that any finished game has set, counting this one.
  pub fn best_with(game: Game) -> Int {
    max(@slot.value.best, if game.is_over() { game.seeds() } else { 0 })
  }

  pub fn write(game: Game) {
    @unsaved_game = none
    remnant = json.try_decode<Remnant>(stored_text() else "")
    @slot.set(Saved { game, best: max(best_with(game), remnant?.best else 0) })
  }

  // `write` can't bring back a save that was missing or unreadable, so this puts its text back.
  // Every tab hears of that as an outside change, even this one.
  pub fn put_back_if_unreadable(text: Text?) {
    if json.try_decode<Saved>(text else "") is none { _ = Storage.set(:local, save_key, text) }
  }

  // Which game to take up after an outside change. Returns none to go on with the current one.
  pub fn game_to_follow(current: Game) -> Game? {
    if @slot.found is some(found) { return found.game }
    if @unsaved_game is some(own) and own.season() == current.season() { return own }
    @unsaved_game = current
    none
  }
}
