// The game that's being played, and what the player is doing to it.
import json { Json }
import storage
import extra/undo
import ./chosen_place
import ./ending
import ./picture/replay { Replay }
import ./playback
import ./rules/game { Game }
import ./rules/spending { Refusal }
import ./tools

pub data Saved { game: Game, best: Int = 0 }
pub Saved is Json

// What can still be read of a save whose game can't.
data Remnant { best: Int }
Remnant is Json

const save_key = "acacia"

live saved = storage.slot(save_key, Saved { game: Game(0) }, on.outside_change: follow_other_tab())
pub live is_save_unreadable = @saved.is_unreadable

// The game is a var of its own, so that play can go on in a browser that won't save.
pub var game: Game = @saved.found?.game else new_game()

// This tab's game from when there was no save to read, until it saves one itself.
var unsaved_game: Game? = if @saved.found is none { @game } else { none }

// The most seeds that any finished game has set.
pub live best = max(@saved.value.best, if @game.is_over() { @game.seeds() } else { 0 })

// Only this season's orders can be undone.
var history = undo.History<Game>.new()
pub live can_undo = @history.can_undo()

// Why the latest order was refused, if it was.
pub var refusal: Refusal? = none

// A finger buys at once, so what it changes is kept in case a second finger joins it.
data Checkpoint { game: Game, history: undo.History<Game>, refusal: Refusal?, save: Text? }
var before_touch: Checkpoint? = none
var is_pinching = false

fn new_game() -> Game { Game(Random.below(1_000_000)) }

// Every change to the game comes through here.
fn replace_game(take game: Game) {
  chosen_place.settle()
  @game = game
}

// Goes on with the game as this tab has changed it, and saves that.
fn go_on_with(take game: Game) {
  replace_game(game)
  save()
}

fn save() {
  @unsaved_game = none
  remnant = json.try_decode<Remnant>(Storage.get(:local, save_key) else "")
  @saved.set(Saved { game: @game, best: max(@best, remnant?.best else 0) })
}

fn follow_other_tab() {
  if @saved.found is some(found) {
    switch_to(found.game)
  } else if @unsaved_game is some(own) and own.season() == @game.season() {
    // A pinch in the other tab has taken back the first save, along with its orders.
    switch_to(own)
  } else {
    @unsaved_game = @game
  }
}

fn switch_to(game: Game) {
  replace_game(game)
  ending.bring_back()
  playback.end()
  settle_orders()
}

// Nothing that has been ordered so far can be taken back.
fn settle_orders() {
  @history.clear()
  @before_touch = none
  @refusal = none
}

pub fn start_over() {
  switch_to(new_game())
  tools.take_up(:branch)
  chosen_place.reset()
  save()
}

pub fn clear_refusal() { @refusal = none }

pub fn use_tool(by_finger: Bool = false) {
  if playback.replay is not none or @is_pinching { return }
  order = tools.in_hand.order else return
  if by_finger and @before_touch is none {
    text = Storage.get(:local, save_key)
    @before_touch = Checkpoint { game: @game, history: @history, refusal: @refusal, save: text }
  }

  var next = copy @game
  next.spend(order, chosen_place.site) catch reason {
    @refusal = reason
    return
  }

  @refusal = none
  @history.record(@game)
  go_on_with(next)
}

// Takes back all that the touch has bought, and buys nothing until it ends.
pub fn begin_pinch() {
  @is_pinching = true
  before = @before_touch.take() else return
  @history = before.history
  @refusal = before.refusal
  go_on_with(before.game)

  // A save that was missing or unreadable is put back as it was.
  if json.try_decode<Saved>(before.save else "") is none {
    _ = Storage.set(:local, save_key, before.save)
  }
}

pub fn end_touch() {
  @before_touch = none
  @is_pinching = false
}

pub fn undo_order() {
  @refusal = none
  var earlier = copy @game
  if @history.undo(edit earlier) { go_on_with(earlier) }
}

pub fn pass_season() {
  if playback.replay is not none { return }
  var next = copy @game
  report = next.pass_season() else return
  playback.begin(Replay { before: @game, report, after: next.tree })
  settle_orders()
  go_on_with(next)
}
