// The game that's being played, and what the player is doing to it.
import json { Json }
import storage
import extra/undo
import widgets/dialog
import ./chosen_place
import ./picture/replay { Replay }
import ./rules/game { Game }
import ./rules/spending { Refusal }
import ./tools

pub data Saved { game: Game, best: Int = 0 }
pub Saved is Json

// What can still be read of a save whose game can't.
data Remnant { best: Int }
Remnant is Json

const save_key = "acacia"

live saved = storage.slot(save_key, Saved { game: Game(0) }, on.outside_change: follow_other_tab())
pub live is_save_unreadable = @saved.is_unreadable

// The game is a var of its own, so that play can go on in a browser that won't save.
pub var game: Game = @saved.found?.game else new_game()

// This tab's game from when there was no save to read, until it saves one itself.
var unsaved_game: Game? = if @saved.found is none { @game } else { none }

// The most seeds that any finished game has set.
pub live best = max(@saved.value.best, if @game.is_over() { @game.seeds() } else { 0 })

// A season passes at once, and is then replayed for the player to watch, unless motion is reduced.
pub var replay: Replay? = none
pub var replay_time = 0.0

// The page's figures stay as they were until the replay has ended.
pub live shown: Game = @replay?.before else @game
pub live forecast = @shown.forecast()

var is_ending_aside = false
pub live shows_ending = @shown.is_over() and not @is_ending_aside

// Only this season's orders can be undone.
var history = undo.History<Game>.new()
pub live can_undo = @history.can_undo()

// Why the latest order was refused, if it was.
pub var refusal: Refusal? = none

// A finger buys at once, so what it changes is kept in case a second finger joins it.
data Checkpoint { game: Game, history: undo.History<Game>, refusal: Refusal?, save: Text? }
var before_touch: Checkpoint? = none
var is_pinching = false

// What's replayed is the season that the outlook foretold, and it ends in the game that's played
// on.
tested claim if @replay is some(replay) {
  @forecast == replay.report
    and replay.after == @game.tree
    and @game.ledger == replay.before.ledger + [replay.report.entry]
}

// No question waits behind the count, where it would keep Plant another from working.
tested claim if @shows_ending { not ask_to_start_over.running }

fn new_game() -> Game { Game(Random.below(1_000_000)) }

// Every change to the game comes through here.
fn replace_game(take game: Game) {
  chosen_place.settle()
  @game = game
}

// Goes on with the game as this tab has changed it, and saves that.
fn go_on_with(take game: Game) {
  replace_game(game)
  save()
}

fn save() {
  @unsaved_game = none
  remnant = json.try_decode<Remnant>(Storage.get(:local, save_key) else "")
  @saved.set(Saved { game: @game, best: max(@best, remnant?.best else 0) })
}

fn follow_other_tab() {
  if @saved.found is some(found) {
    switch_to(found.game)
  } else if @unsaved_game is some(own) and own.season() == @game.season() {
    // A pinch in the other tab has taken back the first save, along with its orders.
    switch_to(own)
  } else {
    @unsaved_game = @game
  }
}

fn switch_to(game: Game) {
  replace_game(game)
  @is_ending_aside = false
  @replay = none
  settle_orders()
}

// Nothing that has been ordered so far can be taken back.
fn settle_orders() {
  @history.clear()
  @before_touch = none
  @refusal = none
}

pub fn has_shown_count() -> Bool { @shown.is_over() }

pub action ask_to_start_over() {
  skip if running

  detail = "This tree and its seeds will be lost."
  is_sure = has_shown_count()
    or await dialog.confirm(
      "Plant a new tree?",
      detail: detail,
      accept: "Plant",
      is_destructive: true,
    )
  if is_sure { start_over() }
}

task withdraw_question {
  run while @shows_ending

  ask_to_start_over.stop()
}

pub fn start_over() {
  switch_to(new_game())
  tools.take_up(:branch)
  chosen_place.reset()
  save()
}

pub fn clear_refusal() { @refusal = none }

pub fn use_tool(by_finger: Bool = false) {
  if @replay is not none or @is_pinching { return }
  order = tools.in_hand.order else return
  if by_finger and @before_touch is none {
    text = Storage.get(:local, save_key)
    @before_touch = Checkpoint { game: @game, history: @history, refusal: @refusal, save: text }
  }

  var next = copy @game
  next.spend(order, chosen_place.site) catch reason {
    @refusal = reason
    return
  }

  @refusal = none
  @history.record(@game)
  go_on_with(next)
}

// Takes back all that the touch has bought, and buys nothing until it ends.
pub fn begin_pinch() {
  @is_pinching = true
  before = @before_touch.take() else return
  @history = before.history
  @refusal = before.refusal
  go_on_with(before.game)

  // A save that was missing or unreadable is put back as it was.
  if json.try_decode<Saved>(before.save else "") is none {
    _ = Storage.set(:local, save_key, before.save)
  }
}

pub fn end_touch() {
  @before_touch = none
  @is_pinching = false
}

pub fn undo_order() {
  @refusal = none
  var earlier = copy @game
  if @history.undo(edit earlier) { go_on_with(earlier) }
}

pub fn is_calm() -> Bool { Window.matches_media("(prefers-reduced-motion: reduce)") }

pub fn pass_season() {
  if @replay is not none { return }
  var next = copy @game
  report = next.pass_season() else return
  if not is_calm() { @replay = Replay { before: @game, report, after: next.tree } }
  @replay_time = 0.0
  settle_orders()
  go_on_with(next)
}

pub fn put_ending_aside(is_aside: Bool) { @is_ending_aside = is_aside }

pub fn end_replay() { @replay = none }

task run_replay {
  run while @replay is not none
  restart on @game.ledger.size

  start = await Window.next_frame()
  while @replay_time < (@replay?.length() else 0.0) {
    @replay_time = (await Window.next_frame() - start) / 1000.0
  }

  end_replay()
}
