// The game that's being played, and what the player is doing to it.
import json { Json }
import storage
import extra/undo
import widgets/dialog
import ./picture/replay { Replay }
import ./rules/game { Game }
import ./rules/spending { Order, Refusal }
import ./rules/wood { Site, all_sites, parent }

pub data Saved { game: Game, best: Int = 0 }
pub Saved is Json

// What can still be read of a save whose game can't.
data Remnant { best: Int }
Remnant is Json

const save_key = "acacia"

live saved = storage.slot(save_key, Saved { game: Game(0) }, on.outside_change: follow_other_tab())
pub live is_save_unreadable = @saved.is_unreadable

// The game is a var of its own, so that play can go on in a browser that won't save.
pub var game: Game = @saved.found?.game else new_game()

// The most seeds that any finished game has set.
pub live best = max(@saved.value.best, if @game.is_over() { @game.seeds() } else { 0 })

// A season passes at once, and is then replayed for the player to watch.
pub var replay: Replay? = none
pub var replay_time = 0.0

// The page's figures stay as they were until the replay has ended.
pub live shown: Game = @replay?.before else @game
pub live forecast = @shown.forecast()

var is_ending_aside = false
pub live shows_ending = @shown.is_over() and not @is_ending_aside

// What a press on a branch orders. With no tool in hand, a press only looks.
pub var tool: Order? = :branch

// The branch that the player last pointed at. It starts on the one that the first calf is after.
const first_cursor: Site = 3
pub var cursor: Site = first_cursor

// The branches that can be pointed at. A shoot is one only for the tool that grows it.
pub live targets = all_sites().filter(site => {
  @game.tree.has(if @tool is some(:branch) { parent(site) } else { site })
})

// Only this season's orders can be undone.
var history = undo.History<Game>.new()
pub live can_undo = @history.can_undo()

// Why the latest order was refused, if it was.
pub var refusal: Refusal? = none

// What's replayed is the season that the outlook foretold, and it ends in the game that's played
// on.
tested claim if @replay is some(replay) {
  @forecast == replay.report
    and replay.after == @game.tree
    and @game.ledger == replay.before.ledger + [replay.report.entry]
}

fn new_game() -> Game { Game(Random.below(1_000_000)) }

fn save() {
  remnant = json.try_decode<Remnant>(Storage.get(:local, save_key) else "")
  @saved.set(Saved { game: @game, best: max(@best, remnant?.best else 0) })
}

fn follow_other_tab() {
  if @saved.found is some(found) { switch_to(found.game) }
}

fn switch_to(game: Game) {
  @game = game
  @is_ending_aside = false
  @history.clear()
  @replay = none
  @refusal = none
}

pub fn has_shown_count() -> Bool { @shown.is_over() }

pub action ask_to_start_over() {
  skip if running

  detail = "This tree and its seeds will be lost."
  is_sure = has_shown_count()
    or await dialog.confirm(
      "Plant a new tree?",
      detail: detail,
      accept: "Plant",
      is_destructive: true,
    )
  if is_sure { start_over() }
}

pub fn start_over() {
  switch_to(new_game())
  @tool = :branch
  @cursor = first_cursor
  save()
}

pub fn choose_tool(order: Order?) {
  @tool = order
  @refusal = none
}

pub fn point_at(site: Site) { @cursor = site }

pub fn use_tool() {
  if @replay is not none { return }
  order = @tool else return
  @refusal = none
  before = copy @game
  @game.spend(order, @cursor) catch reason {
    @refusal = reason
    return
  }

  @history.record(before)
  save()
}

pub fn undo_order() {
  @refusal = none
  if @history.undo(edit @game) { save() }
}

pub fn pass_season() {
  if @replay is not none { return }
  before = copy @game
  report = @game.pass_season() else return
  @replay = Replay { before, report, after: @game.tree }
  @replay_time = 0.0
  @history.clear()
  @refusal = none
  save()
}

pub fn put_ending_aside(is_aside: Bool) { @is_ending_aside = is_aside }

pub fn end_replay() { @replay = none }

task run_replay {
  run while @replay is not none
  restart on @game.ledger.size

  start = await Window.next_frame()
  while @replay_time < (@replay?.length() else 0.0) {
    @replay_time = (await Window.next_frame() - start) / 1000.0
  }

  end_replay()
}
