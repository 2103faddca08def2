// Giving this season's orders, and undoing them.
import extra/undo
import ./chosen_place
import ./pinch
import ./playback
import ./rules/game { Game }
import ./rules/spending { Refusal }
import ./session
import ./tools

var history = undo.History<Game>.new()
pub live can_undo = @history.can_undo()

// Why the latest order was refused, if it was.
pub var refusal: Refusal? = none

pub fn clear_refusal() { @refusal = none }

// Uses the tool in hand on the chosen place. Returns whether that changed the game.
pub fn use_tool(by_finger: Bool = false) -> ignorable Bool {
  if playback.replay is not none or pinch.is_under_way { return false }
  order = tools.in_hand.order else return false
  if by_finger { pinch.keep_checkpoint() }
  var next = copy session.game
  next.spend(order, chosen_place.site) catch reason {
    @refusal = reason
    return false
  }

  @refusal = none
  @history.record(session.game)
  session.go_on_with(next)
  true
}

pub fn undo_latest() {
  @refusal = none
  var earlier = copy session.game
  if @history.undo(edit earlier) { session.go_on_with(earlier) }
}

// Nothing that has been ordered so far can be taken back, by Undo or by a pinch.
pub fn settle() {
  @history.clear()
  @refusal = none
  pinch.drop_checkpoint()
}

// All that orders change, but for the save.
pub type Snapshot { game: Game, history: undo.History<Game>, refusal: Refusal? }

pub fn snapshot() -> Snapshot {
  Snapshot { game: session.game, history: @history, refusal: @refusal }
}

pub fn go_back_to(snapshot: Snapshot) {
  @history = snapshot.history
  @refusal = snapshot.refusal
  session.go_on_with(snapshot.game)
}
