// The question that New tree asks before it throws a game away.
import widgets/dialog
import ./ending
import ./playback
import ./session

pub fn has_shown_count() -> Bool { playback.shown.is_over() }

pub action ask() {
  skip if running

  detail = "This tree and its seeds will be lost."
  is_sure = has_shown_count()
    or await dialog.confirm(
      "Plant a new tree?",
      detail: detail,
      accept: "Plant",
      is_destructive: true,
    )
  if is_sure { session.start_over() }
}

// No question waits behind the count, where it would keep Plant another from working.
tested claim if ending.is_open { not ask.running }

task withdraw_question {
  run while ending.is_open

  ask.stop()
}
