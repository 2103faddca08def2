import test_tabs { wait }
import ../helpers { open_game, paint_at }
import ./geometry { tip_of }

// With this, the page paints no words, and a test can read them.
pub data NoLettering {}

pub NoLettering is Lettering {
  fn paint(self, _pen: Pen, _words: Str, _center: Point, _size: F64) {}
}

pub data Painted { words: Text, at: Point }

// All that's written in the next quarter of a second. What stays from frame to frame counts once.
pub fn next_words() -> List<Painted> {
  earlier = Lettering.paint.calls.size
  wait(250ms)
  var seen = List<Painted>()
  for call in Lettering.paint.calls[earlier..] {
    painted = Painted { words: call.args.words, at: call.args.center }
    if not seen.has(painted) { seen.push(painted) }
  }

  seen
}

test "words are really painted, at their place" with test_tabs {
  tab = open_game()
  tab.resize(1280, 800, pixel_ratio: 2.0)
  wait(1s)

  // Some of the guards' red emblem is covered by its white figure.
  column = List.filled_by(11, n => paint_at(tab, tip_of(1).plus(0, F64(n - 5))))
  expect column.has("#ffffff") and column.has("#cf3a22")
}
