import test_tabs { css, wait }
import ../helpers { open_game, paint_at }
import ../rules/giraffe { Giraffe }
import ../rules/helpers as trees { game_with, held, tree_of }
import ../rules/places { left_bough, limb }
import ../rules/tree { Branch }
import ../rules/visitors { Visitors }
import ./geometry { Camera, tip_of }

// With this, the page paints no words, and a test can read them.
pub data NoLettering {}

pub NoLettering is Lettering {
  fn paint(self, _pen: Pen, _words: Str, _center: Point, _size: F64) {}
}

pub data Painted { words: Text, at: Point, size: F64 }

// All that's written in the next quarter of a second. What stays from frame to frame counts once.
pub fn next_words() -> List<Painted> {
  earlier = Lettering.paint.calls.size
  wait(250ms)
  var seen = List<Painted>()
  for call in Lettering.paint.calls[earlier..] {
    painted = Painted { words: call.args.words, at: call.args.center, size: call.args.size }
    if not seen.has(painted) { seen.push(painted) }
  }

  seen
}

test "words are really painted, at their place" with test_tabs {
  tab = open_game()
  tab.resize(1280, 800, pixel_ratio: 2.0)
  wait(1s)

  // Some of the guards' red emblem is covered by its white figure.
  column = List.filled_by(11, n => paint_at(tab, tip_of(left_bough).plus(0, F64(n - 5))))
  expect column.has("#ffffff") and column.has("#cf3a22")
}

test "on a phone, every kind of word is 9 pixels or more, however fine the screen"
    with test_tabs, Lettering = NoLettering {} {
  set_time_limit(120s)
  branch = Branch { ..held(:guards, 3, thorns: 1, nectar: 1, leaves: 5), blossom: :flower }
  visitors = Visitors { giraffes: [Giraffe { stature: :calf, side: :left }] }
  tab = open_game(saved: game_with(tree_of([(limb(1), branch)]), visitors: visitors))
  tab.resize(390, 800, pixel_ratio: each(1.0, 3.0))
  var painted = next_words()
  tab.click(css(".tool-leaves"))
  painted.extend(next_words())
  tab.click("End season")
  while tab.is_visible("Skip") { painted.extend(next_words()) }

  box = tab.bounding_box(css("canvas"))
  scale = Camera { width: box.width, height: box.height }.scale()
  expect painted.filter(it => it.size * scale < 9.0) == []
  kinds = [
    "3", "+", "!", "+1", "Calf eats 0 of 5", "6 stings", "5 leaves", "+5", "+9 sugar", "limb 1",
  ]
  expect kinds.filter(words => not painted.any(it => it.words == words)) == []
}
