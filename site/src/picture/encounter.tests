import test_tabs { BrowserTab, wait }
import ../helpers { open_game, paint_at }
import ../rules/browsing { browse }
import ../rules/gardeners { Habits, play }
import ../rules/giraffe { Giraffe }
import ../rules/helpers as trees { held, tree_of }
import ../rules/places { limb }
import ./shapes { Lettering, NoLettering, next_words }

test "a giraffe flinches if stings drive it off, and not if it has just run out of leaves" {
  (branch, flinches) =
    each((held(:guards, 1, leaves: 3), true), (held(:borers, 1, leaves: 3), false))
  var tree = tree_of([(limb(1), branch)])
  visit = browse(edit tree, Giraffe { stature: :calf, side: :left })
  expect (Encounter(visit, length_of_visit(visit)).pose().flinch < 0.0) == flinches
}

test "a giraffe that finds its leaves shed still comes to its own side" {
  var tree = tree_of([(limb(1), held(:guards, 1))])
  visit = browse(edit tree, Giraffe { stature: :calf, side: :left })
  expect Encounter(visit, arrival).pose().mouth.distance_to(tip_of(limb(1))) < 20.0
}

test "a giraffe whose side has been pruned away still comes to that side" {
  giraffe = Giraffe { stature: each(:calf, :cow, :bull), side: each(:left, :middle, :right) }
  var tree = tree_of([])
  mouth = Encounter(browse(edit tree, giraffe), arrival).pose().mouth
  expect F64(giraffe.side.from) < mouth.x < F64(giraffe.side.to)
}

type End = stings | leaves
data Reading { stings: Text, leaves: Text, lower: End? }

// What the scales show a quarter of a second from now, if they show then.
fn next_reading() -> Reading? {
  painted = next_words()
  stings = try painted.last_where(it => it.words.contains(" sting"))
  leaves = try painted.last_where(it => it.words.contains(" lea"))
  drop = stings.at.y - leaves.at.y
  lower: End? = if drop > 5.0 { :stings } else if drop < -5.0 { :leaves } else { none }
  Reading { stings: stings.words, leaves: leaves.words, lower }
}

// Whether the beam of the left side's scales dips at its left end, and at its right.
fn dips(tab: BrowserTab) -> List<Bool> {
  [-90.0, 90.0].map(x => {
    List
      .filled_by(12, n => Point(center_of(:left) + x, 48.0 + F64(n)))
      .any(it => paint_at(tab, it) == "#47301f")
  })
}

test "the first season's scales tip toward the leaves, and then toward the stings"
    with test_tabs, Lettering = NoLettering {} {
  set_time_limit(120s)
  tab = open_game()
  tab.click("End season")
  wait(1500ms)
  expect next_reading() == Reading { stings: "0 stings", leaves: "6 leaves", lower: :leaves }
  expect dips(tab) == [false, true]
  wait(1s)
  expect next_reading() == Reading { stings: "6 stings", leaves: "6 leaves", lower: none }
  expect dips(tab) == [false, false]
  wait(1250ms)
  expect next_reading() == Reading { stings: "6 stings", leaves: "5 leaves", lower: :stings }
  expect dips(tab) == [true, false]
}

fn true_reading(stings: Int, leaves: Int) -> Reading {
  Reading {
    stings: stings.with_noun("sting", "stings"),
    leaves: leaves.with_noun("leaf", "leaves"),
    lower: if stings > leaves { :stings } else if leaves > stings { :leaves } else { none },
  }
}

test "through two giraffes' meals, the scales show only the game's own figures"
    with test_tabs, Lettering = NoLettering {} {
  set_time_limit(300s)
  game = play(3, Habits { thorns: 3 }, seasons: 39)
  visits = game.forecast()?.visits else []
  expect visits.size == 2
  var moments = List<Reading>()
  for visit in visits {
    moments.push(true_reading(0, visit.leaves))
    for eaten in 0..=visit.bites.size {
      moments.push(true_reading(stings_after(visit.swarm, eaten), visit.leaves - eaten))
    }
  }

  tab = open_game(saved: game)
  tab.click("End season")
  var seen = List<Reading>()
  while tab.is_visible("Skip") {
    if next_reading() is some(reading) and seen.last() != reading { seen.push(reading) }
  }

  // A quick meal's moments aren't all seen, but its outcome is.
  expect seen == moments.filter(it => seen.has(it))
  expect visits.all(visit => seen.has(true_reading(visit.stings(), visit.leaves_left())))
}
