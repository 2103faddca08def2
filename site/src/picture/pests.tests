import test_tabs { BrowserTab, css, wait }
import ../helpers { open_game, paint_at, press_at, skip_season, stored_game, use_on }
import ../rules/helpers as trees { aphid_sites, farmed, full_game, guarded }
import ../rules/newcomers { Band }
import ../rules/tree { Branch }
import ../rules/visitors { Visitors }
import ../rules/wood { all_sites }
import ./geometry { nearest_site }

with test_tabs

fn painted_aphids(tab: BrowserTab) -> List<Site> {
  all_sites().filter(site => paint_at(tab, aphid_places(site, Print {})[1]) == aphid_green)
}

// The branches that are marked for aphids to arrive, and to die.
fn painted_marks(tab: BrowserTab) -> (List<Site>, List<Site>) {
  wait(500ms)
  colors = all_sites().map(site => paint_at(tab, aphid_mark_place(site, Print {})))
  (
    all_sites().filter(site => colors[site] == aphid_green),
    all_sites().filter(site => colors[site] == "#e0005a"),
  )
}

test "the marks show where aphids will arrive and die, and follow each order" {
  set_time_limit(120s)
  visitors = Visitors { band: Band { colony: :hermits, ants: 4 }, flight: [6] }
  tab = open_game(saved: full_game([(19, farmed)], visitors: visitors))
  expect painted_marks(tab) == ([6, 9, 20], [])
  expect painted_aphids(tab) == [19]
  use_on(tab, "dry_up", 9)
  expect painted_marks(tab) == ([6], [19])
  use_on(tab, "shed", 19)
  expect painted_marks(tab) == ([6], [])
  expect painted_aphids(tab) == []
  skip_season(tab)
  wait(500ms)
  expect painted_aphids(tab) == [6]
}

test "a press on an aphid sheds its own branch, though it stands on the next one's wood" {
  game = full_game([(7, farmed), (15, farmed)])
  point = aphid_places(7, Print {})[2].plus(-7, 2)
  expect nearest_site(point, all_sites()) == 15
  tab = open_game(saved: game)
  tab.click(css(".tool-shed"))
  press_at(tab, point)
  expect aphid_sites(stored_game(tab).tree) == [15]
}

test "a flight is seen to touch down where it can't settle, and to fly on" {
  set_time_limit(120s)
  bare = Branch { ..guarded, leaves: 0 }
  tab = open_game(saved: full_game([(6, bare)], visitors: Visitors { flight: [3, 6] }))
  tab.set_frame_rate(10)
  tab.click("End season")
  var seen = List<List<Bool>>()
  for _ in 0..18 {
    wait(100ms)
    now = [3, 6].map(site => paint_at(tab, aphid_places(site, Print {})[1]) == aphid_green)
    if seen.last() != now { seen.push(now) }
  }

  expect seen == [[false, false], [true, true], [true, false]]
}
