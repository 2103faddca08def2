import test_tabs { BrowserTab, css, wait }
import ../helpers { open_game, paint_at, press_at, skip_season, stored_game, use_on }
import ../rules/band { Band }
import ../rules/helpers as trees { aphid_sites, farmed, full_game, guarded }
import ../rules/places { branch, limb, twig }
import ../rules/tree { Branch }
import ../rules/visitors { Visitors }
import ../rules/wood { all_sites }
import ./geometry { nearest_site }

with test_tabs

fn painted_aphids(tab: BrowserTab) -> List<Site> {
  all_sites().filter(site => paint_at(tab, aphid_places(site, Print {})[1]) == aphid_green)
}

// The branches that are marked for aphids to arrive, and to die.
fn painted_marks(tab: BrowserTab) -> (List<Site>, List<Site>) {
  wait(500ms)
  colors = all_sites().map(site => paint_at(tab, aphid_mark_place(site, Print {})))
  (
    all_sites().filter(site => colors[site] == aphid_green),
    all_sites().filter(site => colors[site] == "#e0005a"),
  )
}

test "the marks show where aphids will arrive and die, and follow each order" {
  set_time_limit(120s)
  visitors = Visitors { band: Band { colony: :hermits, ants: 4 }, flight: [limb(4)] }
  tab = open_game(saved: full_game([(twig(5), farmed)], visitors: visitors))
  expect painted_marks(tab) == ([limb(4), branch(3), twig(6)], [])
  expect painted_aphids(tab) == [twig(5)]
  use_on(tab, "dry_up", branch(3))
  expect painted_marks(tab) == ([limb(4)], [twig(5)])
  use_on(tab, "shed", twig(5))
  expect painted_marks(tab) == ([limb(4)], [])
  expect painted_aphids(tab) == []
  skip_season(tab)
  wait(500ms)
  expect painted_aphids(tab) == [limb(4)]
}

test "a press on an aphid sheds its own branch, though it stands on the next one's wood" {
  game = full_game([(branch(1), farmed), (twig(1), farmed)])
  point = aphid_places(branch(1), Print {})[2].plus(-7, 2)
  expect nearest_site(point, all_sites()) == twig(1)
  tab = open_game(saved: game)
  tab.click(css(".tool-shed"))
  press_at(tab, point)
  expect aphid_sites(stored_game(tab).tree) == [twig(1)]
}

test "a flight is seen to touch down where it can't settle, and to fly on" {
  set_time_limit(120s)
  bare = Branch { ..guarded, leaves: 0 }
  tab = open_game(saved: full_game([(limb(4), bare)], visitors: Visitors {
    flight: [limb(1), limb(4)],
  }))

  tab.set_frame_rate(10)
  tab.click("End season")
  var seen = List<List<Bool>>()
  for _ in 0..18 {
    wait(100ms)
    now = [limb(1), limb(4)].map(
      site => paint_at(tab, aphid_places(site, Print {})[1]) == aphid_green
    )
    if seen.last() != now { seen.push(now) }
  }

  expect seen == [[false, false], [true, true], [true, false]]
}
