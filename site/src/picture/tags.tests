import random
import test_tabs { css }
import ../helpers { open_game, hover_branch, press_at, stored_game, text_of, use_on }
import ../outlook { named_sites, outlook }
import ../rules/band { Band }
import ../rules/gardeners { play, shrewd }
import ../rules/helpers as trees { farmed, full_game }
import ../rules/places { branch, limb, right_bough, twig }
import ../rules/tree { Branch }
import ../rules/visitors { Visitors }
import ../rules/wood { site_count, trunk }
import ./geometry { Camera, nearest_site }
import ./shapes { Lettering, NoLettering, next_words }

// The branches whose names are written in the picture.
fn labeled() -> List<Site> {
  painted = next_words()
  all_sites().filter(site => painted.any(it => it.words == site_name(site)))
}

test "the picture names the chosen place, and each that the outlook names"
    with test_tabs, Lettering = NoLettering {} {
  set_time_limit(120s)
  visitors = Visitors { band: Band { colony: :hermits, ants: 4 }, flight: [right_bough, twig(15)] }
  tab = open_game(saved: full_game([(twig(5), farmed)], visitors: visitors))
  expect labeled() == [right_bough, limb(1), twig(15)]

  // The hermits now take branch 3, and aphids lose twig 5.
  use_on(tab, "dry_up", branch(3))
  hover_branch(tab, trunk)
  expect labeled() == [trunk, right_bough, branch(3), twig(5), twig(15)]
  tab.click("End season")
  expect labeled() == [trunk, right_bough, branch(3), twig(5), twig(15)]
}

test "a chosen shoot is named too" with test_tabs, Lettering = NoLettering {} {
  tab = open_game()
  hover_branch(tab, limb(4))
  expect labeled() == [limb(2), limb(4)]
}

test "a press on a label means the branch that it names"
    with test_tabs, Lettering = NoLettering {} {
  tab = open_game(saved: full_game([], visitors: Visitors { flight: [branch(7)] }), is_phone: true)
  tab.click(css(".tool-thorn"))
  label = next_words().last_where(it => it.words == "branch 7") else panic("It isn't labeled.")
  expect nearest_site(label.at, all_sites()) != branch(7)
  press_at(tab, label.at)
  expect (text_of(tab, ".inspector h2"), stored_game(tab).tree.sites[branch(7)]?.thorns)
    == ("Branch 7", 2)
}

test "through a whole game, the branches to label are just those in the outlook's words" {
  set_time_limit(120s)
  game = play(1, shrewd, seasons: each(0..40))
  report = game.forecast() else panic("The game isn't over.")
  words = outlook(game, report).map(line => line.words).join(" ").replace("climbs the trunk", "")
  said =
    all_sites().filter(site => [".", ",", " and"].any(end => words.contains(site_name(site) + end)))
  expect Set.of(named_sites(game, report)) == Set.of(said)
}

// The outlook names ten at most: four takeovers, a band's home, a flight's three, a gain and a
// loss.
test "on a crowded tree, no label covers another or an emblem, on a phone or a desktop" {
  set_time_limit(120s)
  print = Camera { width: each(390.0, 936.0), height: 616 }.print()
  tree = full_game(all_sites().map(site => (site, Branch { ..farmed, blossom: :flower }))).tree
  var rng = random.new(each(0..site_count))
  named = place_tags(rng.sample(all_sites(), 10), tree, print)
  tags = with_chosen_place(named, Site(rng.below(site_count)), tree, print)
  expect named.size == 10 and tags.count(it => it.is_chosen) == 1
  for tag in tags {
    expect all_sites().all(site => tag.overlap(tip_of(site), 10.0 * print.swell()) == 0.0)
    expect tags.all(other => other == tag or not tag.touches(other))
  }
}
