import test_tabs
import ../helpers { open_game, skip_season }
import ../rules/gardeners { Habits, play }
import ../rules/places { left_bough, limb, right_bough }
import ../rules/wood { all_sites, trunk }
import ./geometry { tip_of }
import ./shapes { Lettering, NoLettering, next_words }

with test_tabs, Lettering = NoLettering {}

// Each bare number in the picture, with the branch at whose tip it stands.
fn emblems() -> List<(Site?, Int)> {
  next_words().filter_map(it => {
    (
      all_sites().first_where(site => tip_of(site).distance_to(it.at) < 1.0),
      try it.words.parse_digits(10),
    )
  })
}

test "the sapling's emblems all read 2, and then follow the first season" {
  tab = open_game()
  expect emblems() == [(trunk, 2), (left_bough, 2), (right_bough, 2), (limb(1), 2), (limb(3), 2)]
  skip_season(tab)
  expect emblems()
    == [(trunk, 2), (left_bough, 3), (right_bough, 2), (limb(1), 3), (limb(2), 1), (limb(3), 3)]
}

test "every emblem of a played game shows its branch's ants" {
  set_time_limit(120s)
  game = play(2, Habits { thorns: 3, nectar: each(1, 3) }, seasons: each(12, 36))
  _ = open_game(saved: game)
  expect emblems()
    == all_sites().filter_map(site => (some(site), Int(try game.tree.sites[site]?.tenants?.ants)))
}
