import ../rules/gardeners { Habits, play, shrewd }
import ../rules/giraffe { Giraffe }
import ../rules/helpers { aphid_sites, farmed, full_game, held, lawful_game }
import ../rules/places { branch, left_bough, limb, twig }
import ../rules/tree { Branch }
import ../rules/visitors { Visitors }
import ../rules/wood { Site, all_sites }
import ../rules/aphids { Turn }

fn replay_of(before: Game) -> Replay {
  var game = copy before
  report = game.pass_season() else panic("The game isn't over.")
  Replay { before, report, after: game.tree }
}

test "the first season's scales go from no stings to six against five" {
  replay = replay_of(Game(1))
  weights = [1.3, 2.6, 4.0].map(time => replay.scene_at(time).encounter?.weights())
  expect weights == [(0, 6), (6, 6), (6, 5)]
}

test "the scales always count the leaves that are drawn" {
  set_time_limit(120s)
  for seasons in [5, 17, 31, 39] {
    replay = replay_of(play(3, Habits { thorns: 3 }, seasons: seasons))
    for tick in 0..80 {
      scene = replay.scene_at(F64(tick) / 4.0)
      encounter = scene.encounter else continue
      expect encounter.weights().1 == encounter.visit.giraffe.leaves_in_reach(scene.tree)
    }
  }
}

test "a replay shows each giraffe in turn, and the second finds what the first has left" {
  // The last dry season always brings two, if two sides have leaves.
  replay = replay_of(play(3, Habits { thorns: 3 }, seasons: 39))
  var seen = List<Giraffe>(), leaves = replay.before.tree.leaves()
  for tick in 0..80 {
    scene = replay.scene_at(F64(tick) / 4.0)
    expect scene.tree.leaves() <= leaves
    leaves = scene.tree.leaves()
    giraffe = scene.encounter?.visit.giraffe else continue
    if seen.last() != giraffe { seen.push(giraffe) }
  }

  expect seen.size == 2 and seen == replay.before.visitors.giraffes
  expect replay.report.visits.all(visit => not visit.bites.is_empty())
  expect leaves == replay.after.leaves()
}

test "a replay begins with the guards' march, and ends with the sugar and the nipped bud" {
  var game = Game(1)
  game.spend(:bud, limb(3))
  replay = replay_of(game)
  expect replay.scene_at(0.5).columns.map(it => (it.colony, it.route))
    == [(:guards, [left_bough, limb(2)])]
  expect replay.scene_at(replay.length()).captions.map(it => it.words) == ["+26 sugar", "Nipped"]
}

test "a band's march goes all the way from the trunk to its new home" {
  var longest = 0
  for seasons in 4..40 {
    replay = replay_of(play(1, Habits {}, seasons: seasons))
    home = replay.report.band_home else continue
    band = replay.scene_at(1.99).columns.first_where(it => it.route.last() == home)
      else panic("No band is drawn.")
    expect band.route[0] == trunk and band.progress > F64(band.route.size) - 1.1
    longest = max(longest, band.route.size)
  }

  expect longest > 2
}

test "any tree and visitors that a save can hold are replayed truly" (
  branches: List<(Site, Branch)>,
  visitors: Visitors,
) {
  game = lawful_game(branches, visitors)
  expect (game is none) == (visitors.giraffes.size > 2)
  replay = replay_of(game else return)
  for tick in 0..=20 {
    scene = replay.scene_at(replay.length() * F64(tick) / 20.0)
    expect scene.columns.all(column => column.route.all(site => scene.tree.has(site)))
    encounter = scene.encounter else continue
    expect encounter.weights().1 == encounter.visit.giraffe.leaves_in_reach(scene.tree)
    expect encounter.pose().mouth.y < 0.0
  }
}

// Each different moment of a replay: the branches that have aphids, and those that are on the move.
fn aphid_moments(replay: Replay) -> List<(List<Site>, List<(Site, Turn)>)> {
  var moments = List<(List<Site>, List<(Site, Turn)>)>()
  for tick in 0..=100 {
    scene = replay.scene_at(replay.length() * F64(tick) / 100.0)
    moment = (aphid_sites(scene.tree), scene.drifts.map(it => (it.site, it.turn)))
    if moments.last() != moment { moments.push(moment) }
  }

  moments
}

test "a replay shows aphids die, then spread, and then land" {
  hermits = held(:hermits, 2, thorns: 1, leaves: 6)
  game = full_game(
    [(limb(1), farmed), (branch(1), hermits), (twig(16), farmed)],
    visitors: Visitors { flight: [twig(1), twig(3)] },
  )
  replay = replay_of(game)
  expect aphid_moments(replay) == [
    ([twig(16)], [(limb(1), :dies)]),
    ([twig(16)], [(branch(8), :spreads(twig(16))), (twig(15), :spreads(twig(16)))]),
    ([branch(8), twig(15), twig(16)], [(twig(1), :lands), (twig(3), :lands)]),
    ([branch(8), twig(3), twig(15), twig(16)], []),
  ]

  // The flight can't settle next to the hermits, and flies on.
  expect replay.flight(0.65).map(it => it.center()) == [tip_of(twig(1)), tip_of(twig(3))]
  expect replay.flight(1).map(it => it.center() == tip_of(it.site)) == [false, true]
}

test "in a whole game's replays, every change in the aphids is seen, and no other" {
  set_time_limit(120s)
  var game = play(2, Habits { ..shrewd, sheds: false }, seasons: 20)
  while not game.is_over() {
    replay = replay_of(game)
    var shown = aphid_sites(game.tree)
    for (_, moving) in aphid_moments(replay) {
      for (site, turn) in moving {
        if turn is :spreads(from) { expect shown.has(from) and game.tree.has_aphids(from) }
        if turn == :dies {
          expect shown.has(site)
          shown.retain(it => it != site)
        } else if turn != :lands or replay.flight(1).any(it => it.center() == tip_of(site)) {
          shown.push(site)
        }
      }
    }

    _ = game.pass_season()
    expect all_sites().filter(site => shown.has(site)) == aphid_sites(game.tree)
  }
}
