// A whole game: the tree spends, a season passes, and so on forty times.
import json { Json }
import ./ants { Colony }
import ./aphids {
  AphidChange, after_aphids, after_their_step, aphid_changes, are_aphids_in_bounds, arise_lawfully,
}
import ./band { Band }
import ./browsing { Visit, browse }
import ./calendar { Season, season_count, weather_of }
import ./contest { after_contest, is_at_or_beside }
import ./giraffe { Giraffe }
import ./harvest { Ripening, crop, fates, pay_rent, refilled, ripen, ripened, sunlight }
import ./purse { Purse, Sugar }
import ./spending {
  Order, Refusal, carry_out, is_allowed, is_delivered, refusal, spares_the_rest, worth,
}
import ./tree { Branch, Tenants, Tree }
import ./visitors { Visitors, draw_visitors }
import ./wood { Site, parent, site_count }

const sapling_sugar = 30

// A season's line in the ledger.
pub data Entry { made: Sugar, rent: Sugar, eaten: Size, seeds: Size }

// The most that a season can bring, on a tree of 31 full branches. These figures check the rules'
// code, so they're written out, and not taken from it.
const most_leaves = 31 * 6
const most_sugar = most_leaves + 4  // The bark makes 4.
const most_rent = 31 * 3
const most_seeds = 31 * 9  // Borers add half to the seeds of six leaves.

fn Entry.is_possible(self) -> Bool {
  @made <= most_sugar and @rent <= most_rent and @eaten <= most_leaves and @seeds <= most_seeds
}

// What happened in a season, in order.
pub data Report {
  // The tree once the colonies had contested it.
  contested: Tree,
  // Where the band settled, and the tree once it had.
  band_home: Site?,
  settled: Tree,
  // The tree after the aphids' step, which is what the first giraffe found.
  infested: Tree,
  visits: List<Visit>,
  // The tree that the last giraffe left.
  browsed: Tree,
  ripenings: List<Ripening>,
  entry: Entry,
}

pub fn Report.aphid_changes(self) -> List<AphidChange> { aphid_changes(@settled, @infested) }

pub type Game {
  // The seed from which every season's visitors are drawn.
  pub readonly luck: Int,
  pub readonly tree: Tree,
  pub readonly purse: Purse,
  pub readonly visitors: Visitors,
  pub readonly ledger: List<Entry> = [],
}
  claim @ledger.size <= season_count
  // All of its sugar was made by the sapling, or in a season that has passed.
  claim @purse.made == sapling_sugar + @ledger.sum(entry => entry.made)
  claim @ledger.all(entry => entry.is_possible())
  claim @visitors.giraffes.size <= 2
  claim @visitors.has_lawful_flight(@tree)
  // Aphids beside hermits are ruled out by what each move claims. A save may start with some.
  claim every site in 0..site_count {
    not @tree.has_aphids(site) or @tree.colony_at(site) == Colony.guards
  }

pub Game is Json

// Every game opens with a calf at the guards' branch, to show what good tenants are for.
pub fn Game.new(luck: Int) -> Game {
  claim result.ledger.is_empty() and result.luck == luck
  claim result.purse.sugar() == 30 and result.seeds() == 0
  claim every site: Site { not result.tree.has_aphids(site) }

  visitors = Visitors { giraffes: [Giraffe { stature: :calf, side: :left }] }
  Game { luck, tree: sapling(), purse: Purse(sapling_sugar), visitors }
}

fn sapling() -> Tree {
  var tree = Tree()
  tree.set(0, Branch { tenants: pair_of(:borers) })
  tree.set(1, Branch { leaves: 6, thorns: 1, nectar: 1, tenants: pair_of(:guards) })
  tree.set(2, Branch { leaves: 6, thorns: 1, tenants: pair_of(:hermits) })
  tree.set(3, Branch { leaves: 6, thorns: 1, nectar: 1, tenants: pair_of(:guards) })
  tree.set(4, Branch { leaves: 2 })
  tree.set(5, Branch { leaves: 4, thorns: 1, nectar: 1, tenants: pair_of(:nippers) })
  tree
}

fn pair_of(colony: Colony) -> Tenants { Tenants { colony, ants: 2 } }

pub fn Game.is_over(self) -> Bool { @ledger.size == season_count }

// The season that's being planned, or the last one once the game is over.
pub fn Game.season(self) -> Season {
  claim result == if @ledger.size == 40 { 40 } else { @ledger.size + 1 }

  min(@ledger.size + 1, season_count)
}

pub fn Game.seeds(self) -> Int { @ledger.sum(entry => entry.seeds) }

// These hold of any game at all, so of one that was read from a save too.
pub proof fn nothing_comes_from_nowhere(game: Game) {
  // All that it has spent was made by the sapling, or in a season that has passed.
  claim game.purse.spent <= 30 + game.ledger.sum(entry => entry.made)

  // No season has done better than a full tree's 190 sugar and 279 seeds. The claims keep their own
  // figures, since they check `Entry.is_possible`.
  claim game.purse.made <= 30 + 190 * game.ledger.size
  claim game.seeds() <= 279 * game.ledger.size
}

pub fn Game.refusal(self, order: Order, site: Site) -> Refusal? {
  spec seasons_needed = if order == :bud { 2 } else { 1 }
  claim (result is none)
    == (@ledger.size + seasons_needed <= 40
      and is_allowed(@tree, @purse.made - @purse.spent, order, site))

  if @is_over() { return :game_over }
  if order == :bud and @season() == season_count { return :too_late_to_ripen }
  refusal(@tree, @purse.sugar(), order, site)
}

pub fn Game.spend(edit self, order: Order, site: Site) {
  claim fails == ((old self).refusal(order, site) is not none)
  claim if fails { identical(self, old self) }
  claim identical(self, Game { ..old self, tree: @tree, purse: @purse, visitors: @visitors })

  // The same visitors still come, but a flight isn't bound for a branch that has gone.
  spec awaited = (old self).visitors
  claim @visitors == Visitors { ..awaited, flight: awaited.flight.filter(it => @tree.has(it)) }
  claim order == :prune or identical(@visitors, awaited)

  // The player gets what was ordered, where it was ordered, and pays just its price.
  spec before = (old self).tree.sites[site]
  claim if succeeds {
    is_delivered(order, (old self).purse.sugar(), before, @tree.sites[site])
  }

  claim if succeeds { spares_the_rest(order, site, (old self).tree, @tree) }
  claim @purse.spent == (old self).purse.spent + max(0, worth(@tree.sites[site]) - worth(before))
  claim @purse.made == (old self).purse.made

  // Pruning never costs or returns sugar, or changes the seeds. It harms no other branch that has
  // wood left to stand on.
  claim if order == :prune {
    @purse == (old self).purse and @seeds() == (old self).seeds() and every other: Site {
      other == site
        or not @tree.has(parent(other))
        or @tree.sites[other] == (old self).tree.sites[other]
    }
  }

  // No order brings aphids, or leaves them where they can't be.
  claim every other: Site {
    not @tree.has_aphids(other) or (old self).tree.has_aphids(other)
  }

  claim if are_aphids_in_bounds((old self).tree) { are_aphids_in_bounds(@tree) }

  if @refusal(order, site) is some(reason) { fail reason }
  carry_out(edit @tree, edit @purse, order, site)
  if order == :prune { @visitors.flight.retain(it => @tree.has(it)) }
}

// Returns none, and does nothing, once the fortieth season has passed.
pub fn Game.pass_season(edit self) -> Report? {
  claim (result is none) == ((old self).ledger.size == 40)
  claim if result is none { identical(self, old self) }

  // A season always passes. The only recursion is `route`'s, which goes as deep as a route is long.
  claim terminates
  claim never panics except ["deep recursion"]

  // The ledger agrees with the purse.
  claim if result is some(report) {
    @ledger == (old self).ledger + [report.entry]
      and @purse.made == (old self).purse.made + report.entry.made
      and @purse.spent == (old self).purse.spent + report.entry.rent
  }

  // No colony turns up on a branch unless it was there or next door, or has come up the trunk.
  claim if result is some(report) {
    every site: Site {
      if @tree.colony_at(site) is some(colony) {
        is_at_or_beside((old self).tree, site, colony)
          or (report.band_home == site and (old self).visitors.band?.colony == colony)
      }
    }
  }

  claim if result is some(report) { report.follows((old self).tree) }

  // Aphids come only by flight or from next door, and live only where they can.
  claim arise_lawfully((old self).tree, (old self).visitors.flight, @tree)
  claim if result is not none { are_aphids_in_bounds(@tree) }

  // First the colonies contest the tree, and then any band moves in.
  claim if result is some(report) {
    report.contested == after_contest((old self).tree) and report.lodges((old self).visitors.band)
  }

  // Then aphids die, spread and settle.
  claim if result is some(report) {
    every site: Site {
      report.infested.sites[site]
        == after_their_step(report.settled, (old self).visitors.flight, site)
    }
  }

  // Then every giraffe that was on its way browses, and the ledger counts the leaves that are lost.
  claim if result is some(report) {
    report.visits.map(visit => visit.giraffe) == (old self).visitors.giraffes
      and are_in_turn(report.visits, report.infested, report.browsed)
      and report.entry.eaten == (old self).tree.leaves() - @tree.leaves()
  }

  // Only the leaves that they leave set seed and make sugar.
  claim if result is some(report) {
    report.ripenings == fates(report.browsed)
      and report.entry.seeds == report.browsed.sites.sum(crop)
      and report.entry.made == sunlight(report.browsed, weather_of((old self).season()))
      and @seeds() == (old self).seeds() + report.entry.seeds
  }

  // Last, the rent is paid from the old sugar and the new. Nothing else happens to the tree.
  claim if result is some(report) {
    sugar = (old self).purse.sugar() + report.entry.made
    report.entry.rent == min((old self).tree.nectar(), sugar) and every site: Site {
      @tree.sites[site] == ripened(refilled(report.browsed, site, sugar))
    }
  }

  // The next season's visitors are drawn for the tree as it now stands.
  claim @luck == (old self).luck
  claim if result is not none {
    @visitors
      == if @is_over() { Visitors {} } else { draw_visitors(@luck, @ledger.size + 1, @tree) }
  }

  if @is_over() { return none }
  proof nothing_comes_from_nowhere(self)
  weather = weather_of(@season())
  visitors = replace(edit @visitors, Visitors {})
  contested = after_contest(@tree)
  @tree = contested
  band_home = if visitors.band is some(band) { band.move_in(edit @tree) } else { none }
  settled = copy @tree
  @tree = after_aphids(settled, visitors.flight)
  infested = copy @tree
  prove every site: Site { settled.has_aphids(site) == (old self).tree.has_aphids(site) }
  visits = browse_in_turn(edit @tree, visitors.giraffes)
  browsed = copy @tree
  ripenings = ripen(edit @tree)
  made = sunlight(@tree, weather)
  prove made <= most_sugar and @purse.made <= sapling_sugar + most_sugar * season_count
  @purse.earn(made)
  pay_rent(edit @tree, edit @purse)
  prove every site: Site { @tree.has_aphids(site) == infested.has_aphids(site) }
  prove are_aphids_in_bounds(@tree)

  eaten = visits.sum(visit => visit.bites.size)
  entry = Entry { made, rent: @tree.nectar(), eaten, seeds: ripenings.sum(it => it.seeds()) }
  prove entry.rent <= most_rent
  prove entry.eaten <= most_leaves
  prove entry.seeds <= most_seeds
  @ledger.push(entry)
  if not @is_over() { @visitors = draw_visitors(@luck, @season(), @tree) }
  Report { contested, band_home, settled, infested, visits, browsed, ripenings, entry }
}

// What it takes to trace the ants' marches from the tree as it was `before` the season.
pub spec fn Report.follows(self, before: Tree) -> Bool {
  every site: Site {
    match @settled.colony_at(site) {
      some(colony) =>
        before.has(site) and (@band_home == site or is_at_or_beside(before, site, colony))
      none => @band_home != site
    }
  }
}

// The band, if there is one, has the home that it chooses, and no other branch has changed.
spec fn Report.lodges(self, coming: Band?) -> Bool {
  band = coming else return @band_home is none and @settled == @contested
  band.chooses(@band_home, @contested) and every site: Site {
    before = @contested.sites[site]
    @settled.sites[site] == if @band_home == site { band.lodged_in(before) } else { before }
  }
}

// Each visit keeps a giraffe's rules, and leaves the tree that the next one finds.
spec fn are_in_turn(visits: [Visit], first: Tree, last: Tree) -> Bool {
  tree_after(0, visits, last) == first and every n in 0..visits.size {
    visits[n].is_true(tree_after(n + 1, visits, last))
      and visits[n].ends_when_outweighed()
      and visits[n].costs_only_its_bites(tree_after(n + 1, visits, last))
      and visits[n].takes_the_highest(tree_after(n + 1, visits, last))
  }
}

spec fn tree_after(count: Int, visits: [Visit], last: Tree) -> Tree {
  if count < visits.size { visits[count].found } else { last }
}

fn browse_in_turn(edit tree: Tree, giraffes: [Giraffe]) -> List<Visit> {
  claim result.map(visit => visit.giraffe) == giraffes
  claim are_in_turn(result, old tree, tree)
  claim tree.leaves() == (old tree).leaves() - result.sum(visit => visit.bites.size)
  claim tree.nectar() == (old tree).nectar()
  claim every site: Site { tree.colony_at(site) == (old tree).colony_at(site) }
  claim every site: Site { tree.has_aphids(site) == (old tree).has_aphids(site) }

  var visits = List<Visit>()
  for giraffe in giraffes { visits.push(browse(edit tree, giraffe)) }

  visits
}

// What would happen if the season passed now.
pub fn Game.forecast(self) -> Report? {
  var trial = copy self
  trial.pass_season()
}
