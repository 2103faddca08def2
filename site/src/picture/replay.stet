// A season that has passed, told as a few seconds of pictures.
import ../rules/aphids { AphidChange }
import ../rules/browsing { eat_leaf }
import ../rules/calendar { weather_after, weather_of }
import ../rules/game { Game, Report }
import ../rules/takeovers { takeovers }
import ../rules/tree { Branch, Tree }
import ../rules/wood { trunk }
import ./encounter { Encounter, length_of_visit }
import ./geometry { Point, tip_of }
import ./insects { Column }
import ./land { Climate }
import ./livery { color_of }
import ./pests { Drift }
import ./scene { Caption, Scene }

pub data Replay { before: Game, report: Report, after: Tree }

type Act = moving | dying | spreading | landing | visit(index: Int) | harvest

// The acts in order, each with its length in seconds.
fn Replay.acts(self) -> List<(Act, F64)> {
  var acts = List<(Act, F64)>()
  if @before.visitors.band is not none {
    acts.push((:moving, 2.0))
  } else if not takeovers(@before.tree, @report).is_empty() {
    acts.push((:moving, 1.2))
  }

  if not @deaths().is_empty() { acts.push((:dying, 0.9)) }
  if not @spread().is_empty() { acts.push((:spreading, 0.9)) }
  if not @before.visitors.flight.is_empty() { acts.push((:landing, 1.4)) }
  for index, visit in @report.visits { acts.push((:visit(index), length_of_visit(visit))) }
  acts.push((:harvest, 1.4))
  acts
}

pub fn Replay.length(self) -> F64 { @acts().sum(((_, length)) => length) }

pub fn Replay.scene_at(self, time: F64) -> Scene {
  var since = time
  for (act, length) in @acts() {
    if since < length {
      return match act {
        :moving => @moving_scene(since / length)
        :dying => @aphid_scene(@deaths(), drifts_of(@deaths(), since / length))
        :spreading => @aphid_scene(@deaths(), drifts_of(@spread(), since / length))
        :landing => @aphid_scene(@deaths() + @spread(), @flight(since / length))
        :visit(index) => @visit_scene(index, since)
        :harvest => @harvest_scene(since / length)
      }
    }

    since -= length
  }

  @harvest_scene(1)
}

// The tree in its landscape, with nothing going on.
fn Replay.setting(self, tree: Tree, change: F64 = 0.0) -> Scene {
  season = @before.season()
  climate = Climate { from: weather_of(season), to: weather_after(season), change }
  Scene { tree, climate, seeds: @before.seeds() }
}

fn Replay.moving_scene(self, share: F64) -> Scene {
  var columns = takeovers(@before.tree, @report).map(it => Column {
    colony: it.colony,
    ants: @report.settled.ants_at(it.site, it.colony),
    route: it.route,
    progress: share * F64(it.route.size - 1),
  })

  // A band that finds no home goes up the trunk, and comes down again.
  if @before.visitors.band is some(band) and @report.band_home is none {
    progress = 0.4 - (share - 0.5).abs() * 1.6
    columns.push(Column { colony: band.colony, ants: band.ants, route: [trunk], progress })
  }

  waiting = @before.visitors.giraffes
  Scene { ..@setting(@before.tree), columns, far_giraffes: waiting }
}

fn Replay.deaths(self) -> List<AphidChange> {
  @report.aphid_changes().filter(it => it.turn == :dies)
}

fn Replay.spread(self) -> List<AphidChange> {
  @report.aphid_changes().filter(it => it.turn is :spreads(_))
}

fn drifts_of(changes: [AphidChange], share: F64) -> List<Drift> {
  changes.map(it => Drift { site: it.site, turn: it.turn, share })
}

fn Replay.flight(self, share: F64) -> List<Drift> {
  @before.visitors.flight.map(site => {
    Drift { site, turn: :lands, share, stays: @report.infested.has_aphids(site) }
  })
}

// The tree with the changes that are `done`, and the aphids that are on the move.
fn Replay.aphid_scene(self, done: [AphidChange], drifts: List<Drift>) -> Scene {
  var tree = copy @report.settled
  for change in done {
    branch = tree.sites[change.site] else panic("Aphids live only on grown wood.")
    tree.set(change.site, Branch { ..branch, has_aphids: change.turn != :dies })
  }

  Scene { ..@setting(tree), drifts, far_giraffes: @before.visitors.giraffes }
}

fn Replay.visit_scene(self, index: Int, time: F64) -> Scene {
  encounter = Encounter(@report.visits[index], time)
  var tree = copy encounter.visit.found
  for site in encounter.visit.bites[..encounter.eaten()] { eat_leaf(edit tree, site) }
  waiting = @report.visits[index + 1..].map(visit => visit.giraffe)
  Scene { ..@setting(tree), far_giraffes: waiting, encounter }
}

fn Replay.harvest_scene(self, share: F64) -> Scene {
  rise = -30.0 * share
  var captions: List<Caption> = [
    Caption { words: "+{@report.entry.made} sugar", at: Point(0, 40.0 + rise), color: "#a86400" },
  ]
  for ripening in @report.ripenings {
    at = tip_of(ripening.site).plus(0, rise - 30.0)
    match ripening.fate {
      :opened => {}
      :nipped => captions.push(Caption { words: "Nipped", at, color: color_of(:nippers) })
      :seeded(seeds) => captions.push(Caption {
        words: seeds.with_noun("seed", "seeds"),
        at,
        color: "#5a3a1e",
        brief: "+{seeds}",
      })
    }
  }

  Scene { ..@setting(@after, change: share), captions }
}
