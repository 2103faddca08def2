// What the season will bring if the player changes nothing more.
import ./rules/ants { Colony }
import ./rules/browsing { Visit }
import ./rules/calendar { weather_of }
import ./rules/game { Game, Report }
import ./rules/harvest { lost_to_aphids }
import ./rules/takeovers { takeovers }
import ./rules/wood { Site }
import ./words { colony_name, side_name, site_name }

pub type Tone = good | bad | neutral

// `named` has the branches that the words name.
pub data Line { tone: Tone, words: Text, named: List<Site> = [] }

pub fn outlook(game: Game, report: Report) -> List<Line> {
  report.visits.map(visit_line)
    + colony_lines(game, report)
    + aphid_lines(game, report)
    + harvest_lines(game, report)
}

pub fn named_sites(game: Game, report: Report) -> List<Site> {
  outlook(game, report).flat_map(line => line.named)
}

fn visit_line(visit: Visit) -> Line {
  who = "A giraffe {visit.giraffe.stature.name} {side_name(visit.giraffe.side)}"
  stings = visit.stings().with_noun("sting", "stings")
  leaves = visit.leaves.with_noun("leaf", "leaves")
  if visit.bites.is_empty() {
    Line { tone: :good, words: "{who} gets nothing: {stings} against {leaves}." }
  } else if visit.leaves_left() == 0 {
    Line { tone: :bad, words: "{who} eats all it can reach: {leaves}, for {stings}." }
  } else {
    Line {
      tone: :bad,
      words: "{who} eats {visit.bites.size} of {leaves} before {stings} drive it off.",
    }
  }
}

table welcome(colony: Colony) -> Tone {
  :guards  => :good
  :nippers => :bad
  _        => :neutral
}

// One branch is named, several are counted, and none get no line.
fn tally(tone: Tone, opening: Str, sites: [Site]) -> List<Line> {
  match sites {
    [] => []
    [only] => [Line { tone, words: "{opening} {site_name(only)}.", named: [only] }]
    else => [Line { tone, words: "{opening} {sites.size} branches." }]
  }
}

fn colony_lines(game: Game, report: Report) -> List<Line> {
  var lines = List<Line>()
  gains = takeovers(game.tree, report).filter(it => report.band_home != it.site)
  for colony in Colony.all {
    prizes = gains.filter(it => it.colony == colony).map(it => it.site)
    lines.extend(tally(welcome(colony), "{colony_name(colony)} take", prizes))
  }

  band = game.visitors.band else return lines
  who = "A band of {band.ants} {band.colony.name} climbs the trunk"
  lines.push(match report.band_home {
    some(site) => Line {
      tone: welcome(band.colony),
      words: "{who} and takes {site_name(site)}.",
      named: [site],
    }
    none => Line { tone: :neutral, words: "{who}, but finds no home." }
  })

  lines
}

fn in_a_row(names: [Text]) -> Text {
  [_, .., last] = names else return names.join("")
  "{names[..names.size - 1].join(", ")} and {last}"
}

fn aphid_lines(game: Game, report: Report) -> List<Line> {
  var lines = List<Line>()
  flight = game.visitors.flight
  if not flight.is_empty() {
    names = in_a_row(flight.map(site_name))
    tone: Tone = if flight.any(site => report.infested.has_aphids(site)) { :bad } else { :neutral }
    lines.push(Line { tone, words: "A flight of aphids is bound for {names}.", named: flight })
  }

  changes = report.aphid_changes()
  lines.extend(
    tally(:good, "Aphids lose", changes.filter(it => it.turn == :dies).map(it => it.site))
  )
  lines.extend(
    tally(:bad, "Aphids gain", changes.filter(it => it.turn != :dies).map(it => it.site))
  )
  if report.browsed.branches_with_aphids() > 0 {
    cost = lost_to_aphids(report.browsed, weather_of(game.season()))
    lines.push(Line { tone: :bad, words: "Aphids cost you {cost} sugar." })
  }

  lines
}

fn harvest_lines(game: Game, report: Report) -> List<Line> {
  var lines = List<Line>()
  nipped = report.ripenings.count(it => it.fate == :nipped)
  unpaid = game.tree.nectar() - report.entry.rent
  if nipped > 0 {
    lines.push(Line {
      tone: :bad,
      words: "Nippers destroy {nipped.with_noun("blossom", "blossoms")}.",
    })
  }

  if report.entry.seeds > 0 {
    lines.push(Line {
      tone: :good,
      words: "You set {report.entry.seeds.with_noun("seed", "seeds")}.",
    })
  }

  if unpaid > 0 {
    lines.push(Line {
      tone: :bad,
      words: "You can't refill {unpaid.with_noun("drop", "drops")} of nectar.",
    })
  }

  words = "You make {report.entry.made} sugar, and pay {report.entry.rent} in nectar."
  lines + [Line { tone: :neutral, words }]
}
