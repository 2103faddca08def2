// What the season will bring if the player changes nothing more.
import ./rules/ants { Colony }
import ./rules/browsing { Visit }
import ./rules/game { Game, Report }
import ./rules/takeovers { takeovers }
import ./words { colony_name, side_name, site_name }

pub type Tone = good | bad | neutral

pub data Line { tone: Tone, words: Text }

pub fn outlook(game: Game, report: Report) -> List<Line> {
  report.visits.map(visit_line) + colony_lines(game, report) + harvest_lines(game, report)
}

fn visit_line(visit: Visit) -> Line {
  who = "A giraffe {visit.giraffe.stature.name} {side_name(visit.giraffe.side)}"
  stings = visit.stings().with_noun("sting", "stings")
  leaves = visit.leaves.with_noun("leaf", "leaves")
  if visit.bites.is_empty() {
    Line { tone: :good, words: "{who} gets nothing: {stings} against {leaves}." }
  } else if visit.leaves_left() == 0 {
    Line { tone: :bad, words: "{who} eats all it can reach: {leaves}, for {stings}." }
  } else {
    Line {
      tone: :bad,
      words: "{who} eats {visit.bites.size} of {leaves} before {stings} drive it off.",
    }
  }
}

table welcome(colony: Colony) -> Tone {
  :guards  => :good
  :nippers => :bad
  _        => :neutral
}

fn colony_lines(game: Game, report: Report) -> List<Line> {
  var lines = List<Line>()
  gains = takeovers(game.tree, report).filter(it => report.newcomers_home != it.site)
  for colony in Colony.all {
    prize = match gains.filter(it => it.colony == colony) {
      [] => continue
      [only] => site_name(only.site)
      several => "{several.size} branches"
    }

    lines.push(Line { tone: welcome(colony), words: "{colony_name(colony)} take {prize}." })
  }

  band = game.visitors.band else return lines
  who = "A band of {band.ants} {band.colony.name} climbs the trunk"
  lines.push(match report.newcomers_home {
    some(site) => Line { tone: welcome(band.colony), words: "{who} and takes {site_name(site)}." }
    none => Line { tone: :neutral, words: "{who}, but finds no home." }
  })

  lines
}

fn harvest_lines(game: Game, report: Report) -> List<Line> {
  var lines = List<Line>()
  nipped = report.ripenings.count(it => it.fate == :nipped)
  unpaid = game.tree.nectar() - report.entry.rent
  if nipped > 0 {
    lines.push(Line {
      tone: :bad,
      words: "Nippers destroy {nipped.with_noun("blossom", "blossoms")}.",
    })
  }

  if report.entry.seeds > 0 {
    lines.push(Line {
      tone: :good,
      words: "You set {report.entry.seeds.with_noun("seed", "seeds")}.",
    })
  }

  if unpaid > 0 {
    lines.push(Line {
      tone: :bad,
      words: "You can't refill {unpaid.with_noun("drop", "drops")} of nectar.",
    })
  }

  words = "You make {report.entry.made} sugar, and pay {report.entry.rent} in nectar."
  lines + [Line { tone: :neutral, words }]
}
