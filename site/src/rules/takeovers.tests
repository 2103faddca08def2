import ./band { Band }
import ./contest { after_contest }
import ./game { Entry }
import ./helpers { held, tree_of }
import ./places { branch, left_bough, limb }
import ./tree { Branch }

// The colony and the route of each takeover, in a season that has no giraffes.
fn marches(branches: [(Site, Branch)], band: Band? = none) -> List<(Colony, List<Site>)> {
  before = tree_of(branches)
  contested = after_contest(before)
  var settled = contested
  band_home = if band is some(coming) { coming.move_in(edit settled) } else { none }
  entry = Entry { made: 0, rent: 0, eaten: 0, seeds: 0 }
  report = Report {
    contested,
    band_home,
    settled,
    infested: settled,
    visits: [],
    browsed: settled,
    ripenings: [],
    entry,
  }

  takeovers(before, report).map(it => (it.colony, it.route))
}

test "a branch's new tenants walk from the largest of their nests next door" {
  nests: List<(Site, Branch)> = [
    (trunk, held(:hermits, 1)),
    (limb(1), held(:guards, 4)),
    (limb(2), held(:guards, 2)),
  ]
  expect marches(nests) == [(:guards, [limb(1), left_bough])]
}

test "a band climbs from the trunk, past its rivals" {
  branches: List<(Site, Branch)> = [
    (left_bough, held(:guards, 1)),
    (branch(1), Branch { nectar: 1 }),
  ]
  expect marches(branches, band: Band { colony: :nippers, ants: 4 })
    == [(:nippers, [trunk, left_bough, limb(1), branch(1)])]
}

test "a band is seen to climb to a branch that its colony has only just lost" {
  branches: List<(Site, Branch)> = [
    (left_bough, held(:nippers, 1, nectar: 1)),
    (trunk, held(:guards, 4)),
  ]
  expect marches(branches) == [(:guards, [trunk, left_bough])]
  expect marches(branches, band: Band { colony: :nippers, ants: 4 })
    == [(:nippers, [trunk, left_bough])]
}
