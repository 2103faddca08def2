// A word of advice for a new player, chosen by the state of the tree.
import ./rules/calendar { season_count }
import ./rules/game { Game }
import ./rules/visitors
import ./rules/wood { Site }

const welcome = "You are a thorn tree with forty seasons to set seed, and a giraffe is coming."

fn has_branch_in_reach(game: Game) -> Bool {
  game.visitors.giraffes.any(
    giraffe => game.tree.grown_sites().any(site => giraffe.can_reach(site))
  )
}

pub fn advice(game: Game) -> Text? {
  // Every tree is warned in the last season in which buds are sold, and in no other.
  claim (result
      == "This is your last chance to buy buds. Sugar that's left over counts for nothing.")
    == (game.ledger.size + 2 == season_count)

  // It speaks of the dashed box in the first season, and only while there's a branch in it.
  claim (result?.contains("dashed box") == true)
    == (game.ledger.is_empty() and any giraffe in game.visitors.giraffes {
      any site: Site { game.tree.has(site) and giraffe.can_reach(site) }
    })

  has_flowered = game.seeds() > 0 or game.tree.sites.any(branch => branch?.blossom is not none)
  match game.season() {
    1 if has_branch_in_reach(game) => {
      welcome
        + " Give the branch in its dashed box a Thorn and some Nectar, and more guards will meet it."
    }
    1 => welcome
    2 => {
      "Leaves are your income, so grow branches and fill them. One thorn and one drop keep "
        + "three guards, which is about enough for one branch."
    }
    3..=6 if game.tree.branches_held(:nippers) > 0 => {
      "Nothing grows from a nipper's branch. To evict them, breed guards next door, and put"
        + " three drops on the nippers' own branch."
    }
    visitors.first_aphid_season => {
      "Aphids are coming. They spread among guards, halve their stings and drink your sugar. "
        + "They die next to hermits, so Dry up a branch when a band of hermits comes. Or Shed "
        + "them, and lose the branch's leaves."
    }
    visitors.first_aphid_season..=38 if not has_flowered => {
      "Only seeds count in the end. Buy buds on leafy branches that have no nippers."
    }
    39 => {
      "This is your last chance to buy buds. Sugar that's left over counts for nothing."
    }
    else => none
  }
}
