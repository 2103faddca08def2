import random
import test_tabs { css }
import ./helpers { open_game, press_branch, store_game, sugar, text_of, use_on }
import ./picture/shapes { Lettering, NoLettering, next_words }
import ./rules/helpers as trees { full_game, game_with, held, tree_of }
import ./rules/places { branch, limb, twig }
import ./rules/tree { Branch }
import ./rules/wood { Site, parent, site_count, trunk }

with test_tabs

test "a refusal comes before the news of an unreadable save, and that before a tool's hint" {
  set_time_limit(120s)
  unreadable = "Your saved game couldn't be read. Your next move will save this tree in its place."
  tab = open_game()
  tab.store(:local, "acacia", "damaged")
  tab.reload()
  expect text_of(tab, ".hint.refused") == unreadable
  use_on(tab, "leaves", limb(1))
  expect text_of(tab, ".hint.refused") == "That branch already has all six leaves."
  tab.click(css(".tool-thorn"))
  expect (text_of(tab, ".hint"), tab.stored(:local, "acacia")) == (unreadable, "damaged")
  press_branch(tab, limb(1))
  expect text_of(tab, ".hint:not(.refused)")
    == "Add a hollow thorn to house more ants. Guards fill it only if it comes with nectar."
  expect sugar(tab) == 27
}

test "Look has a hint, though it orders nothing" {
  tab = open_game()
  tab.click(css(".tool-look"))
  expect text_of(tab, ".hint") == "Press a branch to see who lives there, and who wants to."
}

test "the Branch tool's hint says that the tree is full, once the last shoot has grown" {
  tab = open_game(saved: game_with(tree_of(all_sites()[..30].map(site => (site, Branch {})))))
  expect text_of(tab, ".hint").starts_with("Press a +")

  // The second press is refused.
  for _ in 0..2 {
    press_branch(tab, twig(16))
    expect text_of(tab, ".hint") == "The tree is full, with no shoot left to grow."
  }

  tab.click("Undo")
  expect text_of(tab, ".hint").starts_with("Press a +")
}

const all_nipped = "Nippers bite off every shoot that's left. Evict them first."

test "with only nipped shoots left, the Branch tool says to evict the nippers" {
  set_time_limit(120s)
  var game = full_game([(branch(8), held(:nippers, 3, thorns: 1, nectar: 1, leaves: 6))])
  for site in [twig(15), twig(16)] { game.spend(:prune, site) }
  tab = open_game(saved: game)
  expect text_of(tab, ".hint") == all_nipped
  press_branch(tab, limb(1))
  expect text_of(tab, ".hint.refused") == all_nipped
  use_on(tab, "prune", twig(1))
  expect text_of(tab, ".hint")
    == "Cut off a branch, with all that's on it and all that grows from it. Nothing is refunded."
  tab.click(css(".tool-branch"))
  expect text_of(tab, ".hint").starts_with("Press a +")
}

test "on any tree, the Branch tool's hint and refusal agree with the shoots in the picture"
    with Lettering = NoLettering {} {
  set_time_limit(300s)
  tab = open_game()
  var rng = random.new(1), seen = Set<Text>()
  for round in 0..15 {
    // Up to two branches are missing, and nippers often hold the ones that they grew from.
    cuts = List.filled_by(round % 3, _ => Site(1 + rng.below(site_count - 1)))
    nipped = cuts.filter(_ => rng.below(3) > 0).map(site => (parent(site), held(:nippers, 2)))
    var game = full_game(nipped)
    for site in cuts {
      if game.tree.has(site) { game.spend(:prune, site) }
    }

    store_game(tab, game)
    signs = next_words().map(it => it.words)
    expected = if signs.has("+") {
      "Press a +"
    } else if signs.has("×") {
      all_nipped
    } else {
      "The tree is full"
    }

    expect text_of(tab, ".hint").starts_with(expected)
    press_branch(tab, trunk)
    expect text_of(tab, ".hint.refused").contains(expected)
    seen.add(expected)
  }

  expect seen.size == 3
}
