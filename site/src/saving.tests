import test_tabs
import ./helpers { open_game, press_branch, skip_season, stored_best, stored_game, sugar, text_of }
import ./rules/band { Band }
import ./rules/gardeners { fair, play }
import ./rules/helpers as trees { farmed, full_game }
import ./rules/places { branch, limb, twig }
import ./rules/tree { Tree }
import ./rules/visitors { Visitors }

with test_tabs

test "a reload keeps what was bought, and a season that was being replayed" {
  tab = open_game()
  press_branch(tab, limb(4))
  tab.reload()
  expect sugar(tab) == 24
  tab.click("End season")
  tab.reload()
  expect (text_of(tab, ".season dd"), sugar(tab)) == ("Season 2 of 40", 47)
}

test "a reload keeps the aphids and the flight" {
  var expected = full_game([(limb(1), farmed)], visitors: Visitors { flight: [twig(16)] })
  tab = open_game(saved: expected)
  skip_season(tab)
  _ = expected.pass_season()
  tab.reload()
  skip_season(tab)
  _ = expected.pass_season()
  expect stored_game(tab) == expected
    and expected.tree.has_aphids(twig(15))
    and expected.tree.has_aphids(twig(1))
}

test "a save that has spent more sugar than it made is not believed" {
  tab = open_game()
  press_branch(tab, limb(4))
  text = tab.stored(:local, "acacia") else ""
  tab.store(:local, "acacia", text.replace(`"spent":6`, `"spent":60`))
  tab.reload()
  expect sugar(tab) == 30
}

test "a game that can't be read doesn't take the best count with it" {
  tab = open_game()
  text = json.encode(Saved { game: Game(1), best: 900 })
  tab.store(:local, "acacia", text.replace(`"spent":0`, `"spent":31`))
  tab.reload()
  press_branch(tab, limb(4))
  expect stored_best(tab) == 900
}

test "whichever part of a game is unreadable, the player is told and keeps the best count" {
  set_time_limit(300s)
  (part, reloads) = (each("game", "luck", "tree", "purse", "visitors"), each(true, false))
  damaged = json.encode(Saved { game: Game(1), best: 900 }).replace("\"{part}\"", `"lost"`)
  tab = open_game()
  expect not text_of(tab, ".hint").starts_with("Your saved game couldn't be read")
  tab.store(:local, "acacia", damaged)
  if reloads { tab.reload() }
  expect text_of(tab, ".hint").starts_with("Your saved game couldn't be read")
  press_branch(tab, limb(4))
  expect text_of(tab, ".hint").starts_with("Press a +")
  expect stored_best(tab) == 900
  expect tab.stored(:local, "acacia.unread") == damaged
}

test "a save with sugar or seeds that no season could have made is not believed" {
  set_time_limit(120s)
  seasons = List.filled(40, `{"made":0,"rent":0,"eaten":0,"seeds":72057594037927935}`).join(",")
  (original, damaged) = each(
    (`"made":30`, `"made":9223372036854775807`),
    (`"made":30`, `"made":31`),
    (`"ledger":[`, "\"ledger\":[{seasons}"),
  )
  tab = open_game()
  tab.store(:local, "acacia", json.encode(Saved { game: Game(1) }).replace(original, damaged))
  tab.reload()
  expect (text_of(tab, ".season dd"), sugar(tab)) == ("Season 1 of 40", 30)
}

test "a save that breaks a rule can't be read" {
  text = json.encode(Saved { game: Game(1) })
  entry = `{"made":0,"rent":0,"eaten":0,"seeds":0}`
  seasons = List.filled(40, entry).join(",")
  cow = `{"stature":"cow","side":"right"}`
  (original, lawful, unlawful) = each(
    (`"spent":0`, `"spent":30`, `"spent":31`),
    (`"spent":0`, `"spent":1`, `"spent":0.5`),
    (`"spent":0`, `"spent":1`, `"spent":-1`),
    (`"leaves":2`, `"leaves":6`, `"leaves":7`),
    (`"giraffes":[`, "\"giraffes\":[{cow},", "\"giraffes\":[{cow},{cow},"),
    (`"flight":[`, `"flight":[0,1,2`, `"flight":[0,1,2,3`),
    (`"flight":[`, `"flight":[1,2`, `"flight":[1,1`),
    (`"flight":[`, `"flight":[5`, `"flight":[6`),
    (
      `"hermits","ants":2},"has_aphids":false`,
      `"guards","ants":2},"has_aphids":true`,
      `"hermits","ants":2},"has_aphids":true`,
    ),
    // The first of the empty sites grows from a bough, but the eighth would hang in the air.
    ("},{"null,".repeat(8)}", "},\{},{"null,".repeat(7)}", "},{"null,".repeat(7)}\{},"),
    (`"ledger":[`, "\"ledger\":[{seasons}", "\"ledger\":[{seasons},{entry}"),
  )
  expect json.try_decode<Saved>(text.replace(original, lawful)) is not none
  expect json.try_decode<Saved>(text.replace(original, unlawful)) is none
}

test "a saved tree needs a trunk, and a place for every branch" {
  (first, others) = (each("\{}", "null"), each(0, 29, 30, 31))
  tree = json.try_decode<Tree>("\{\"sites\":[{first}{",null".repeat(others)}]}")
  expect (tree is not none) == (first != "null" and others == 30)
}

test "a game that was really played is read back from every season's save" {
  played = play(1, fair, seasons: each(0..=40))
  expect json.try_decode<Saved>(json.encode(Saved { game: played }))?.game == played
}

// The game wrote this before it had aphids.
const older_save: [u8] = embed "samples/save_before_aphids.json"

test "an older save opens as it was, and its next season has a flight" {
  tab = open_game()
  tab.store(:local, "acacia", older_save.utf8_lossy())
  tab.reload()
  expect text_of(tab, ".figures dd") == "Season 25 of 40 | 238 | 180"
  expect text_of(tab, ".holdings") == "31 branches | 0 branches | 0 branches | 0 branches"

  older = json.decode<Saved>(older_save).game
  expect older.visitors == Visitors { band: Band { colony: :nippers, ants: 6 } }
  expect (older.tree.leaves(), older.tree.nectar()) == (182, 33)
  expect (older.tree.branches_with_aphids(), older.visitors.flight.size) == (0, 0)
  skip_season(tab)
  expect stored_best(tab) == 1347
  expect (stored_game(tab).season(), stored_game(tab).visitors.flight.size) == (26, 2)
}

test "two tabs play one game" {
  (first, second) = (open_game(), open_game())
  press_branch(first, limb(4))
  press_branch(second, branch(1))
  expect (sugar(first), sugar(second)) == (18, 18)

  // An undo here would erase the other tab's branch.
  expect first.is_disabled("Undo")
  first.click("End season")
  skip_season(second)
  expect text_of(first, ".season dd") == "Season 3 of 40"
}

test "play goes on when nothing can be saved" {
  tab = open_game()
  tab.set_storage_full(true)
  press_branch(tab, limb(4))
  press_branch(tab, branch(1))
  expect sugar(tab) == 18
}
