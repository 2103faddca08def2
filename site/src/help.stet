// How to play.
import widgets/shortcuts
import ./keys
import ./modal { Modal }
import ./rules/visitors { first_aphid_season }

pub view Help(on.close) {
  <Modal class="help" aria-label="How to play" on.close={on.close()}>
    <h2 tabindex="-1" autofocus>"How to play"</h2>
    <p>
      "You are a thorn tree, with sunlight for income and giraffes for a problem. Set as many seeds "
      "as you can in forty seasons. Choose a tool and press a branch, or drag across several."
    </p>
    <h3>"When a season ends"</h3>
    <ol>
      <li>
        <b>"Ants contest every branch. "</b>
        "A colony fights with its ants there and half of those on each branch that's joined to it. "
        "The nectar on the branch sets how hard each kind fights, and tenants win a tie. Then "
        "they breed, by up to two ants. A wandering band may come up the trunk too."
      </li>
      <li>
        <b>"Aphids die, spread and land. "</b>
        "A branch suits them if guards hold it, it has a leaf, and hermits hold no branch that's "
        "joined to it. They die wherever it doesn't, and then spread to each joined branch that "
        "does. From season {first_aphid_season}, a flight of them comes every season, and a band of hermits comes "
        "whenever no other band does."
      </li>
      <li>
        <b>"Giraffes browse. "</b>
        "Each eats until its stings outweigh the leaves within reach. Ants within reach sting at "
        "once. The rest run one branch for every six leaves eaten, and can't cross a rival's wood."
      </li>
      <li><b>"Buds open, and flowers set seed, "</b>"unless nippers hold the branch."</li>
      <li>
        <b>"Leaves make sugar, "</b>
        "and your bark makes 4 more. Then you refill your nectar, at 1 sugar a drop."
      </li>
    </ol>
    <h3>"To evict a freeloader"</h3>
    <p>
      "Breed guards next door with thorns and nectar, and then put three drops on the freeloader's "
      "branch. A small emblem with a ! shows who is about to move in."
    </p>
    <h3>"To be rid of aphids"</h3>
    <p>
      "A branch with aphids costs 1 sugar a season, and its guards sting once instead of twice. "
      "Shed is free, and drops the aphids with all of the branch's leaves. Or dry up a branch when "
      "a band of hermits comes, and leave them there in peace. A green arrow shows "
      "where they're about to arrive, and a struck-out aphid shows where they'll die."
    </p>
    <h3>"To cut your losses"</h3>
    <p>
      "Prune is free, and cuts off a branch with all that's on it, even its ants and any branches "
      "that grow from it. Nothing is refunded, and the trunk can't be pruned. The Branch tool can "
      "grow it again at once, bare and vacant. A drag prunes only the branch where it begins, and "
      "Undo brings it back."
    </p>
    <details>
      <summary>"Keys"</summary>
      <p>"On the tree, the arrows choose a branch and Enter uses the tool."</p>
      <shortcuts.Sheet commands={keys.commands}/>
    </details>
    <footer><button class="primary" on.click={on.close()}>"Back to the tree"</button></footer>
  </Modal>
}
