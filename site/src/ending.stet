// The count of seeds at the end of the fortieth season.
import ./modal { Modal }
import ./new_tree
import ./playback
import ./rules/game { Game }
import ./session

// It opens by itself when the game is over, and stays open until the player puts it aside.
var is_aside = false
pub live is_open = playback.shown.is_over() and not @is_aside

pub fn put_aside() { @is_aside = true }

pub fn bring_back() { @is_aside = false }

table verdict(seeds: Int) -> Str {
  0          => "All leaf and no legacy. Next time, buy some buds."
  1..=299    => "The giraffes will remember you fondly."
  300..=699  => "A few of your children will see the rains."
  700..=899  => "A sound landlord, with a thicket of heirs."
  900..=1099 => "The ants speak well of you, and the giraffes don't."
  else       => "In fifty years, this whole plain will be yours."
}

pub view Ending(game: Game, on.close) {
  live crops = game.ledger.chunks(4).map(year => year.sum(entry => entry.seeds))
  live largest = max(@crops.max() else 1, 1)

  <Modal class="ending" aria-label="The count of seeds" on.close={on.close()}>
    <p class="muted">"In forty seasons you set"</p>
    <h2>{game.seeds().with_noun("seed", "seeds")}</h2>
    <p class="verdict">{verdict(game.seeds())}</p>
    <ol class="crops" aria-label="Seeds in each year">
      for index, crop in @crops key index {
        <li>
          <b>"{crop}"</b>
          <div style.height="{1 + crop * 90 / @largest}px"></div>
          <small>"Yr {index + 1}"</small>
        </li>
      }
    </ol>
    <dl>
      <div><dt>"Rent paid"</dt><dd>{game.ledger.sum(it => it.rent).with_commas()}</dd></div>
      <div><dt>"Leaves eaten"</dt><dd>{game.ledger.sum(it => it.eaten).with_commas()}</dd></div>
      <div><dt>"Your best count"</dt><dd>{session.save.best_with(game).with_commas()}</dd></div>
    </dl>
    <footer>
      <button on.click={on.close()}>"Look at the tree"</button>
      <button class="primary" on.click={new_tree.ask()}>"Plant another"</button>
    </footer>
  </Modal>
}
