// The bar along the top: the season, the sugar and the score.
import icons { Icon }
import ./help { Help }
import ./ledger { Ledger }
import ./new_tree
import ./orders
import ./playback
import ./rules/calendar { season_count, weather_of, year_of }
import ./words { weather_name }

view IconButton(label: Str, icon: icons.Drawing, ...button) {
  <button class="ghost icon" aria-label={label} data-tip={label} ...><Icon name={icon}/></button>
}

pub view Masthead() {
  var shows_help = false
  var shows_ledger = false
  live season = playback.shown.season()

  <header class="masthead">
    <h1>"Rent Paid " <em>"in Nectar"</em></h1>
    <dl class="figures">
      <div class="season">
        <dt>"Year {year_of(@season)} · {weather_name(weather_of(@season))}"</dt>
        <dd>"Season {@season} " <small>"of {season_count}"</small></dd>
      </div>
      <div class="sugar"><dt>"Sugar"</dt><dd>{playback.shown.purse.sugar().with_commas()}</dd></div>
      <div class="seeds"><dt>"Seeds"</dt><dd>{playback.shown.seeds().with_commas()}</dd></div>
    </dl>
    <div class="commands">
      <IconButton
        label="Undo"
        icon={icons.undo_2}
        disabled={not orders.can_undo}
        on.click={orders.undo_latest()}
      />
      <IconButton label="Ledger" icon={icons.scroll_text} on.click={@shows_ledger = true}/>
      <IconButton label="New tree" icon={icons.sprout} on.click={new_tree.ask()}/>
      <IconButton
        label="How to play"
        icon={icons.circle_question_mark}
        on.click={@shows_help = true}
      />
    </div>
  </header>
  if @shows_help { <Help on.close={@shows_help = false}/> }
  if @shows_ledger {
    <Ledger entries={playback.shown.ledger} on.close={@shows_ledger = false}/>
  }
}
