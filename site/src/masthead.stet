// The bar along the top: the season, the sugar and the score.
import ./rules/calendar { season_count, weather_of, year_of }
import ./session
import ./words { weather_name }

pub view Masthead() {
  live season = session.shown.season()

  <header class="masthead">
    <h1>"Rent Paid " <em>"in Nectar"</em></h1>
    <dl class="figures">
      <div class="season">
        <dt>"Year {year_of(@season)} · {weather_name(weather_of(@season))}"</dt>
        <dd>"Season {@season} " <small>"of {season_count}"</small></dd>
      </div>
      <div class="sugar"><dt>"Sugar"</dt><dd>"{session.shown.purse.sugar()}"</dd></div>
      <div class="seeds"><dt>"Seeds"</dt><dd>"{session.shown.seeds()}"</dd></div>
    </dl>
  </header>
}
