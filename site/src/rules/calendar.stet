// Forty seasons, four to a year.

pub const season_count = 40

// Seasons are numbered from 1.
pub type Season = Int where 1 <= it <= season_count

pub table Weather | is_wet: Bool {
  long_rains      | true
  cool_dry        | false
  short_rains     | true
  hot_dry         | false
}

pub fn weather_of(season: Season) -> Weather {
  claim result.is_wet == (season % 2 == 1)

  Weather.all[(season - 1) % 4]
}

// The last season's weather stays once the game is over.
pub fn weather_after(season: Season) -> Weather { weather_of(min(season + 1, season_count)) }

pub fn year_of(season: Season) -> Int { (season - 1) / 4 + 1 }

expect (weather_of(1), year_of(1)) == (Weather.long_rains, 1)
expect (weather_of(40), year_of(40)) == (Weather.hot_dry, 10)
expect [1, 4, 40].map(season => weather_after(season)) == [:cool_dry, :long_rains, :hot_dry]
