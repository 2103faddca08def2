// What the page calls things.
import ./rules/ants { Colony }
import ./rules/calendar { Weather }
import ./rules/giraffe { Side }
import ./rules/spending { Refusal }
import ./rules/wood { Site }

pub table weather_name(weather: Weather) -> Str {
  :long_rains  => "Long rains"
  :cool_dry    => "Cool and dry"
  :short_rains => "Short rains"
  :hot_dry     => "Hot and dry"
}

pub table explain(refusal: Refusal) -> Str {
  :nothing_to_grow_from => "A branch has to grow from another branch."
  :already_grown        => "That branch has already grown. Press a + to grow a new one."
  :nipped               => "Nippers bite off every shoot here. Evict them first."
  :no_branch            => "Grow this branch first."
  :full_of_leaves       => "That branch already has all six leaves."
  :full_of_thorns       => "That branch already has three thorns."
  :full_of_nectar       => "That branch already offers three drops."
  :already_dry          => "That branch has no nectar to take away."
  :already_in_blossom   => "That branch is already in bud or in flower."
  :no_aphids            => "That branch has no aphids."
  :is_trunk             => "The trunk can't be pruned."
  :too_little_sugar     => "You haven't made enough sugar for that yet."
  :too_late_to_ripen    => "A bud needs two seasons, and this is your last."
  :game_over            => "Your forty seasons are over."
}

pub table colony_name(colony: Colony) -> Str {
  :guards  => "Guards"
  :nippers => "Nippers"
  :hermits => "Hermits"
  :borers  => "Borers"
}

pub table character(colony: Colony) -> Str {
  :guards  => "Sting twice, or once if they farm aphids, which you can Shed. Want a drop per thorn. The keenest fighters on two or three drops."
  :nippers => "Sting once, and bite off your buds and shoots. The keenest fighters on one drop."
  :hermits => "Sting once, need no nectar and keep aphids off joined branches, but they're few. The keenest fighters on a dry branch."
  :borers  => "Never sting, and cost 1 sugar a branch. But flowers there set 50% more seeds."
}

pub table side_name(side: Side) -> Str {
  :left   => "on the left"
  :middle => "in the middle"
  :right  => "on the right"
}

// Each kind of branch is numbered from left to right.
pub fn site_name(site: Site) -> Text {
  match site {
    0 => "the trunk"
    1 => "the left bough"
    2 => "the right bough"
    3..=6 => "limb {site - 2}"
    7..=14 => "branch {site - 6}"
    else => "twig {site - 14}"
  }
}

pub fn site_title(site: Site) -> Text {
  name = site_name(site)
  name[..1].upper_ascii() + name[1..]
}
