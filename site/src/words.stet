// What the page calls things.
import ./rules/calendar { Weather }
import ./rules/spending { Refusal }

pub table weather_name(weather: Weather) -> Str {
  :long_rains  => "Long rains"
  :cool_dry    => "Cool and dry"
  :short_rains => "Short rains"
  :hot_dry     => "Hot and dry"
}

pub table explain(refusal: Refusal) -> Str {
  :nothing_to_grow_from => "A branch has to grow from another branch."
  :already_grown        => "That branch has already grown. Press a + to grow a new one."
  :nipped               => "Nippers bite off every shoot here. Evict them first."
  :no_branch            => "Grow this branch first."
  :full_of_leaves       => "That branch already has all six leaves."
  :full_of_thorns       => "That branch already has three thorns."
  :full_of_nectar       => "That branch already offers three drops."
  :already_dry          => "That branch has no nectar to take away."
  :already_in_blossom   => "That branch is already in bud or in flower."
  :too_little_sugar     => "You haven't made enough sugar for that yet."
  :game_over            => "Your forty seasons are over."
}
