import ../rules/game { Game }

expect Game(1).forecast()?.visits.map(warning) == ["A calf will eat 1 of 6"]
