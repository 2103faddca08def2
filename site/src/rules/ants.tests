// Each group of digits is for one count of thorns, from none to three, with 0, 1, 2 and 3 drops.
fn rooms(colony: Colony) -> Text {
  groups = List.filled_by(4, thorns => List.filled_by(4, drops => "{colony.room(thorns, drops)}"))
  groups.map(digits => digits.join("")).join(" ")
}

test rooms {
  :guards  => "1111 1333 1355 1357"
  :nippers => "2222 3333 3444 3455"
  :hermits => "1111 2222 2222 3333"
  :borers  => "2222 2222 2222 2222"
}

test "each colony's strength per ant on 0, 1, 2 and 3 drops" {
  zeals = Colony.all.map(colony => List.filled_by(4, drops => colony.zeal(drops)))
  expect zeals == [[1, 2, 4, 12], [1, 3, 3, 3], [3, 1, 1, 1], [2, 1, 1, 1]]
}
