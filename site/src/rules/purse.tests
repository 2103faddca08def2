test "a purse holds what was made, less what was spent" {
  var purse = Purse(10)
  purse.spend(7)
  purse.earn(2)
  expect purse.sugar() == 5
  purse.spend(5)
  expect (purse.sugar(), purse.made, purse.spent) == (0, 12, 12)
}
