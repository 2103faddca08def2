// The tree's sugar, which is counted in whole units and can't be spent before it is made.
import json { Json }

pub type Sugar = Int where it >= 0

pub type Purse { pub readonly made: Sugar, pub readonly spent: Sugar }
  claim @spent <= @made

pub Purse is Json

// A purse starts with the sugar that the sapling made before the game began.
pub fn Purse.new(made: Sugar) -> Purse { Purse { made, spent: 0 } }

pub fn Purse.sugar(self) -> Sugar { @made - @spent }

pub fn Purse.earn(edit self, amount: Sugar) {
  claim @made == old @made + amount and @spent == old @spent

  @made += amount
}

// Every caller has to prove that the sugar is there.
pub fn Purse.spend(edit self, amount: Sugar) {
  proved require amount <= @sugar()
  claim @spent == old @spent + amount and @made == old @made

  @spent += amount
}
