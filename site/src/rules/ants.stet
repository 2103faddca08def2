// The four rival colonies, and what each needs from a branch.

pub const max_thorns = 3
pub const max_nectar = 3

pub type Thorns = Int where 0 <= it <= max_thorns
pub type Nectar = Int where 0 <= it <= max_nectar
pub type AntCount = Int where 1 <= it <= 7

// `stings` is how many times each ant stings a giraffe, unless it's a guard with aphids to tend.
pub table Colony | stings: Size {
  guards         | 2
  nippers        | 1
  hermits        | 1
  borers         | 0
}

// How many of a colony's ants can live on a branch. Guards only fill a thorn that comes with a drop
// of nectar, and borers nest in the wood and have no use for thorns.
pub fn Colony.room(self, thorns: Thorns, nectar: Nectar) -> AntCount {
  match self {
    :guards => 1 + 2 * min(thorns, nectar)
    :nippers => 2 + min(thorns, nectar + 1)
    :hermits => 1 + (thorns + 1) / 2
    :borers => 2
  }
}

// How hard each ant fights for a branch that offers this much nectar.
pub fn Colony.zeal(self, nectar: Nectar) -> Int {
  by_nectar = match self {
    :guards => [1, 2, 4, 12]
    :nippers => [1, 3, 3, 3]
    :hermits => [3, 1, 1, 1]
    :borers => [2, 1, 1, 1]
  }

  by_nectar[nectar]
}
