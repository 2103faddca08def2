// The game that's being played.
import ./rules/game { Game }

pub var game = Game(Random.below(1_000_000))
