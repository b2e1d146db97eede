// The game that's on the table.
import ./game { Game }
import ./layout { print_tokens }

pub var game = Game(print_tokens(Random.below(1_000_000_000)), :red)
