// The page's state, and all that the player can do to it.
import ./rules/world { World }

pub var world = World(Random.below(1_000_000))
