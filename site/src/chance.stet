// Random numbers for a draw that should come out differently each time.
import random { Rng }

pub fn new_rng() -> Rng { random.new(Random.below(1 << 50)) }
