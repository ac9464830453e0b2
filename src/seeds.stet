// The seed of a season that wasn't given one. It's short, since the player may want to type it.

pub fn random_seed() -> Int { Random.below(1_000_000) }

// A random seed that isn't the one given.
pub fn seed_other_than(seed: Int) -> Int {
  drawn = random_seed()
  if drawn == seed { drawn + 1 } else { drawn }
}
