import random

// The list mustn't be empty. Recorded answers depend on just how this uses `rng`.
pub fn any_of<T: Plain>(items: [T], edit rng: random.Rng) -> T { items[rng.below(items.size)] }
