import random
import ./draw { random_sequences }

test "each node's size is that of its lead-in" (seed: u64) {
  var rng = random.new(seed)
  sequences = random_sequences(edit rng)
  joined = journeys.join(sequences)
  ways = LeadIns.new(joined, joined.network.graph())
  for at, size in ways.sizes() { expect size == ways.to(at).size }
}
