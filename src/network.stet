// The simulated network, which delays, reorders and loses packets.
import random { Rng }
import ./topology { Group, Pair, are_in_order, links_between, lists_peer, neighbor_lists }
import ./wire { NodeId }

pub type Percent = F64 where 0.0 <= it <= 100.0

pub type Network {
  pub readonly latencies: Map<Pair, Duration>,  // This has every link.
  pub readonly neighbors: List<List<NodeId>>,   // Each server's, in order.
  pub loss: Percent,
  pub readonly jitter: Duration,
  pub readonly cut: Map<Pair, ()>,  // A set, but `links_between` searches a Map.
  rng: Rng,
}
  claim are_in_order(@neighbors)
  claim every id: NodeId, peer: NodeId {
    lists_peer(@neighbors, id, peer) == @latencies.has(Pair(id, peer))
  }

  claim every pair, _ in @cut { @latencies.has(pair) }

pub fn Network.new(
  servers: Size,
  take latencies: Map<Pair, Duration>,
  loss: Percent,
  jitter: Duration,
  take rng: Rng,
) -> Network {
  neighbors = neighbor_lists(servers, latencies.keys())
  Network { latencies, neighbors, loss, jitter, cut: Map(), rng }
}

// Returns how long a packet that's sent now takes to arrive, or none if it's lost.
pub fn Network.transit(edit self, from: NodeId, to: NodeId) -> Duration? {
  claim if @cut.has(Pair(from, to)) { result is none }
  claim if result is some(delay) {
    @latencies[Pair(from, to)] <= delay <= @latencies[Pair(from, to)] + @jitter
  }

  pair = Pair(from, to)
  if @is_cut(pair) or @rng.chance(@loss / 100.0) { return none }
  @latencies[pair] + random_duration(edit @rng, 0s, @jitter)
}

pub fn Network.is_cut(self, pair: Pair) -> Bool { @cut.has(pair) }

// Returns the links that it cut, among which may be some that already were.
pub fn Network.cut_between(edit self, a: Group, b: Group) -> ignorable List<Pair> {
  claim every pair: Pair {
    @cut.has(pair) == ((old @cut).has(pair) or (@latencies.has(pair) and pair.joins(a, b)))
  }

  claim every pair, _ in @latencies { not pair.joins(a, b) or result.has(pair) }

  pairs = links_between(@neighbors, @latencies, a, b)
  for pair in pairs { @cut[pair] = () }
  pairs
}

// Returns the links that it healed, among which may be some that weren't cut.
pub fn Network.heal_between(edit self, a: Group, b: Group) -> ignorable List<Pair> {
  claim every pair: Pair {
    @cut.has(pair) == ((old @cut).has(pair) and not pair.joins(a, b))
  }

  claim every pair, _ in old @cut { not pair.joins(a, b) or result.has(pair) }

  pairs = links_between(@neighbors, @cut, a, b)

  // Taking many out one at a time is slower than keeping the rest.
  if pairs.size > @cut.size / 8 {
    @cut.retain((pair, _) => not pair.joins(a, b))
  } else {
    for pair in pairs { @cut.swap_remove(pair) }
  }

  pairs
}

pub fn random_duration(edit rng: Rng, low: Duration, high: Duration) -> Duration {
  rng.between(low.micros(), high.micros()) * 1us
}
