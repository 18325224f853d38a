// The simulated network, which delays, reorders and loses packets.
import random { Rng }
import ./topology { Group, Pair, are_in_order, lists_peer, look_up_links, neighbor_lists }
import ./wire { NodeId }

pub type Percent = F64 where 0.0 <= it <= 100.0

pub type Network {
  pub readonly latencies: Map<Pair, Duration>,  // This has every link.
  pub readonly neighbors: List<List<NodeId>>,   // Each server's, in order.
  pub loss: Percent,
  pub readonly jitter: Duration,
  pub readonly cut: Set<Pair>,
  rng: Rng,
}
  claim are_in_order(@neighbors)
  claim every id: NodeId, peer: NodeId {
    lists_peer(@neighbors, id, peer) == @latencies.has(Pair(id, peer))
  }

  claim every pair in @cut { @latencies.has(pair) }

pub fn Network.new(
  servers: Size,
  take latencies: Map<Pair, Duration>,
  loss: Percent,
  jitter: Duration,
  take rng: Rng,
) -> Network {
  neighbors = neighbor_lists(servers, latencies.keys())
  Network { latencies, neighbors, loss, jitter, cut: Set(), rng }
}

// Returns how long a packet that's sent now takes to arrive, or none if it's lost.
pub fn Network.transit(edit self, from: NodeId, to: NodeId) -> Duration? {
  claim if @cut.has(Pair(from, to)) { result is none }
  claim if result is some(delay) {
    @latencies[Pair(from, to)] <= delay <= @latencies[Pair(from, to)] + @jitter
  }

  pair = Pair(from, to)
  if @is_cut(pair) or @rng.chance(@loss / 100.0) { return none }
  @latencies[pair] + random_duration(edit @rng, 0s, @jitter)
}

pub fn Network.is_cut(self, pair: Pair) -> Bool { @cut.has(pair) }

pub fn Network.cut_between(edit self, a: Group, b: Group) {
  claim every pair: Pair {
    @cut.has(pair) == ((old @cut).has(pair) or (@latencies.has(pair) and pair.joins(a, b)))
  }

  if look_up_links(@neighbors, a, b, @latencies.size) is some(pairs) {
    for pair in pairs { @cut.add(pair) }
  } else {
    for pair, _ in @latencies {
      if pair.joins(a, b) { @cut.add(pair) }
    }
  }
}

pub fn Network.heal_between(edit self, a: Group, b: Group) {
  claim every pair: Pair {
    @cut.has(pair) == ((old @cut).has(pair) and not pair.joins(a, b))
  }

  if look_up_links(@neighbors, a, b, @cut.size) is some(pairs) {
    for pair in pairs { @cut.swap_remove(pair) }
  } else {
    @cut.retain(pair => not pair.joins(a, b))
  }
}

// Returns every link that a cut between two groups could change.
pub fn Network.links_to_cut(self, a: Group, b: Group) -> List<Pair> {
  claim every pair, _ in @latencies { not pair.joins(a, b) or result.has(pair) }

  look_up_links(@neighbors, a, b, @latencies.size)
    else @latencies.filter_map((pair, _) => if pair.joins(a, b) { pair } else { none })
}

// Returns every link that a heal between two groups could change.
pub fn Network.links_to_heal(self, a: Group, b: Group) -> List<Pair> {
  claim every pair in @cut { not pair.joins(a, b) or result.has(pair) }

  look_up_links(@neighbors, a, b, @cut.size)
    else @cut.filter_map(pair => if pair.joins(a, b) { pair } else { none })
}

pub fn random_duration(edit rng: Rng, low: Duration, high: Duration) -> Duration {
  rng.between(low.micros(), high.micros()) * 1us
}
