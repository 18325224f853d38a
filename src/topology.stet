// Which servers are linked to which.
import random { Rng }
import ./wire { NodeId }

// The two ends of a link.
pub data Pair { low: NodeId, high: NodeId } where low <= high

pub fn Pair.new(a: NodeId, b: NodeId) -> Pair { Pair { low: min(a, b), high: max(a, b) } }

pub fn Pair.label(self) -> Text { "{@low}-{@high}" }

// The servers from `first` to `last`.
pub data Group { first: NodeId, last: NodeId }

pub fn Group.has(self, id: NodeId) -> Bool { @first <= id <= @last }

fn Group.size(self) -> Int { @last - @first + 1 }

pub fn Group.label(self) -> Text {
  if @first == @last { "{@first}" } else { "{@first}..{@last}" }
}

pub fn Pair.joins(self, a: Group, b: Group) -> Bool {
  (a.has(@low) and b.has(@high)) or (a.has(@high) and b.has(@low))
}

// Returns a ring, so that everyone is connected, and enough random links for a server to have
// `degree` of them on average.
pub fn mesh(servers: Size, degree: Size, edit rng: Rng) -> Set<Pair> {
  require 2 <= degree < servers

  var pairs = Set<Pair>()
  for id in 0..servers { pairs.add(Pair(id, (id + 1) % servers)) }
  while pairs.size < servers * degree / 2 {
    a = rng.below(servers)
    b = rng.below(servers)
    if a != b { pairs.add(Pair(a, b)) }
  }

  pairs
}

// Returns each server's neighbors, in order.
pub fn neighbor_lists(servers: Size, pairs: [Pair]) -> List<List<NodeId>> {
  claim result.size == servers and are_in_order(result)
  claim every id: NodeId, peer: NodeId { lists_peer(result, id, peer) == pairs.has(Pair(id, peer)) }

  var lists = List.filled(servers, List<NodeId>())
  for at, pair in pairs {
    invariant every id: NodeId, peer: NodeId {
      lists_peer(lists, id, peer) == pairs[..at].has(Pair(id, peer))
    }

    lists[pair.low].push(pair.high)
    lists[pair.high].push(pair.low)
  }

  for edit list in lists { list.sort() }
  lists
}

// A lookup is only tried if it takes this many times fewer steps than a scan, so giving one up
// wastes little.
const lookup_margin = 64

// Returns each of the `candidates` that joins two groups. It may return some twice, and other links
// that join them too. With `one_will_do`, it may stop at the first.
pub fn links_between<V>(
  neighbors: [List<NodeId>],
  candidates: Map<Pair, V>,
  a: Group,
  b: Group,
  one_will_do: Bool = false,
) -> List<Pair> {
  proved require are_in_order(neighbors) and are_mutual(neighbors)
  proved require every pair, _ in candidates { lists_peer(neighbors, pair.low, pair.high) }
  claim every pair in result {
    lists_peer(neighbors, pair.low, pair.high) and pair.joins(a, b)
  }

  claim (one_will_do and not result.is_empty())
    or every pair, _ in candidates { not pair.joins(a, b) or result.has(pair) }

  if look_up_links(neighbors, a, b, candidates.size / lookup_margin) is some(found) { return found }

  var pairs = List<Pair>()
  if not one_will_do { pairs.reserve(candidates.size) }
  for pair, _ in candidates {
    if not pair.joins(a, b) { continue }
    pairs.push(pair)
    if one_will_do { break }
  }

  pairs
}

// Finds the links between two groups in the narrower one's lists of neighbors. Returns none if that
// would take it through more than `limit` servers, or more than `limit` links.
fn look_up_links(neighbors: [List<NodeId>], a: Group, b: Group, limit: Size) -> List<Pair>? {
  proved require are_in_order(neighbors) and are_mutual(neighbors)
  claim if result is some(pairs) {
    every pair: Pair {
      pairs.has(pair) == (lists_peer(neighbors, pair.low, pair.high) and pair.joins(a, b))
    }
  }

  (narrow, wide) = if a.size() <= b.size() { (a, b) } else { (b, a) }
  if narrow.size() > limit { return none }

  var pairs = List<Pair>()
  for id in narrow.first..narrow.last + 1 {
    invariant every pair in pairs {
      lists_peer(neighbors, pair.low, pair.high) and pair.joins(a, b)
    }

    invariant every done in narrow.first..id {
      every peer: NodeId {
        not (lists_peer(neighbors, done, peer) and wide.has(peer)) or pairs.has(Pair(done, peer))
      }
    }

    peers = neighbors[id]
    start = peers.partition_point(peer => peer < wide.first)
    end = peers.partition_point(peer => peer <= wide.last)
    if pairs.size + end - start > limit { return none }
    pairs.append(peers[start..end].map(peer => Pair(id, peer)))
  }

  pairs
}

// What follows are the terms that the claims above use.

pub spec fn lists_peer(neighbors: [List<NodeId>], id: Int, peer: NodeId) -> Bool {
  0 <= id < neighbors.size and neighbors[id].has(peer)
}

pub spec fn are_in_order(neighbors: [List<NodeId>]) -> Bool {
  every peers in neighbors { peers.is_sorted() }
}

pub spec fn are_mutual(neighbors: [List<NodeId>]) -> Bool {
  every id: NodeId, peer: NodeId {
    lists_peer(neighbors, id, peer) == lists_peer(neighbors, peer, id)
  }
}
