// Keeps the tree that the timeline last saw, and notes where it may have changed since. That spares
// the timeline from building the whole tree at each event.
import ./fleet { is_in_tree, shows_who_runs, whole_tree }
import ./network { Network }
import ./scenario { BodySize }
import ./server { Server, runs, sends_bodies }
import ./topology { Pair }
import ./tree { Tree }
import ./wire { NodeId }

// Where the tree may have changed.
type Touched = links(List<Pair>) | everything

pub type Watch {
  pub readonly seen: Tree,  // As of the last `look`.
  touched: Touched = :links([]),
  most_links: Int,  // With any more touched, it's as quick to build the whole tree.
}

pub fn Watch.new(servers: [Server<BodySize>], network: Network) -> Watch {
  claim is_current(result.seen, servers, network.cut, [])

  Watch { seen: whole_tree(servers, network), most_links: servers.size + network.latencies.size }
}

// Call this for each link that's cut or healed, or whose role may have changed at either end.
pub fn Watch.touch(edit self, more: [Pair]) {
  claim if @touched is :links(pairs) { old @touched is :links(earlier) and pairs == earlier + more }

  if edit @touched is :links(pairs) and pairs.size + more.size <= @most_links {
    pairs.extend(more)
  } else {
    @touched = :everything
  }
}

// Call this whenever a server starts or stops.
pub fn Watch.touch_everything(edit self) {
  claim @touched is :everything

  @touched = :everything
}

// Brings `seen` up to date. Returns what it was before, or none if the tree hasn't changed.
pub fn Watch.look(edit self, servers: [Server<BodySize>], network: Network) -> Tree? {
  proved require misses_no_change(self, servers, network.cut)
  claim is_current(@seen, servers, network.cut, [])
  claim match result {
    some(earlier) => identical(earlier, old @seen) and earlier != @seen
    none => @seen == old @seen
  }

  is_unchanged = @touched is :links(pairs)
    and pairs.all(pair => is_in_tree(servers, network, pair) == @seen.branches.has(pair))
  @touched = :links([])
  if is_unchanged { return none }

  earlier = replace(edit @seen, whole_tree(servers, network))
  if earlier == @seen { none } else { earlier }
}

// What follows are the terms that the claims use.

pub spec fn is_all_touched(watch: Watch) -> Bool { watch.touched is :everything }

// The tree that was seen is still right, apart from what has been touched.
pub spec fn misses_no_change(
  watch: Watch,
  servers: [Server<BodySize>],
  cut: Map<Pair, ()>,
) -> Bool {
  if watch.touched is :links(pairs) { is_current(watch.seen, servers, cut, pairs) }
}

// The tree has just the working links on which either end sends bodies, but for some exceptions.
pub spec fn is_current(
  tree: Tree,
  servers: [Server<BodySize>],
  cut: Map<Pair, ()>,
  exceptions: [Pair],
) -> Bool {
  shows_who_runs(tree, servers) and every pair: Pair {
    exceptions.has(pair)
      or tree.branches.has(pair)
        == (runs(servers, pair.low)
          and runs(servers, pair.high)
          and not cut.has(pair)
          and (sends_bodies(servers[pair.low], pair.high)
            or sends_bodies(servers[pair.high], pair.low)))
  }
}

// One server may change its links' roles once they've been touched, so long as it keeps running.
pub proof fn touched_server_may_change(
  watch: Watch,
  before: [Server<BodySize>],
  after: [Server<BodySize>],
  cut: Map<Pair, ()>,
  id: NodeId,
) {
  require misses_no_change(watch, before, cut) and id < before.size == after.size
  require every other in 0..before.size { other == id or identical(after[other], before[other]) }
  require if watch.touched is :links(pairs) {
    runs(after, id) == runs(before, id) and every peer: NodeId {
      sends_bodies(after[id], peer) == sends_bodies(before[id], peer) or pairs.has(Pair(id, peer))
    }
  }

  claim misses_no_change(watch, after, cut)
}
