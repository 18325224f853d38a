// What can be seen of all the servers and the network between them, at one moment.
import ./network { Network }
import ./scenario { BodySize }
import ./server { Server, runs }
import ./topology { Pair }
import ./tree { Tree }
import ./wire { NodeId }

// Whether both ends of a link are running, and it isn't cut.
pub fn is_working(servers: [Server<BodySize>], network: Network, pair: Pair) -> Bool {
  servers[pair.low].is_running() and servers[pair.high].is_running() and not network.is_cut(pair)
}

pub fn is_in_tree(servers: [Server<BodySize>], network: Network, pair: Pair) -> Bool {
  is_working(servers, network, pair)
    and (servers[pair.low].node?.links.get(pair.high)?.role == :branch
      or servers[pair.high].node?.links.get(pair.low)?.role == :branch)
}

pub fn whole_tree(servers: [Server<BodySize>], network: Network) -> Tree {
  // A link is shown as a branch just when it works, and either end sends bodies on it.
  claim every pair in result.branches { is_branch(servers, network, pair) }
  claim every a: NodeId, b: NodeId {
    not feeds(servers, network, a, b) or result.branches.has(Pair(a, b))
  }

  claim shows_who_runs(result, servers)

  var branches = Set<Pair>()
  for id, server in servers {
    invariant every pair in branches { is_branch(servers, network, pair) }
    invariant every a in 0..id {
      every b: NodeId {
        not feeds(servers, network, a, b) or branches.has(Pair(a, b))
      }
    }

    node = server.node else continue
    spec earlier = branches
    for peer, link in node.links {
      invariant every kept in earlier { branches.has(kept) }
      invariant every b: NodeId {
        _rest.has(b) or not feeds(servers, network, id, b) or branches.has(Pair(id, b))
      }

      pair = Pair(id, peer)
      if link.role is :branch and is_working(servers, network, pair) { branches.add(pair) }
    }
  }

  Tree { is_running: servers.map(server => server.is_running()), branches }
}

// What follows are the terms that the claims use.

// Both ends are running, and the link between them isn't cut.
pub spec fn works(servers: [Server<BodySize>], network: Network, a: NodeId, b: NodeId) -> Bool {
  runs(servers, a) and runs(servers, b) and not network.cut.has(Pair(a, b))
}

// One server sends bodies to the other, over a link that works.
spec fn feeds(servers: [Server<BodySize>], network: Network, from: NodeId, to: NodeId) -> Bool {
  works(servers, network, from, to)
    and servers[from].node is some(node)
    and node.links.get(to)?.role == :branch
}

spec fn is_branch(servers: [Server<BodySize>], network: Network, pair: Pair) -> Bool {
  feeds(servers, network, pair.low, pair.high) or feeds(servers, network, pair.high, pair.low)
}

pub spec fn shows_who_runs(tree: Tree, servers: [Server<BodySize>]) -> Bool {
  tree.is_running.size == servers.size
    and every id in 0..servers.size { tree.is_running[id] == runs(servers, id) }
}
