// The terms of a node's claims about what it sends, and about the roles of its links.
part of node

// Packets only go to neighbors, and none of them misleads. A body is the node's own, and only a
// request names a message that the node has never had. A retired one isn't sent or announced.
pub spec fn is_honest<Body>(node: Node<Body>, step: Step<Body>) -> Bool {
  every send in step.sends {
    node.links.has(send.to) and match send.packet {
      :full(message) =>
        node.bodies.has(message.id) and identical(node.bodies[message.id], message.body)
      :signal(:announce, id) => node.bodies.has(id)
      :signal(kind, id) => has_had(node, id) == (kind is not :graft)
    }
  }
}

// A new message goes whole down each branch, and as an announcement over each spare link. Only a
// neighbor that has sent or announced it gets a confirmation instead. Nothing else is sent.
spec fn passes_on<Body>(
  before: Node<Body>,
  after: Node<Body>,
  step: Step<Body>,
  from: NodeId?,
  now: Duration,
) -> Bool {
  message = step.delivery else return true
  step.sends.size == before.links.size and every peer, link in before.links {
    if peer == from or (before.searches.get(message.id) is some(search) and search.line.has(peer)) {
      signals(step, peer, :confirm, message.id) and not sends_body(step, peer, message.id)
    } else {
      starts_waiting(after.links[peer], message.id, now, after.timing) and match link.role {
        :branch => sends_body(step, peer, message.id)
        :spare =>
          signals(step, peer, :announce, message.id) and not sends_body(step, peer, message.id)
      }
    }
  }
}

spec fn keeps_roles<Body>(before: Node<Body>, after: Node<Body>, except: NodeId?) -> Bool {
  every peer, link in before.links { peer == except or after.links.get(peer)?.role == link.role }
}
