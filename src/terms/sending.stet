// The terms of a node's claims about what it sends, and about the roles of its links.
part of node

// Packets only go to neighbors, and none of them misleads. A body is the node's own, and only a
// request names a message that the node has never had. A retired one isn't sent or announced.
pub spec fn is_honest<Body>(node: Node<Body>, step: Step<Body>) -> Bool {
  every send in step.sends {
    node.links.has(send.to) and match send.packet {
      :full(message) =>
        node.bodies.has(message.id) and identical(node.bodies[message.id], message.body)
      :signal(:announce, id) => node.bodies.has(id)
      :signal(kind, id) => has_had(node, id) == (kind is not :graft)
    }
  }
}

// A new message goes whole down each branch, and as an announcement over each spare link. Only a
// neighbor that has sent or announced it gets a confirmation instead. Nothing else is sent.
spec fn passes_on<Body>(
  before: Node<Body>,
  after: Node<Body>,
  step: Step<Body>,
  from: NodeId?,
  now: Duration,
) -> Bool {
  message = step.delivery else return true
  step.sends.size == before.links.size and every peer, link in before.links {
    if peer == from or (before.searches.get(message.id) is some(search) and search.line.has(peer)) {
      signals(step, peer, :confirm, message.id) and not sends_body(step, peer, message.id)
    } else {
      starts_waiting(after.links[peer], message.id, now, after.timing) and match link.role {
        :branch => sends_body(step, peer, message.id)
        :spare =>
          signals(step, peer, :announce, message.id) and not sends_body(step, peer, message.id)
      }
    }
  }
}

// A duplicate is pruned, and a request gets its body if the node has that. An announcement of a
// message that it has had is confirmed, which ends the reminders. Apart from passing a new message
// on, the node sends at most an answer, and a body only when asked.
spec fn answers<Body>(
  before: Node<Body>,
  after: Node<Body>,
  step: Step<Body>,
  from: NodeId,
  packet: Packet<Body>,
) -> Bool {
  is_answered = match packet {
    :full(message) if has_had(before, message.id) => signals(step, from, :prune, message.id)
    :signal(:graft, id) => sends_body(step, from, id) == after.bodies.has(id)
    :signal(:announce, id) if has_had(before, id) => signals(step, from, :confirm, id)
    else => true
  }

  is_answered
    and if step.delivery is none {
      step.sends.size <= 1 and every send in step.sends {
        send.to == from and (send.packet is :signal(_, _) or packet is :signal(:graft, _))
      }
    }
}

// A duplicate or a prune demotes the link that brought it, and a new body or a graft promotes it.
// No other packet changes a role, and no other link's role changes.
spec fn sets_role<Body>(
  before: Node<Body>,
  after: Node<Body>,
  from: NodeId,
  packet: Packet<Body>,
) -> Bool {
  role = after.links.get(from)?.role
  keeps_roles(before, after, from) and match packet {
    :full(message) => if has_had(before, message.id) { role == :spare } else { role == :branch }
    :signal(:prune, _) => role == :spare
    :signal(:graft, _) => role == :branch
    :signal(:announce | :confirm, _) => role == before.links.get(from)?.role
  }
}

spec fn keeps_roles<Body>(before: Node<Body>, after: Node<Body>, except: NodeId?) -> Bool {
  every peer, link in before.links { peer == except or after.links.get(peer)?.role == link.role }
}
