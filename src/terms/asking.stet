// The terms of a node's claims about asking for a missing message.
part of node

// Whoever announces a missing message gets a place in the line to be asked for it. A request goes
// out just when the search counts it as its first.
spec fn takes_up_search<Body>(
  before: Node<Body>,
  after: Node<Body>,
  step: Step<Body>,
  announcer: NodeId,
  id: MessageId,
  now: Duration,
) -> Bool {
  earlier = before.searches.get(id)
  search = after.searches.get(id) else return false
  link = before.links.get(announcer) else return false
  is_first = search.has_asked and earlier?.has_asked != true
  search.line.has(announcer)
    and (earlier is not none or search.due <= now + max(after.timing.patience, after.timing.retry))
    and asks_or_waits(earlier, search, link.role, after.timing, now)
    and if is_first { signals(step, announcer, :graft, id) } else { step.sends.is_empty() }
}

// A branch that announces a message is asked at once, if nobody has been yet. Otherwise the count
// of requests starts again. Once there has been one, the next is due within `retry`. Until then the
// search goes on as it was, and a new one gives the tree its `patience`.
spec fn asks_or_waits(
  before: Search?,
  after: Search,
  role: Role,
  timing: Timing,
  now: Duration,
) -> Bool {
  if before is some(earlier) and earlier.has_asked {
    after.has_asked and after.requests == 0 and after.due == min(earlier.due, now + timing.retry)
  } else if role is :branch {
    after.has_asked and after.requests == 1 and after.due == now + timing.retry
  } else {
    not after.has_asked and after.due == (before?.due else (now + timing.patience))
  }
}

// A packet only moves its sender back in a line, and only by having it asked. Only an announcement
// of a message changes the pace of its requests.
spec fn disturbs_no_search<Body>(
  before: Node<Body>,
  after: Node<Body>,
  step: Step<Body>,
  from: NodeId,
  packet: Packet<Body>,
) -> Bool {
  every id: MessageId {
    (keeps_places(before, after, id)
        or (signals(step, from, :graft, id) and moves_back(before, after, id, from)))
      and ((packet is :signal(:announce, about) and about == id) or keeps_turn(before, after, id))
  }
}

// Whoever is asked for a message is then last in its line, so all the others come first.
spec fn uses_up_turns<Body>(node: Node<Body>, step: Step<Body>) -> Bool {
  every send in step.sends {
    if send.packet is :signal(:graft, id) { node.searches.get(id)?.line.last() == send.to }
  }
}

// This announcer has gone to the back of the message's line, and the others are in the same order.
spec fn moves_back<Body>(
  before: Node<Body>,
  after: Node<Body>,
  id: MessageId,
  peer: NodeId,
) -> Bool {
  before.searches.get(id) is some(earlier)
    and earlier.line.find(peer) is some(place)
    and after.searches.get(id) is some(later)
    and later.line == earlier.line[..place] + earlier.line[place + 1..] + [peer]
}

// No announcer of this message has moved back in its line.
spec fn keeps_places<Body>(before: Node<Body>, after: Node<Body>, id: MessageId) -> Bool {
  earlier = before.searches.get(id) else return true
  later = after.searches.get(id) else return true
  earlier.line.size <= later.line.size and later.line[..earlier.line.size] == earlier.line
}

// The next request for this message is due when it was, and none has been counted.
spec fn keeps_turn<Body>(before: Node<Body>, after: Node<Body>, id: MessageId) -> Bool {
  earlier = before.searches.get(id) else return true
  later = after.searches.get(id) else return true
  later.due == earlier.due
    and later.has_asked == earlier.has_asked
    and later.requests == earlier.requests
}

// Every search that's new, or has a new deadline, has an alarm for it.
spec fn wakes_searches<Body>(before: Node<Body>, after: Node<Body>, step: Step<Body>) -> Bool {
  every id, search in after.searches {
    before.searches.get(id)?.due == search.due
      or step.alarms.has(Alarm { at: search.due, task: :ask(id) })
  }
}
