// The terms of a node's claims about reminding its neighbors, and about what it takes them to have.
part of node

// A neighbor is silent once it has ignored this many reminders in a row. The claims don't use
// link.stet's own number, so that a slip there would break them.
const ignored_until_silent = 3

spec fn counts_as_silent(link: Link) -> Bool { link.unanswered >= ignored_until_silent }

// The reminders that a silent neighbor has had since it became so.
spec fn one_number_reminders(link: Link) -> Int { link.unanswered - ignored_until_silent }

spec fn time_to_answer(link: Link, timing: Timing) -> Duration {
  if link.role is :branch { timing.retry } else { timing.patience }
}

// The wait for the neighbor to confirm this message begins now, and a reminder is on its way. It's
// due by the end of that wait, unless the neighbor is silent.
spec fn starts_waiting(link: Link, id: MessageId, now: Duration, timing: Timing) -> Bool {
  link.unconfirmed.get(id) == now
    and link.reminder_due is some(due)
    and (counts_as_silent(link) or due <= now + time_to_answer(link, timing))
}

// A reminder announces every message that's overdue, however many there are. A neighbor that has
// ignored three in a row is demoted, and gets just one number. Either way, another reminder is set,
// and the wait for it grows with the count of those that had one number.
spec fn reminds<Body>(
  before: Link,
  after: Link,
  peer: NodeId,
  step: Step<Body>,
  now: Duration,
  timing: Timing,
) -> Bool {
  next = now
    + if not counts_as_silent(before) {
      time_to_answer(after, timing)
    } else {
      timing.wait_after(one_number_reminders(after), timing.patience)
    }

  after.reminder_due == next
    and step.alarms.has(Alarm { at: next, task: :remind(peer) })
    and if not counts_as_silent(before) {
      after.role == before.role
        and after.unanswered == before.unanswered + (if step.sends.is_empty() { 0 } else { 1 })
        and every id, mentioned in before.unconfirmed {
          is_overdue = mentioned <= now - time_to_answer(before, timing)
          signals(step, peer, :announce, id) == is_overdue
            and after.unconfirmed.get(id) == if is_overdue { now } else { mentioned }
        }
    } else {
      after.role is :spare
        and after.unanswered == before.unanswered + 1
        and step.sends.size == 1
        and before.unconfirmed.any((id, _) => signals(step, peer, :announce, id))
    }
}

// Any packet shows that its sender is reachable, and ends a wait that had grown. Otherwise the
// sender's reminder stays as it was. No other neighbor's count changes, and a silent one stays
// slow.
spec fn resumes_reminders<Body>(
  before: Node<Body>,
  after: Node<Body>,
  from: NodeId,
  now: Duration,
) -> Bool {
  every peer, link in before.links {
    after.links.get(peer) is some(later)
      and if peer == from {
        later.unanswered == 0
          and later.reminder_due == match link.reminder_due {
            some(due) if one_number_reminders(link) > 0 => min(due, now + after.timing.patience)
            some(due) => due
            none => none
          }
      } else {
        later.unanswered == link.unanswered and stays_slow(link, later)
      }
  }
}

// The reminder is due no later, each message in it is as overdue as it was, and the neighbor is no
// closer to being called silent.
spec fn keeps_pace(before: Link, after: Link) -> Bool {
  after.unanswered <= before.unanswered
    and (if before.reminder_due is some(due) { after.reminder_due is some(still) and still <= due })
    and every id, mentioned in before.unconfirmed {
      not after.unconfirmed.has(id) or after.unconfirmed[id] == mentioned
    }
}

spec fn stays_slow(before: Link, after: Link) -> Bool {
  not counts_as_silent(before)
    or before.reminder_due is none
    or after.reminder_due == before.reminder_due
}

// Every reminder that's new, or has a new time, has an alarm for it.
spec fn wakes_links<Body>(before: Node<Body>, after: Node<Body>, step: Step<Body>) -> Bool {
  every peer, link in after.links {
    if link.reminder_due is some(at) {
      (before.links.get(peer) is some(earlier) and earlier.reminder_due == at)
        or step.alarms.has(Alarm { at, task: :remind(peer) })
    }
  }
}

pub spec fn starts_over<Body>(node: Node<Body>, step: Step<Body>, now: Duration) -> Bool {
  every peer, link in node.links {
    awaits_all(link, peer, node.bodies, step.alarms, now, node.timing)
  }
}

// The link is spare, and waits for its neighbor to confirm every body. Its first reminder rings
// after `patience`, when all of them are overdue.
spec fn awaits_all<Body>(
  link: Link,
  peer: NodeId,
  bodies: Map<MessageId, Body>,
  alarms: [Alarm],
  now: Duration,
  timing: Timing,
) -> Bool {
  due = now + timing.patience
  link.role is :spare and every id, _ in bodies {
    link.unconfirmed.get(id) == now
      and link.reminder_due == due
      and alarms.has(Alarm { at: due, task: :remind(peer) })
  }
}

spec fn awaits<Body>(node: Node<Body>, peer: NodeId, id: MessageId) -> Bool {
  node.links.get(peer) is some(link) and link.unconfirmed.has(id)
}

spec fn awaits_nobody<Body>(node: Node<Body>, id: MessageId) -> Bool {
  every _, link in node.links { not link.unconfirmed.has(id) }
}

// The packet says that its sender has this message.
pub spec fn shows<Body>(packet: Packet<Body>, id: MessageId) -> Bool {
  match packet {
    :full(message) => message.id == id
    :signal(kind, about) => about == id and kind is not :graft
  }
}

// The node acts as if this neighbor has the message. It would ask it for the message, or else it
// has had the message too, and won't mention it again.
pub spec fn believes<Body>(node: Node<Body>, peer: NodeId, id: MessageId) -> Bool {
  (node.searches.get(id) is some(search) and search.line.has(peer))
    or (has_had(node, id) and node.links.has(peer) and not awaits(node, peer, id))
}

// Once a neighbor has shown that it has a message, its reminders stop. Nothing else excuses it from
// a message, and it isn't taken to have one for any other reason.
spec fn learns_what_is_shown<Body>(
  before: Node<Body>,
  after: Node<Body>,
  from: NodeId,
  packet: Packet<Body>,
) -> Bool {
  every peer: NodeId, id: MessageId {
    if peer == from and shows(packet, id) {
      not awaits(after, peer, id)
    } else {
      (not awaits(before, peer, id) or awaits(after, peer, id))
        and (not believes(after, peer, id) or believes(before, peer, id))
    }
  }
}

spec fn learns_nothing<Body>(before: Node<Body>, after: Node<Body>) -> Bool {
  every peer: NodeId, id: MessageId { not believes(after, peer, id) or believes(before, peer, id) }
}
