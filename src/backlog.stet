// Decides when each held message is handed over. Each one waits for a single name at a time, so a
// hand-over only looks at those that were waiting for it. Like the inbox, this outlasts a crash.
import ./inbox { Inbox, extends, goes_next, is_clear_to, is_handed, is_ready, saves }
import ./wire { Message, MessageId, Stamped }

type Waiter {
  id: MessageId,
  place: Size,  // Its place in the order of arrival.
  since: Duration,
  cleared: Size = 0,  // This many of its first names are known to have been handed over.
}

fn arrived_first(a: Waiter, b: Waiter) -> Bool { a.place < b.place }

pub type Backlog {
  waiters: Map<MessageId, List<Waiter>> = Map(),  // By the name that they're waiting for.
  pub readonly waits: List<Duration> = [],        // One for each held message that was handed over.
}

pub fn Backlog.new() -> Backlog { Backlog {} }

// Saves a new message, and then hands over all that's ready.
pub fn Backlog.admit<Body: Copy + Owned>(
  edit self,
  edit inbox: Inbox<Body>,
  message: Message<Stamped<Body>>,
  now: Duration,
) {
  proved require not inbox.saved.has(message.id) and tracks(self, inbox, [])
  claim tracks(self, inbox, [])
  claim every id in inbox.held { not is_ready(inbox, inbox.saved[id]) }
  claim saves(old inbox, inbox, message) and extends(old inbox, inbox)
  claim every id in inbox.held {
    (old inbox.held).has(id) or (id == message.id and not is_ready(old inbox, message.body))
  }

  claim if is_ready(old inbox, message.body) {
    goes_next(old inbox, inbox, message)
  } else {
    identical(inbox.handed, old inbox.handed)
  }

  // This only saves time.
  if inbox.order is :any and message.body.names().is_empty() and @waiters.is_empty() {
    inbox.pass_through(message)
    return
  }

  var woken = Heap<Waiter>()
  place = inbox.handed.size + inbox.held.size
  woken.push(Waiter { id: message.id, place, since: now }, arrived_first)
  inbox.save(message)
  spec arrived = inbox
  spec var before = woken.items()
  while woken.pop(arrived_first) is some(waiter) {
    invariant tracks(self, inbox, woken.items()) and before == woken.items()
    invariant identical(inbox.saved, arrived.saved) and identical(inbox.retired, arrived.retired)
    invariant identical(inbox.journal, arrived.journal) and extends(old inbox, inbox)
    invariant every id in inbox.held { arrived.held.has(id) }
    invariant if inbox.held.has(message.id) {
      identical(inbox, arrived)
        and woken.items().all(other => other.id == message.id)
        and (woken.size > 0 or not is_ready(old inbox, message.body))
    } else {
      is_ready(old inbox, message.body) and goes_next(old inbox, inbox, message)
    }

    prove tracks(self, inbox, woken.items() + [waiter]) by {
      order_is_ignored(self, inbox, before, woken.items() + [waiter])
    }

    if inbox.first_gap(waiter.id, waiter.cleared) is some(gap) {
      spec unparked = self
      parked = Waiter { ..waiter, cleared: gap }
      name = inbox.journal[waiter.id].names()[gap]
      @park(parked, name)
      proof parking_tracks(unparked, self, inbox, woken.items(), waiter, parked, name)
    } else {
      spec asleep = self
      spec holding = inbox
      spec others = woken.items()
      inbox.hand_over(waiter.id)
      if waiter.id != message.id { @waits.push(now - waiter.since) }
      @wake(waiter.id, edit woken)
      proof waking_tracks(asleep, self, holding, inbox, others, woken.items(), waiter)
    }

    spec before = woken.items()
  }
}

fn Backlog.park(edit self, waiter: Waiter, name: MessageId) {
  claim parks(old self, self, waiter, name)

  @waiters.get_or_insert(name, []).push(waiter)
}

fn Backlog.wake(edit self, name: MessageId, edit woken: Heap<Waiter>) {
  claim wakes(old self, self, old woken.items(), woken.items(), name)

  waiters = @waiters.swap_remove(name) else return
  for at, waiter in waiters {
    invariant is_permutation(woken.items(), old woken.items() + waiters[..at])

    woken.push(waiter, arrived_first)
  }
}

// What follows are the terms that the claims above use.

spec fn waiting_for(backlog: Backlog, name: MessageId) -> [Waiter] {
  if backlog.waiters.get(name) is some(list) { list[..] } else { [] }
}

spec fn copies(waiters: [Waiter], id: MessageId) -> Int { waiters.count(waiter => waiter.id == id) }

spec fn is_held<Body>(inbox: Inbox<Body>, waiter: Waiter) -> Bool {
  inbox.held.has(waiter.id) and is_clear_to(inbox, waiter.id, waiter.cleared)
}

// This is the first of the waiter's names that hasn't been handed over.
spec fn is_blocked<Body>(inbox: Inbox<Body>, waiter: Waiter, name: MessageId) -> Bool {
  is_held(inbox, waiter)
    and inbox.saved[waiter.id].names().get(waiter.cleared) == name
    and not is_handed(inbox, name)
}

// Each held message has just one waiter, which has been woken or else is blocked.
pub spec fn tracks<Body>(backlog: Backlog, inbox: Inbox<Body>, woken: [Waiter]) -> Bool {
  (every waiter in woken { is_held(inbox, waiter) })
    and (every name: MessageId {
      every waiter in waiting_for(backlog, name) { is_blocked(inbox, waiter, name) }
    })
    and (every name: MessageId, id: MessageId {
      copies(woken, id) + copies(waiting_for(backlog, name), id) <= 1
    })
    and every id in inbox.held {
      copies(woken, id) > 0 or any name: MessageId { copies(waiting_for(backlog, name), id) > 0 }
    }
}

spec fn parks(before: Backlog, after: Backlog, waiter: Waiter, name: MessageId) -> Bool {
  waiting_for(after, name) == waiting_for(before, name) + [waiter] and every other: MessageId {
    other == name or waiting_for(after, other) == waiting_for(before, other)
  }
}

spec fn wakes(
  before: Backlog,
  after: Backlog,
  was: [Waiter],
  woken: [Waiter],
  name: MessageId,
) -> Bool {
  is_permutation(woken, was + waiting_for(before, name))
    and waiting_for(after, name).is_empty()
    and every other: MessageId {
      other == name or waiting_for(after, other) == waiting_for(before, other)
    }
}

proof fn order_is_ignored<Body>(
  backlog: Backlog,
  inbox: Inbox<Body>,
  woken: [Waiter],
  shuffled: [Waiter],
) {
  require tracks(backlog, inbox, woken) and is_permutation(shuffled, woken)
  claim tracks(backlog, inbox, shuffled)
}

// Parking a woken waiter on its first gap loses track of nothing.
proof fn parking_tracks<Body>(
  before: Backlog,
  after: Backlog,
  inbox: Inbox<Body>,
  woken: [Waiter],
  waiter: Waiter,
  parked: Waiter,
  name: MessageId,
) {
  require tracks(before, inbox, woken + [waiter]) and parks(before, after, parked, name)
  require parked.id == waiter.id and is_blocked(inbox, parked, name)
  claim tracks(after, inbox, woken)

  prove every id: MessageId {
    copies(woken + [waiter], id) == copies(woken, id) + Int(id == waiter.id)
  }

  prove every other: MessageId, id: MessageId {
    copies(waiting_for(after, other), id)
      == copies(waiting_for(before, other), id) + Int(id == waiter.id and other == name)
  }
}

// A message can only be waiting for one name.
proof fn waits_once<Body>(
  backlog: Backlog,
  inbox: Inbox<Body>,
  id: MessageId,
  a: MessageId,
  b: MessageId,
) {
  require every name: MessageId {
    every waiter in waiting_for(backlog, name) { is_blocked(inbox, waiter, name) }
  }

  claim a == b
    or copies(waiting_for(backlog, a), id) == 0
    or copies(waiting_for(backlog, b), id) == 0
}

// Nor does handing its message over, and waking all that were waiting for that.
proof fn waking_tracks<Body>(
  before: Backlog,
  after: Backlog,
  holding: Inbox<Body>,
  inbox: Inbox<Body>,
  others: [Waiter],
  woken: [Waiter],
  waiter: Waiter,
) {
  require tracks(before, holding, others + [waiter])
    and wakes(before, after, others, woken, waiter.id)
  require identical(inbox.saved, holding.saved)
  require every id: MessageId {
    inbox.held.has(id) == (holding.held.has(id) and id != waiter.id)
  }

  claim tracks(after, inbox, woken)

  spec freed = waiting_for(before, waiter.id)
  prove every id: MessageId {
    copies(others + [waiter], id) == copies(others, id) + Int(id == waiter.id)
  }

  prove every id: MessageId { copies(woken, id) == copies(others, id) + copies(freed, id) }
  prove copies(others, waiter.id) == 0
  prove every name: MessageId { copies(waiting_for(before, name), waiter.id) == 0 }
  prove every other in others { other.id != waiter.id and is_held(inbox, other) }
  prove every name: MessageId {
    every other in waiting_for(before, name) { other.id != waiter.id and is_held(inbox, other) }
  }

  prove every other in woken { is_held(inbox, other) }
  prove every name: MessageId, id: MessageId {
    copies(woken, id) + copies(waiting_for(after, name), id) <= 1
  } by {
    waits_once(before, holding, id, name, waiter.id)
  }
}
