// Decides when each held message is handed over. Each one waits for a single name at a time, so a
// hand-over only looks at those that were waiting for it. Like the inbox, this outlasts a crash.
import ./inbox { Inbox }
import ./wire { Message, MessageId, Stamped }

type Waiter {
  id: MessageId,
  place: Size,  // Its place in the order of arrival.
  since: Duration,
  cleared: Size = 0,  // This many of its first names are known to have been handed over.
}

fn arrived_first(a: Waiter, b: Waiter) -> Bool { a.place < b.place }

pub type Backlog {
  waiters: Map<MessageId, List<Waiter>> = Map(),  // By the name that they're waiting for.
  pub readonly waits: List<Duration> = [],        // One for each held message that was handed over.
}

pub fn Backlog.new() -> Backlog { Backlog {} }

// Saves a new message, and then hands over all that's ready.
pub fn Backlog.admit<Body: Copy + Owned>(
  edit self,
  edit inbox: Inbox<Body>,
  message: Message<Stamped<Body>>,
  now: Duration,
) {
  proved require not inbox.journal.has(message.id)

  // This only saves time.
  if inbox.order is :any and message.body.names().is_empty() and inbox.held.is_empty() {
    inbox.pass_through(message)
    return
  }

  var woken = Heap<Waiter>()
  woken.push(Waiter { id: message.id, place: inbox.journal.size, since: now }, arrived_first)
  inbox.save(message)
  while woken.pop(arrived_first) is some(waiter) {
    if inbox.first_gap(waiter.id, waiter.cleared) is some(gap) {
      name = inbox.journal[waiter.id].names()[gap]
      @waiters.get_or_insert(name, []).push(Waiter { ..waiter, cleared: gap })
      continue
    }

    inbox.hand_over(waiter.id)
    if waiter.id != message.id { @waits.push(now - waiter.since) }
    if @waiters.swap_remove(waiter.id) is some(next) {
      for other in next { woken.push(other, arrived_first) }
    }
  }
}
