// What a server has saved, and what it has handed to its application. It outlasts a crash.
//
// A message is *saved* from when it first enters the journal, and *held* from then until it's
// *handed over*. It's *retired* once a trim finds that every neighbor has it, and the node then
// never sends or announces it. It's *dropped* from the journal by the first trim that finds it both
// retired and handed over.
import ./wire { Message, MessageId, Stamped }

// This only decides whether a server's own messages have names.
pub type Order = any | causal

pub type Inbox<Body> {
  pub readonly order: Order,
  pub readonly journal: Map<MessageId, Stamped<Body>> = Map(),  // In order of arrival.
  pub readonly handed: List<Message<Body>> = [],  // All that the application has been given.
  pub readonly held: Set<MessageId> = Set(),  // Saved, but not yet handed over.
  frontier: Set<MessageId> = Set(),  // Those that the next message will name.
  pub readonly retired: Set<MessageId> = Set(),  // Some may not have been dropped yet.
  // All that has ever been in the journal.
  pub readonly saved: ProofOnly<SpecMap<MessageId, Stamped<Body>>> =
    proof_only(SpecMap<MessageId, Stamped<Body>>()),
}
  // A message that was saved is in the journal, just as it was, until it's dropped.
  claim every id: MessageId { @saved.has(id) == (@journal.has(id) or @retired.has(id)) }
  claim every id, body in @journal { identical(@saved[id], body) }

  // The application is never handed the same message twice, even after a restart.
  claim every later in 0..@handed.size {
    every earlier in 0..later { @handed[earlier].id != @handed[later].id }
  }

  // Each message that was saved has been handed over or is held, and not both. A held one stays in
  // the journal.
  claim every message in @handed { @saved.has(message.id) and not @held.has(message.id) }
  claim every id in @held { @journal.has(id) }
  claim every id, _ in @saved { @held.has(id) or @handed.any(message => message.id == id) }

  // Each body is saved just as it was handed over.
  claim every message in @handed { identical(@saved[message.id].content, message.body) }

  // No message is handed over before one that it names.
  claim every later in 0..@handed.size {
    every name in @saved[@handed[later].id].names() { is_among_first(@handed, later, name) }
  }

  // The next message will name just those that were handed over, and that none of the others names.
  claim every id: MessageId {
    @frontier.has(id) == (@order is :causal and is_handed(self, id) and not is_named(self, id))
  }

pub fn Inbox.new<Body>(order: Order) -> Inbox<Body> { Inbox { order } }

// Gives a body that's about to be published its names.
pub fn Inbox.stamp<Body>(self, take content: Body) -> Stamped<Body> {
  claim identical(result.content, old content)
  claim has_right_names(self, result)

  Stamped(content, sorted_ids(@frontier))
}

// Does the work of `save` and then `hand_over`, when there's no order to keep.
pub fn Inbox.pass_through<Body: Copy + Owned>(edit self, message: Message<Stamped<Body>>) {
  proved require not @saved.has(message.id)
  proved require @order is :any and message.body.names().is_empty()
  claim extends(old self, self) and saves(old self, self, message) and identical(@held, old @held)
  claim identical(@handed, old @handed + [Message { id: message.id, body: message.body.content }])

  @journal[message.id] = message.body
  @saved = proof_only(@saved.with_entry(message.id, message.body))
  @handed.push(Message { id: message.id, body: message.body.content })
}

// The message is held until `hand_over` is called for it.
pub fn Inbox.save<Body: Copy + Owned>(edit self, message: Message<Stamped<Body>>) {
  proved require not @saved.has(message.id)
  claim saves(old self, self, message) and identical(@handed, old @handed)
  claim every id: MessageId { @held.has(id) == ((old @held).has(id) or id == message.id) }

  @journal[message.id] = message.body
  @saved = proof_only(@saved.with_entry(message.id, message.body))
  @held.add(message.id)
}

// Returns the position of a message's first name that hasn't been handed over, from `start` on.
pub fn Inbox.first_gap<Body>(self, id: MessageId, start: Size) -> Size? {
  proved require @journal.has(id) and is_clear_to(self, id, start)
  claim match result {
    some(gap) => is_clear_to(self, id, gap)
      and @saved[id].names().get(gap) is some(name)
      and not is_handed(self, name)
    none => is_ready(self, @saved[id])
  }

  names = @journal[id].names()
  for at in start..names.size {
    if @lacks(names[at]) or @held.has(names[at]) { return at }
  }

  none
}

pub fn Inbox.hand_over<Body: Copy + Owned>(edit self, id: MessageId) {
  proved require @held.has(id) and is_ready(self, @saved[id])
  claim identical(@journal, old @journal) and extends(old self, self)
  claim identical(@saved, old @saved) and identical(@retired, old @retired)
  claim identical(@handed, old @handed + [Message { id, body: @journal[id].content }])
  claim every other: MessageId { @held.has(other) == ((old @held).has(other) and other != id) }

  @held.swap_remove(id)
  body = @journal[id]
  @handed.push(Message { id, body: body.content })
  if @order is :causal {
    remove_all(edit @frontier, body.names())
    @frontier.add(id)
  }

  prove not is_named(old self, id) and not body.names().has(id)
  prove every other: MessageId {
    is_named(self, other) == (is_named(old self, other) or body.names().has(other))
  }
}

// Notes what the node has just retired, and drops all that it can. Returns how many it dropped.
pub fn Inbox.trim<Body>(edit self, retiring: Set<MessageId>) -> Size {
  proved require every id in retiring { @journal.has(id) }
  claim every id: MessageId {
    @retired.has(id) == ((old @retired).has(id) or retiring.has(id))
  }

  claim every id: MessageId {
    @journal.has(id) == ((old @journal).has(id) and (@held.has(id) or not @retired.has(id)))
  }

  claim only_drops(old self, self)

  size_before = @journal.size
  @retired.add_all(retiring)
  @journal.retain((id, _) => @held.has(id) or not @retired.has(id))
  size_before - @journal.size
}

// Returns the part of the journal that a restarted node gets.
pub fn Inbox.unretired<Body: Copy + Owned>(self) -> Map<MessageId, Stamped<Body>> {
  if @retired.is_empty() { return @journal }  // This only saves time.
  @journal.filter((id, _) => not @retired.has(id))
}

pub fn Inbox.held_by_arrival<Body>(self) -> List<MessageId> {
  @journal.keys().filter(id => @held.has(id))
}

// Returns the messages that the server lacks, and that a held one names.
pub fn Inbox.awaited<Body>(self) -> List<MessageId> {
  var lacking = Set<MessageId>()
  for id in @held {
    for name in @journal[id].names() {
      if @lacks(name) { lacking.add(name) }
    }
  }

  sorted_ids(lacking)
}

fn Inbox.lacks<Body>(self, id: MessageId) -> Bool { not @journal.has(id) and not @retired.has(id) }

fn remove_all(edit ids: Set<MessageId>, unwanted: [MessageId]) {
  claim every id: MessageId { ids.has(id) == ((old ids).has(id) and not unwanted.has(id)) }

  for id in unwanted { ids.swap_remove(id) }
}

fn sorted_ids(ids: Set<MessageId>) -> List<MessageId> {
  claim every id: MessageId { result.has(id) == ids.has(id) }

  ids.keys().sorted_by(id => (id.origin, id.number))
}

// What follows are the terms that the claims use.

pub spec fn is_handed<Body>(inbox: Inbox<Body>, id: MessageId) -> Bool {
  inbox.saved.has(id) and not inbox.held.has(id)
}

pub spec fn is_ready<Body>(inbox: Inbox<Body>, body: Stamped<Body>) -> Bool {
  every name in body.names() { is_handed(inbox, name) }
}

// This many of a saved message's first names have been handed over.
pub spec fn is_clear_to<Body>(inbox: Inbox<Body>, id: MessageId, count: Int) -> Bool {
  inbox.saved.get(id) is some(body)
    and count <= body.names().size
    and every at in 0..count { is_handed(inbox, body.names()[at]) }
}

pub spec fn is_among_first<Body>(handed: [Message<Body>], count: Int, id: MessageId) -> Bool {
  any at in 0..handed.size { at < count and handed[at].id == id }
}

// A message that has been handed over names this one.
spec fn is_named<Body>(inbox: Inbox<Body>, id: MessageId) -> Bool {
  any other, body in inbox.saved { not inbox.held.has(other) and body.names().has(id) }
}

// With `order causal`, the body names all that was handed over, less any that another of those
// names.
pub spec fn has_right_names<Body>(inbox: Inbox<Body>, body: Stamped<Body>) -> Bool {
  every id: MessageId {
    body.names().has(id)
      == (inbox.order is :causal and is_handed(inbox, id) and not is_named(inbox, id))
  }
}

// The journal has gained this message, and is otherwise as it was.
pub spec fn saves<Body>(
  before: Inbox<Body>,
  after: Inbox<Body>,
  message: Message<Stamped<Body>>,
) -> Bool {
  after.saved.has(message.id)
    and identical(after.retired, before.retired)
    and (every id: MessageId {
      after.journal.has(id) == (before.journal.has(id) or id == message.id)
    })
    and identical(after.saved[message.id], message.body)
    and (every id, body in before.saved {
      after.saved.has(id) and identical(after.saved[id], body)
    })
    and every id, _ in after.saved { before.saved.has(id) or id == message.id }
}

pub spec fn only_drops<Body>(before: Inbox<Body>, after: Inbox<Body>) -> Bool {
  after.order == before.order
    and identical(after.saved, before.saved)
    and identical(after.handed, before.handed)
    and identical(after.held, before.held)
    and identical(after.frontier, before.frontier)
}

// The record of hand-overs has only been added to.
pub spec fn extends<Body>(before: Inbox<Body>, after: Inbox<Body>) -> Bool {
  after.order == before.order
    and before.handed.size <= after.handed.size
    and identical(after.handed[..before.handed.size], before.handed[..])
}

// This message was the next to be handed over, and any that came after it had been held.
pub spec fn goes_next<Body>(
  before: Inbox<Body>,
  after: Inbox<Body>,
  message: Message<Stamped<Body>>,
) -> Bool {
  next = before.handed.size
  next < after.handed.size
    and after.handed[next].id == message.id
    and identical(after.handed[next].body, message.body.content)
    and every later in next + 1..after.handed.size { before.held.has(after.handed[later].id) }
}

// Each message that was handed over before this one can be reached from it by following names.
pub spec fn covers<Body>(inbox: Inbox<Body>, at: Int) -> Bool {
  at < inbox.handed.size and every earlier in 0..at {
    any later in earlier + 1..at + 1 { names(inbox, later, earlier) }
  }
}

// One message in the record of hand-overs names another.
spec fn names<Body>(inbox: Inbox<Body>, later: Int, earlier: Int) -> Bool {
  inbox.handed.get(later) is some(namer)
    and inbox.handed.get(earlier) is some(named)
    and inbox.saved.get(namer.id) is some(body)
    and body.names().has(named.id)
}

// The second inbox has kept all that the first had.
pub spec fn keeps<Body>(before: Inbox<Body>, after: Inbox<Body>) -> Bool {
  extends(before, after)
    and every id, body in before.saved { after.saved.has(id) and identical(after.saved[id], body) }
}

pub proof fn saving_keeps_journal<Body>(
  before: Inbox<Body>,
  after: Inbox<Body>,
  message: Message<Stamped<Body>>,
) {
  require saves(before, after, message)
  claim every id, body in before.journal {
    after.journal.has(id) and identical(after.journal[id], body)
  }
}

pub proof fn still_covers<Body>(before: Inbox<Body>, after: Inbox<Body>) {
  require keeps(before, after)
  claim every at in 0..before.handed.size {
    if covers(before, at) { covers(after, at) }
  }
}

// An earlier message is named by the new one, or else by one that was handed over after it.
pub proof fn right_names_cover<Body>(
  before: Inbox<Body>,
  after: Inbox<Body>,
  message: Message<Stamped<Body>>,
) {
  require before.order is :causal and has_right_names(before, message.body)
  require extends(before, after)
    and saves(before, after, message)
    and goes_next(before, after, message)
  claim covers(after, before.handed.size)

  spec at = before.handed.size
  prove every earlier in 0..at {
    any later in earlier + 1..at + 1 { names(after, later, earlier) }
  } by {
    spec id = before.handed[earlier].id
    if before.handed.find_where(other => before.saved[other.id].names().has(id)) is some(later) {
      prove is_among_first(before.handed, later, id)
    } else {
      prove not is_named(before, id)
    }
  }
}

// Whoever hands over a message that covers its publisher's past has handed over that past first.
pub proof fn past_comes_first<Body>(
  publisher: Inbox<Body>,
  at: Int,
  receiver: Inbox<Body>,
  place: Int,
  earlier: Int,
) {
  require 0 <= earlier < at and covers(publisher, at)
  require 0 <= place < receiver.handed.size and receiver.handed[place].id == publisher.handed[at].id
  require every id, body in receiver.saved {
    not publisher.saved.has(id) or identical(publisher.saved[id], body)
  }

  claim is_among_first(receiver.handed, place, publisher.handed[earlier].id)
  decreases at - earlier

  prove every later in earlier + 1..at + 1 {
    if names(publisher, later, earlier) {
      is_among_first(receiver.handed, place, publisher.handed[earlier].id)
    }
  } by {
    if later < at { past_comes_first(publisher, at, receiver, place, later) }
  }
}
