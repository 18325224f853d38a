// Runs servers over the simulated network, on a simulated clock. A seed always gives the same run.
import random
import ./fleet { whole_tree, works }
import ./inbox { is_among_first, past_comes_first }
import ./link { Interval }
import ./network { Network }
import ./node { Alarm, Step, shows }
import ./publishers { Publishers, has_no_list, knows_who_runs }
import ./scenario { BodySize, Event, Scenario }
import ./server {
  Input, Server, has_saved, runs, shows_only_saved, switched_link, trusts, waits_for,
}
import ./settling { Settling, is_waiting }
import ./tally { Tallies, count_handed, count_published, count_received, count_sent }
import ./topology { Group, Pair }
import ./tree { Tree }
import ./watch { Watch, is_all_touched, is_current, misses_no_change, touched_server_may_change }
import ./wire { MessageId, NodeId, Stamped }

// A packet on its way, or an alarm that has yet to ring.
type Pending { at: Duration, order: Int, to: NodeId, input: Input<BodySize> }

// At one instant, packets come before alarms, so one at the very end of a wait is in time.
fn is_sooner(a: Pending, b: Pending) -> Bool {
  if a.at != b.at { return a.at < b.at }
  (a.input is :alarm(_), a.order) < (b.input is :alarm(_), b.order)
}

// What came of an event, where the event itself doesn't say.
pub type Effect = published(MessageId) | trimmed(dropped: Int, kept: Int)

pub type Simulation {
  pub readonly now: Duration = 0s,
  pub readonly servers: List<Server<BodySize>>,
  pub readonly network: Network,
  pub readonly tallies: Tallies = Map(),
  agenda: Heap<Pending> = Heap(),
  scheduled: Int = 0,
  patience: Interval,
  // Each of these spares one job from going through the whole run, and has to be told of changes.
  publishers: Publishers,
  settling: Settling = Settling(),
  watch: Watch? = none,  // This is none if nobody is looking at the tree.
}
  claim every index, server in @servers { server.id == index }
  claim is_heap(@agenda.items(), is_sooner)

  // No server is ever wrong to think that a neighbor has a message, and no packet in flight lies.
  claim every server in @servers {
    every peer: NodeId, id: MessageId { not trusts(server, peer, id) or has(@servers, peer, id) }
  }

  claim every pending in @agenda.items() { is_true(@servers, pending.input) }

  // No server has retired, or dropped, a message that one of its neighbors has yet to get.
  claim every server in @servers {
    every peer: NodeId, id: MessageId {
      if server.inbox.retired.has(id) and server.neighbors.has(peer) { has(@servers, peer, id) }
    }
  }

  // Every copy of a message has the body and the names that its publisher gave it.
  claim every server in @servers {
    every id, body in server.inbox.saved { is_genuine(@servers, id, body) }
  }

  // The list of running servers is never stale, and nor is the watch's tree.
  claim knows_who_runs(@publishers, @servers)
  claim if @watch is some(watch) { misses_no_change(watch, @servers, @network.cut) }

pub fn Simulation.new(scenario: Scenario) -> Simulation {
  // The run gets the scenario's own links and settings.
  claim result.network.latencies == scenario.latencies
    and identical(result.network.loss, scenario.loss)
    and result.network.jitter == scenario.jitter

  claim result.servers.size == scenario.servers
  claim every server in result.servers { server.node?.timing == scenario.timing }
  claim every server in result.servers { server.inbox.order == scenario.order }

  // Events and time keep this true. It's not the type's claim, since `finish` drops the alarms.
  claim is_armed(result)

  packets = random.stream(scenario.seed, 1)
  network =
    Network.new(scenario.servers, scenario.latencies, scenario.loss, scenario.jitter, packets)
  Simulation {
    servers: List.filled_by(
      scenario.servers,
      id => Server.new(id, network.neighbors[id], scenario.timing, scenario.order),
    ),
    network,
    publishers: Publishers(random.stream(scenario.seed, 2)),
    patience: scenario.timing.patience,
  }
}

// Runs all of a scenario's events, and then finishes.
pub fn Simulation.run(edit self, scenario: Scenario) -> Bool {
  claim if result { has_spread(self) }

  for timed in scenario.events {
    @run_until(timed.at)
    @apply(timed.event)
  }

  @finish(scenario.settle)
}

// Makes an event happen now.
pub fn Simulation.apply(edit self, event: Event) -> ignorable Effect? {
  claim if is_armed(old self) { is_armed(self) }
  claim if event is not :trim(_) { Server.trim never called }

  match event {
    :publish(chosen, size) => {
      origin = try (chosen else @publishers.choose(@servers))
      return :published(try @publish(origin, size))
    }
    :crash(group) => for id in group.first..=group.last { @crash(id) }
    :restart(group) => for id in group.first..=group.last { @restart(id) }
    :trim(group) => return @trim(group)
    :cut(a, b) => {
      pairs = @network.cut_between(a, b)
      @watch?.touch(pairs)
    }
    :heal(a, b) => {
      pairs = @network.heal_between(a, b)
      @watch?.touch(pairs)
    }
    :loss(share) => @network.loss = share
    :show | :inbox(_) => {}
  }

  none
}

pub fn Simulation.run_until(edit self, time: Duration) {
  require time >= @now
  claim before Simulation.carry_out(run) { run.now <= time }
  claim Server.trim never called
  claim if is_armed(old self) { is_armed(self) }

  while @agenda.peek() is some(next) and next.at <= time {
    invariant if is_armed(old self) { is_armed(self) }

    @dispatch(@agenda.pop(is_sooner) else panic("the agenda has a next item"))
  }

  @now = time
}

// Runs until nothing is left to spread, or for at most `limit`. Returns false if that ran out.
pub fn Simulation.finish(edit self, limit: Duration) -> Bool {
  require limit >= 0s
  claim Server.trim never called
  claim if result { has_spread(self) }

  // Nothing is sent, or counted as sent, after the limit, unless the run had settled by then.
  claim before Simulation.carry_out(run) {
    run.now <= old @now + limit
      or any Simulation.is_settled(checked) returned true { checked.now <= old @now + limit }
  }

  claim never uses Network.transit except [Simulation.carry_out]
  claim never uses count_sent except [Simulation.carry_out]

  deadline = @now + limit
  @settling.begin(@servers)
  var has_settled = @is_settled()
  while not has_settled and @now < deadline {
    invariant @now <= deadline
    invariant if has_settled {
      any Simulation.is_settled(checked) returned true { checked.now <= deadline }
    }

    // The run is checked once every `patience`, but only if something has happened.
    quiet = (@agenda.peek()?.at else deadline) - @now
    @run_until(min(@now + max(quiet.round_up(@patience), @patience), deadline))

    // Both checks ask the same question. The quick one spares a long `settle` from looking at the
    // whole run each time, but only the whole look is proved, so that has the last word.
    has_settled = @settling.seems_settled(@servers, @network, @now) and @is_settled()
  }

  // Alarms would ring forever for a neighbor that's gone, so only the packets in flight are
  // finished. That leaves each one counted as arrived or lost. If time ran out, none is answered.
  while @agenda.pop(is_sooner) is some(pending) {
    if pending.input is not :packet(_, _) { continue }
    if has_settled { @dispatch(pending) } else { _ = @take_in(pending) }
  }

  @is_settled()
}

pub fn Simulation.tree(self) -> Tree { whole_tree(@servers, @network) }

// Call this before `look` or `seen`.
pub fn Simulation.start_watching(edit self) { @watch = Watch(@servers, @network) }

// Brings `seen` up to date. Returns what it was before, or none if the tree hasn't changed.
pub fn Simulation.look(edit self) -> Tree? {
  require @watch is not none
  claim @watch is some(watch) and is_current(watch.seen, @servers, @network.cut, [])
  claim old @watch is some(before) and @watch is some(after) and match result {
    some(earlier) => identical(earlier, before.seen) and earlier != after.seen
    none => after.seen == before.seen
  }

  @watch?.look(@servers, @network)
}

// Returns the tree as of the last `look`.
pub fn Simulation.seen(self) -> read Tree { @watch?.seen else panic("the tree is being watched") }

// Looks at the whole run, to see that every message has been confirmed over every link that works.
// A body may also be on its way over one that has just failed.
fn Simulation.is_settled(self) -> Bool {
  claim if result { has_spread(self) }

  if @agenda.unordered().any(pending => pending.input is :packet(_, :full(_))) { return false }
  @servers.all(server => {
    node = server.node else return true
    node.links.all((peer, link) => not is_waiting(@servers, @network, node.id, peer, link))
  })
}

fn Simulation.publish(edit self, origin: NodeId, size: BodySize) -> MessageId? {
  claim if is_armed(old self) { is_armed(self) }

  step = try @servers[origin].handle(:publish(size), @now)
  message = step.delivery else panic("a node delivers its own messages")
  count_published(edit @tallies, message, @servers[origin].neighbors.size, @now)
  @carry_out(origin, step)
  message.id
}

fn Simulation.crash(edit self, id: NodeId) {
  claim if is_armed(old self) { is_armed(self) }

  if @servers[id].is_running() { @forget_who_runs() }
  @servers[id].crash()
}

fn Simulation.restart(edit self, id: NodeId) {
  claim if is_armed(old self) { is_armed(self) }

  if not @servers[id].is_running() { @forget_who_runs() }
  @watch?.touch(@servers[id].neighbors.map(peer => Pair(id, peer)))
  spec before = @servers
  step = @servers[id].restart(@now)
  prove every other: NodeId { other == id or runs(@servers, other) == runs(before, other) }
  prove if @watch is some(watch) { misses_no_change(watch, @servers, @network.cut) } by {
    if @watch is some(noted) {
      touched_server_may_change(noted, before, @servers, @network.cut, id)
    }
  }

  @carry_out(id, step)
}

// Call this just before a server starts or stops.
fn Simulation.forget_who_runs(edit self) {
  claim has_no_list(@publishers) and if @watch is some(watch) { is_all_touched(watch) }

  @publishers.forget_who_runs()
  @watch?.touch_everything()
}

fn Simulation.trim(edit self, group: Group) -> Effect {
  claim if is_armed(old self) { is_armed(self) }

  // No packet is sent.
  claim identical(@agenda, old @agenda) and identical(@tallies, old @tallies)

  var dropped = 0, kept = 0
  for id in group.first..=group.last {
    count = @servers[id].trim() else continue
    dropped += count
    kept += @servers[id].inbox.journal.size
  }

  :trimmed(dropped, kept)
}

fn Simulation.dispatch(edit self, pending: Pending) {
  proved require is_true(@servers, pending.input) and misses_no_packet(self, pending)
  claim every id: NodeId, alarm: Alarm {
    if is_forgotten(self, id, alarm) {
      is_forgotten(old self, id, alarm) and not rings(pending, id, alarm)
    }
  }

  if @take_in(pending) is some(step) { @carry_out(pending.to, step) }
}

// Gives a server its packet or alarm. Returns what it would do next, or none if it's down.
fn Simulation.take_in(edit self, pending: Pending) -> Step<Stamped<BodySize>>? {
  proved require is_true(@servers, pending.input) and misses_no_packet(self, pending)
  claim @now == pending.at
  claim if result is some(step) {
    pending.to < @servers.size and shows_only_saved(@servers[pending.to], step)
  }

  @now = pending.at
  handed_before = @servers[pending.to].inbox.handed.size
  step = try @servers[pending.to].handle(pending.input, @now)
  if switched_link(pending.input, step) is some(peer) { @watch?.touch([Pair(pending.to, peer)]) }
  if step.delivery is not none { @settling.note_new_message(pending.to) }

  server = @servers[pending.to]
  if pending.input is :packet(_, :full(message)) {
    count_received(edit @tallies, message.id, step.delivery is not none, server.neighbors.size)
  }

  count_handed(edit @tallies, server.inbox.handed[handed_before..], @now)
  step
}

fn Simulation.carry_out(edit self, id: NodeId, step: Step<Stamped<BodySize>>) {
  proved require id < @servers.size and shows_only_saved(@servers[id], step)
  claim identical(@servers, old @servers)
  claim every alarm in step.alarms { is_set(self, id, alarm) }
  claim keeps_alarms(old self, self)

  for send in step.sends {
    count_sent(edit @tallies, send.packet)
    if @network.transit(id, send.to) is some(delay) {
      if send.packet is :full(_) { @settling.note_body_sent(@now + delay) }
      @schedule(@now + delay, send.to, :packet(id, send.packet))
    }
  }

  for alarm in step.alarms { @schedule(alarm.at, id, :alarm(alarm.task)) }
}

fn Simulation.schedule(edit self, at: Duration, to: NodeId, input: Input<BodySize>) {
  proved require is_true(@servers, input)
  claim keeps_alarms(old self, self)
  claim if input is :alarm(task) { is_set(self, to, Alarm { at, task }) }

  @scheduled += 1
  @agenda.push(Pending { at, order: @scheduled, to, input }, is_sooner)
}

// With `order causal`, if a publisher had handed over one message before another of its own, then
// every server that hands over the second has handed over the first before it.
pub proof fn order_is_causal(
  simulation: Simulation,
  publisher: NodeId,
  earlier: Size,
  own: Size,
  receiver: NodeId,
  place: Size,
) {
  require publisher < simulation.servers.size and receiver < simulation.servers.size

  spec source = simulation.servers[publisher].inbox
  spec inbox = simulation.servers[receiver].inbox

  require source.order is :causal
  require earlier < own < source.handed.size and source.handed[own].id.origin == publisher
  require place < inbox.handed.size and inbox.handed[place].id == source.handed[own].id

  claim is_among_first(inbox.handed, place, source.handed[earlier].id)

  past_comes_first(source, own, inbox, place, earlier)
}

// What follows are the terms that the claims above use.

spec fn has(servers: [Server<BodySize>], owner: NodeId, id: MessageId) -> Bool {
  owner < servers.size and servers[owner].inbox.saved.has(id)
}

spec fn is_genuine(servers: [Server<BodySize>], id: MessageId, body: Stamped<BodySize>) -> Bool {
  id.origin < servers.size and has_saved(servers[id.origin], id, body)
}

// If this is a packet, its sender has whatever it shows, and any body is as it was published.
spec fn is_true(servers: [Server<BodySize>], input: Input<BodySize>) -> Bool {
  :packet(from, packet) = input else return true
  (every id: MessageId { not shows(packet, id) or has(servers, from, id) })
    and if packet is :full(message) { is_genuine(servers, message.id, message.body) }
}

// If this is an alarm, every packet that arrives by its time has been taken in.
spec fn misses_no_packet(simulation: Simulation, pending: Pending) -> Bool {
  pending.input is not :alarm(_) or every other in simulation.agenda.items() {
    other.input is not :packet(_, _) or pending.at < other.at
  }
}

spec fn rings(pending: Pending, id: NodeId, alarm: Alarm) -> Bool {
  pending.to == id
    and pending.at == alarm.at
    and pending.input is :alarm(task)
    and task == alarm.task
}

spec fn is_set(simulation: Simulation, id: NodeId, alarm: Alarm) -> Bool {
  simulation.agenda.items().any(pending => rings(pending, id, alarm))
}

spec fn keeps_alarms(before: Simulation, after: Simulation) -> Bool {
  every id: NodeId, alarm: Alarm { not is_set(before, id, alarm) or is_set(after, id, alarm) }
}

// This server would wait for the alarm forever.
spec fn is_forgotten(simulation: Simulation, id: NodeId, alarm: Alarm) -> Bool {
  id < simulation.servers.size
    and waits_for(simulation.servers[id], alarm)
    and not is_set(simulation, id, alarm)
}

// Every running server's searches and reminders have their alarms on the agenda.
spec fn is_armed(simulation: Simulation) -> Bool {
  every id: NodeId, alarm: Alarm { not is_forgotten(simulation, id, alarm) }
}

// Each server's messages have reached every neighbor to which it has a working link.
spec fn has_spread(simulation: Simulation) -> Bool {
  every server in simulation.servers {
    every peer in server.neighbors {
      not works(simulation.servers, simulation.network, server.id, peer)
        or every id, _ in server.inbox.saved { has(simulation.servers, peer, id) }
    }
  }
}
