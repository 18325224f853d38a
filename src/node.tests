const first = MessageId { origin: 9, number: 1 }
const second = MessageId { origin: 9, number: 2 }

fn new_node() -> Node<Text> {
  Node.new(0, [1, 2, 3], Timing { patience: 100ms, retry: 30ms, backoff: 1s })
}

fn message(id: MessageId) -> Message<Text> { Message { id, body: "setting {id.number}" } }

fn full(to: NodeId, id: MessageId) -> Send<Text> { Send { to, packet: :full(message(id)) } }

test "a new message is delivered, and flooded to the other neighbors" {
  var node = new_node()
  step = node.receive(1, :full(message(first)), 0s)
  expect step.delivery == message(first)
  expect step.sends == [signal(1, :confirm, first), full(2, first), full(3, first)]
}

test "a node numbers its own messages, and delivers them too" {
  var node = new_node()
  for number in 1..=2 {
    id = MessageId { origin: 0, number }
    step = node.publish("setting {number}", 0s)
    expect step.delivery == message(id)
    expect step.sends == [full(1, id), full(2, id), full(3, id)]
  }
}

test "a duplicate isn't delivered, and its link carries announcements from then on" {
  var node = new_node()
  _ = node.receive(1, :full(message(first)), 0s)
  expect node.receive(2, :full(message(first)), 0s) == Step { sends: [signal(2, :prune, first)] }
  expect node.receive(1, :full(message(second)), 0s).sends
    == [signal(1, :confirm, second), signal(2, :announce, second), full(3, second)]
}

test "a prune demotes the sender's end too" {
  var node = new_node()
  _ = node.receive(1, :full(message(first)), 0s)
  _ = node.receive(3, :signal(:prune, first), 0s)
  expect node.receive(1, :full(message(second)), 0s).sends
    == [signal(1, :confirm, second), full(2, second), signal(3, :announce, second)]
}

// Returns a node that has the first message, and whose links are all spare.
fn pruned_node() -> Node<Text> {
  var node = new_node()
  _ = node.receive(1, :full(message(first)), 0s)
  for peer in 1..=3 { _ = node.receive(peer, :signal(:prune, first), 0s) }
  node
}

test "a node asks its announcers in turn until the message comes" {
  var node = pruned_node()
  expect node.receive(2, :signal(:announce, second), 1s)
    == Step { alarms: [Alarm { at: 1100ms, task: :ask(second) }] }
  for peer in [3, 2, 1, 3] {
    expect node.receive(peer, :signal(:announce, second), 1s) == Step {}
  }

  var now = 1100ms
  for peer in [2, 3, 1, 2, 3] {
    expect node.wake(:ask(second), now - 1us) == Step {}
    step = node.wake(:ask(second), now)
    now += 30ms
    expect step.sends == [signal(peer, :graft, second)]
    expect step.alarms == [Alarm { at: now, task: :ask(second) }]
    expect node.links[peer].role == :branch
  }

  expect node.receive(3, :full(message(second)), now).delivery == message(second)
  expect node.wake(:ask(second), now) == Step {}
}

test "a message that comes in time promotes no spare link" {
  var node = pruned_node()
  _ = node.receive(2, :signal(:announce, second), 1s)
  _ = node.receive(1, :full(message(second)), 1099ms)
  expect node.wake(:ask(second), 1100ms) == Step {}
  expect node.links[2].role == :spare
}

test "a new body promotes the link that brought it, and no other" {
  var node = pruned_node()
  _ = node.receive(1, :full(message(second)), 1s)
  own = MessageId { origin: 0, number: 1 }
  expect node.publish("setting 1", 2s).sends
    == [full(1, own), signal(2, :announce, own), signal(3, :announce, own)]
}

test "a graft gets the message, and later ones come whole too" {
  var node = pruned_node()
  expect node.receive(2, :signal(:graft, first), 1s).sends == [full(2, first)]
  expect node.receive(1, :full(message(second)), 2s).sends
    == [signal(1, :confirm, second), full(2, second), signal(3, :announce, second)]
}

test "an announcer is told when the message has come, and isn't sent it" {
  var node = new_node()
  _ = node.receive(1, :full(message(first)), 0s)
  expect node.receive(2, :signal(:announce, first), 0s).sends == [signal(2, :confirm, first)]

  _ = node.receive(2, :signal(:announce, second), 0s)
  expect node.receive(1, :full(message(second)), 0s).sends
    == [signal(1, :confirm, second), signal(2, :confirm, second), full(3, second)]
}

test "a message is announced again until the neighbor confirms it" {
  var node = new_node()
  expect node.receive(1, :full(message(first)), 0s).alarms
    == [Alarm { at: 30ms, task: :remind(2) }, Alarm { at: 30ms, task: :remind(3) }]
  _ = node.receive(1, :full(message(second)), 20ms)

  // The second message is too recent to be overdue.
  step = node.wake(:remind(2), 30ms)
  expect step.sends == [signal(2, :announce, first)]
  expect step.alarms == [Alarm { at: 60ms, task: :remind(2) }]

  _ = node.receive(2, :signal(:confirm, first), 50ms)
  expect node.wake(:remind(2), 60ms).sends == [signal(2, :announce, second)]
  _ = node.receive(2, :signal(:confirm, second), 80ms)
  expect node.wake(:remind(2), 90ms) == Step {}
}

test "a silent neighbor is demoted, and gets one number at a time until it answers" {
  var node = new_node()
  for id in [first, second] { _ = node.receive(1, :full(message(id)), 0s) }
  both: List<Send<Text>> = [signal(2, :announce, first), signal(2, :announce, second)]
  for now in [30ms, 60ms, 90ms] { expect node.wake(:remind(2), now).sends == both }

  for now in [120ms, 220ms] {
    step = node.wake(:remind(2), now)
    expect step.sends == [signal(2, :announce, first)]
    expect step.alarms == [Alarm { at: now + 100ms, task: :remind(2) }]
    expect node.links[2].role == :spare
  }

  _ = node.receive(2, :signal(:graft, first), 300ms)
  expect node.wake(:remind(2), 320ms).sends == both
}

test "a silent announcer is still asked, and its answer promotes its link" {
  var node = new_node()
  _ = node.receive(1, :full(message(first)), 0s)
  _ = node.receive(2, :signal(:announce, second), 0s)
  for now in [30ms, 60ms, 90ms, 120ms] { _ = node.wake(:remind(2), now) }

  expect node.wake(:ask(second), 130ms).sends == [signal(2, :graft, second)]
  expect node.links[2].role == :spare
  _ = node.receive(2, :full(message(second)), 150ms)
  expect node.links[2].role == :branch
}

test "a branch that announces a message is asked at once, and then takes its turn" {
  var node = pruned_node()
  for peer in [1, 3] { _ = node.receive(peer, :signal(:graft, first), 0s) }
  _ = node.receive(2, :signal(:announce, second), 1s)
  expect node.receive(1, :signal(:announce, second), 1010ms) == Step {
    sends: [signal(1, :graft, second)],
    alarms: [Alarm { at: 1040ms, task: :ask(second) }],
  }

  // One request at a time is enough.
  for peer in [1, 3] {
    expect node.receive(peer, :signal(:announce, second), 1020ms) == Step {}
  }

  for (now, peer) in [(1040ms, 2), (1070ms, 1), (1100ms, 3)] {
    expect node.wake(:ask(second), now).sends == [signal(peer, :graft, second)]
  }
}

test "a reminder announces every message that's overdue, however many there are" {
  ids = List.filled_by(each(1, 51, 3000), index => MessageId { origin: 9, number: index + 1 })
  var node = new_node()
  for id in ids { _ = node.receive(1, :full(message(id)), 0s) }
  announcements: List<Send<Text>> = ids.map(id => signal(2, :announce, id))
  expect node.wake(:remind(2), 30ms).sends == announcements
}

test "an announcer whose link has since become a branch is asked as soon as it repeats itself" {
  var node = pruned_node()
  _ = node.receive(2, :signal(:announce, second), 1s)
  _ = node.receive(2, :signal(:graft, first), 1010ms)
  expect node.receive(2, :signal(:announce, second), 1020ms).sends == [signal(2, :graft, second)]
}

test "an announcer that's asked at once isn't asked again before those that were waiting" {
  var node = pruned_node()
  for peer in 1..=3 { _ = node.receive(peer, :signal(:announce, second), 1s) }
  _ = node.receive(1, :signal(:graft, first), 1010ms)
  expect node.receive(1, :signal(:announce, second), 1020ms).sends == [signal(1, :graft, second)]
  for (now, peer) in [(1050ms, 2), (1080ms, 3), (1110ms, 1)] {
    expect node.wake(:ask(second), now).sends == [signal(peer, :graft, second)]
  }
}

test "any packet that shows a message ends its reminders, but a request doesn't" {
  var node = new_node()
  _ = node.receive(1, :full(message(first)), 0s)
  packet: Packet<Text> = each(
    :full(message(first)),
    :signal(:announce, first),
    :signal(:confirm, first),
    :signal(:prune, first),
  )
  _ = node.receive(2, packet, 1ms)
  _ = node.receive(3, :signal(:graft, first), 1ms)
  expect node.wake(:remind(2), 1s) == Step {}
  expect node.wake(:remind(3), 1s).sends == [signal(3, :announce, first)]
}

test "a body that's sent on a new branch brings that link's reminder forward" {
  var node = pruned_node()
  for peer in 2..=3 { _ = node.wake(:remind(peer), 30ms) }
  _ = node.publish("setting 1", 1s)
  _ = node.receive(2, :signal(:graft, first), 1s)
  expect node.publish("setting 2", 1010ms).alarms == [Alarm { at: 1040ms, task: :remind(2) }]
}

// Rings this task's alarm each time that it's set, and returns the waits from one to the next.
fn ring(edit node: Node<Text>, task: Task, from: Duration, times: Int) -> List<Duration> {
  var now = from, waits = List<Duration>()
  for _ in 0..times {
    step = node.wake(task, now)
    if step.sends.size != 1 or step.alarms.size != 1 { panic("it sends one packet, and goes on") }
    waits.push(step.alarms[0].at - now)
    now = step.alarms[0].at
  }

  waits
}

fn ten_of_each(waits: [Duration]) -> List<Duration> {
  waits.flat_map(wait => List.filled(10, wait))
}

test "the wait doubles after every ten requests, whoever is asked, up to `backoff`" {
  var node = pruned_node()
  for peer in 1..=each(1, 3) { _ = node.receive(peer, :signal(:announce, second), 1s) }
  expect ring(edit node, :ask(second), 1100ms, 80)
    == ten_of_each([30ms, 60ms, 120ms, 240ms, 480ms, 960ms, 1s, 1s])
}

// Returns a node that has asked servers 1 and 2 by turns, 21 times. It asks 2 next, at 2120ms.
fn node_with_slow_search() -> Node<Text> {
  var node = pruned_node()
  for peer in 1..=2 { _ = node.receive(peer, :signal(:announce, second), 1s) }
  _ = ring(edit node, :ask(second), 1100ms, 21)
  node
}

test "any announcement of a message brings its requests back to full pace, in the same order" {
  var node = node_with_slow_search()
  expect node.receive(each(1..=3), :signal(:announce, second), 2010ms)
    == Step { alarms: [Alarm { at: 2040ms, task: :ask(second) }] }
  expect node.wake(:ask(second), 2040ms).sends == [signal(2, :graft, second)]
  expect ring(edit node, :ask(second), 2070ms, 10) == List.filled(9, 30ms) + [60ms]
}

test "an announcement doesn't put off a request that's nearly due, but starts the count again" {
  var node = node_with_slow_search()
  expect node.receive(1, :signal(:announce, second), each(2090ms, 2119ms)) == Step {}
  expect ring(edit node, :ask(second), 2120ms, 20) == ten_of_each([30ms, 60ms])
}

test "other packets from an announcer leave its message's requests as slow as they were" {
  var node = node_with_slow_search()
  third = MessageId { origin: 9, number: 3 }
  _ = node.receive(1, :signal(each(Signal.all), each(first, third)), 2010ms)
  expect node.wake(:ask(second), 2119ms) == Step {}
  expect ring(edit node, :ask(second), 2120ms, 1) == [120ms]
}

// Returns a node whose server 2 has ignored three reminders. The next is due at 120ms.
fn node_with_silent_link() -> Node<Text> {
  var node = new_node()
  _ = node.receive(1, :full(message(first)), 0s)
  _ = ring(edit node, :remind(2), 30ms, 3)
  node
}

test "the wait doubles after every ten reminders of one number, up to `backoff`" {
  var node = node_with_silent_link()
  expect ring(edit node, :remind(2), 120ms, 60) == ten_of_each([100ms, 200ms, 400ms, 800ms, 1s, 1s])
}

// Returns a node that has sent server 2 one number 21 times. The next is due at 3520ms.
fn node_with_slow_link() -> Node<Text> {
  var node = node_with_silent_link()
  _ = ring(edit node, :remind(2), 120ms, 21)
  node
}

test "a new message is announced to a silent neighbor, and neither counts nor hurries a reminder" {
  var node = node_with_slow_link()
  step = node.receive(1, :full(message(second)), 3200ms)
  expect step.sends.has(signal(2, :announce, second)) and step.alarms.is_empty()
  expect ring(edit node, :remind(2), 3520ms, 10) == List.filled(9, 400ms) + [800ms]
}

test "any packet from a silent neighbor brings its reminders back to full pace" {
  var node = node_with_slow_link()
  packet: Packet<Text> = each(:full(message(second)), :signal(each(Signal.all), second))
  expect node.receive(2, packet, 3200ms).alarms.has(Alarm { at: 3300ms, task: :remind(2) })

  usual = if node.links[2].role is :branch { 30ms } else { 100ms }
  expect ring(edit node, :remind(2), 3300ms, 14)
    == List.filled(3, usual) + ten_of_each([100ms]) + [200ms]
}

test "a packet doesn't put off a reminder that's nearly due, but starts the count again" {
  var node = node_with_slow_link()
  expect node.receive(2, :signal(:prune, second), each(3420ms, 3519ms)) == Step {}
  expect ring(edit node, :remind(2), 3520ms, 14) == List.filled(13, 100ms) + [200ms]
}

test "a packet doesn't hurry a reminder whose wait hadn't grown, even if it's beyond `patience`" {
  var node: Node<Text> = Node.new(0, [1, 2], Timing { patience: 10ms, retry: 1s, backoff: 20s })
  _ = node.receive(1, :full(message(first)), 0s)
  reminders = each(0..=3)
  _ = ring(edit node, :remind(2), 1s, reminders)
  expect node.receive(2, :signal(:confirm, second), reminders * 1s + 1ms) == Step {}
}

test "a trim retires a message once every neighbor has shown that it has it" {
  var node = new_node()
  _ = node.receive(2, :signal(:announce, first), 0s)
  _ = node.receive(1, :full(message(first)), 0s)
  _ = node.receive(3, :signal(:graft, first), 0s)
  expect node.trim().is_empty()

  _ = node.receive(3, :signal(each(Signal.announce, Signal.confirm, Signal.prune), first), 0s)
  expect node.trim() == Set.of([first])
  expect node.bodies.is_empty()
}

test "a retired message is confirmed, and a late copy is a duplicate, but it's never sent" {
  var node = pruned_node()
  _ = node.trim()
  expect node.receive(2, :signal(:graft, first), 1s) == Step {}
  expect node.links[2].role == :branch
  expect node.receive(2, :signal(:announce, first), 1s)
    == Step { sends: [signal(2, :confirm, first)] }
  expect node.receive(2, :full(message(first)), 1s) == Step { sends: [signal(2, :prune, first)] }
  expect node.links[2].role == :spare
}
