const first = MessageId { origin: 9, number: 1 }
const second = MessageId { origin: 9, number: 2 }

fn new_node() -> Node<Text> { Node.new(0, [1, 2, 3]) }

fn message(id: MessageId) -> Message<Text> { Message { id, body: "setting {id.number}" } }

fn full(to: NodeId, id: MessageId) -> Send<Text> { Send { to, packet: :full(message(id)) } }

test "a new message is delivered, and flooded to the other neighbors" {
  var node = new_node()
  step = node.receive(1, :full(message(first)))
  expect step.delivery == message(first)
  expect step.sends == [full(2, first), full(3, first)]
}

test "a node numbers its own messages, and delivers them too" {
  var node = new_node()
  for number in 1..=2 {
    id = MessageId { origin: 0, number }
    step = node.publish("setting {number}")
    expect step.delivery == message(id)
    expect step.sends == [full(1, id), full(2, id), full(3, id)]
  }
}

test "a duplicate isn't delivered, and its link carries announcements from then on" {
  var node = new_node()
  _ = node.receive(1, :full(message(first)))
  expect node.receive(2, :full(message(first))) == Step { sends: [signal(2, :prune, first)] }
  expect node.receive(1, :full(message(second))).sends
    == [signal(2, :announce, second), full(3, second)]
}

test "a prune demotes the sender's end too" {
  var node = new_node()
  _ = node.receive(1, :full(message(first)))
  _ = node.receive(3, :signal(:prune, first))
  expect node.receive(1, :full(message(second))).sends
    == [full(2, second), signal(3, :announce, second)]
}
