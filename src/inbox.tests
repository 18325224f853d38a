fn message(origin: Size, number: Int, names: List<MessageId>) -> Message<Stamped<Text>> {
  Message { id: MessageId { origin, number }, body: Stamped("", names) }
}

fn deliver(edit inbox: Inbox<Text>, message: Message<Stamped<Text>>) {
  inbox.save(message)
  inbox.hand_over(message.id)
}

test "a message names just the latest of those that it follows, sorted by server" {
  var inbox: Inbox<Text> = Inbox.new(:causal)
  expect inbox.stamp("").names().is_empty()

  root = message(5, 1, [])
  (left, right) = (message(10, 1, [root.id]), message(9, 1, [root.id]))
  for arrival in [root, left, right] { deliver(edit inbox, arrival) }
  expect inbox.stamp("").names() == [right.id, left.id]

  // One that's only held isn't followed.
  joined = message(5, 2, [right.id, left.id])
  inbox.save(joined)
  expect inbox.stamp("").names() == [right.id, left.id]
  inbox.hand_over(joined.id)
  expect inbox.stamp("").names() == [joined.id]
}

test "with `order any`, a message names nothing" {
  var inbox: Inbox<Text> = Inbox.new(:any)
  deliver(edit inbox, message(5, 1, []))
  expect inbox.stamp("").names().is_empty()
}

test "held messages stay in order of arrival, and each that they lack is awaited once" {
  var inbox: Inbox<Text> = Inbox.new(:causal)
  (root, two, ten, far) =
    (message(0, 1, []), message(2, 2, []), message(2, 10, []), message(11, 1, []))
  first = message(7, 1, [root.id, ten.id, far.id])
  second = message(6, 1, [two.id, first.id, far.id])
  for arrival in [root, first, second] { inbox.save(arrival) }
  inbox.hand_over(root.id)
  expect inbox.held_by_arrival() == [first.id, second.id]
  expect inbox.awaited() == [two.id, ten.id, far.id]
}
