import ./inbox { Order }

fn id_of(origin: Size) -> MessageId { MessageId { origin, number: 1 } }

// Each message is the first from its server, so that server's id stands for it.
fn handed_after(arrivals: [(Size, List<Size>)], order: Order = :causal) -> List<Size> {
  var backlog = Backlog.new(), inbox: Inbox<Size> = Inbox.new(order)
  for (origin, names) in arrivals {
    body = Stamped(origin, names.map(id_of))
    backlog.admit(edit inbox, Message { id: id_of(origin), body }, 0s)
  }

  inbox.handed.map(message => message.body)
}

test "a message is held until all that it names has been handed over, and not just saved" {
  expect handed_after([(3, [1, 2]), (1, []), (2, [0])]) == [1]
  expect handed_after([(3, [1, 2]), (1, []), (2, [0]), (0, [])]) == [1, 0, 2, 3]
  expect handed_after([(3, [1, 2]), (2, []), (1, [])]) == [2, 1, 3]
}

test "a message that has just become ready goes before a ready one that arrived later" {
  expect handed_after([(2, [1]), (1, [0]), (3, [0]), (4, [1]), (0, [])]) == [0, 1, 2, 3, 4]
}

type Origin = Size where it < 8

test "any arrivals are handed over as a plain search would, even if their names form a loop" (
  order: Order,
  drawn: List<(Origin, List<Origin>)>,
) {
  var arrivals = List<(Size, List<Size>)>()
  var held = List<(Size, List<Size>)>()
  var handed = List<Size>()
  for (origin, names) in drawn {
    if arrivals.any(earlier => earlier.0 == origin) { continue }
    arrival: (Size, List<Size>) = (origin, names.first_items(2).map(name => Size(name)))
    arrivals.push(arrival)
    held.push(arrival)
    while held.find_where(entry => entry.1.all(name => handed.has(name))) is some(place) {
      handed.push(held.remove(place).0)
    }

    expect handed_after(arrivals, order) == handed
  }
}
