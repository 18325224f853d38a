import ./node { Send }

fn new_server() -> Server<Text> {
  Server.new(0, [1, 2], Timing { patience: 100ms, retry: 30ms, backoff: 1s }, each(Order.all))
}

const news_id = MessageId { origin: 9, number: 1 }

fn news() -> Message<Stamped<Text>> { Message { id: news_id, body: Stamped("news", []) } }

test "a message isn't handed over again after a restart" {
  var server = new_server()
  _ = server.handle(:packet(1, :full(news())), 0s)
  server.crash()
  _ = server.restart(1s)
  _ = server.handle(:packet(2, :full(news())), 1s)
  expect server.inbox.handed == [Message { id: news_id, body: "news" }]
}

test "a server that's down takes nothing in" {
  var server = new_server()
  server.crash()
  expect server.handle(:packet(1, :full(news())), 0s) is none
  expect server.handle(:publish("mine"), 0s) is none
  expect server.inbox.handed.is_empty()
}

test "a restart doesn't reuse a message's number" {
  var server = new_server()
  _ = server.handle(:publish("before"), 0s)
  _ = server.restart(1s)
  _ = server.handle(:publish("after"), 1s)
  expect server.inbox.handed.map(message => message.id.number) == [1, 2]
}

test "a restarted server announces what it saved, and sends it when asked" {
  var server = new_server()
  _ = server.handle(:packet(1, :full(news())), 0s)
  expect server.restart(1s).alarms.map(alarm => (alarm.at, alarm.task))
    == [(1100ms, Task.remind(1)), (1100ms, Task.remind(2))]

  reminder = server.handle(:alarm(:remind(2)), 1100ms) else panic("it's running")
  expect reminder.sends == [Send { to: 2, packet: :signal(:announce, news_id) }]
  answer = server.handle(:packet(2, :signal(:graft, news_id)), 1200ms) else panic("it's running")
  expect answer.sends == [Send { to: 2, packet: :full(news()) }]
}

test "a held message survives a restart, is sent when asked for, and makes a second copy a duplicate" {
  body: Stamped<Text> = Stamped("fix", [news_id])
  fix: Message<Stamped<Text>> = Message { id: MessageId { origin: 8, number: 1 }, body }
  var server = new_server()
  _ = server.handle(:packet(1, :full(fix)), 0s)
  server.crash()
  _ = server.restart(1s)
  expect server.handle(:packet(2, :signal(:graft, fix.id)), 1s)?.sends
    == [Send { to: 2, packet: :full(fix) }]
  expect server.handle(:packet(1, :full(fix)), 1s)?.sends
    == [Send { to: 1, packet: :signal(:prune, fix.id) }]
  expect server.inbox.handed.is_empty()

  _ = server.handle(:packet(1, :full(news())), 2s)
  expect server.inbox.handed.map(message => message.body) == ["news", "fix"]
}

// Has both neighbors confirm a message, and then trims.
fn trim_confirmed(edit server: Server<Text>, id: MessageId) -> Size? {
  for peer in 1..=2 { _ = server.handle(:packet(peer, :signal(:confirm, id)), 0s) }
  server.trim()
}

test "a dropped message isn't announced, asked for or handed over again after a restart" {
  var server = new_server()
  _ = server.handle(:packet(1, :full(news())), 0s)
  expect trim_confirmed(edit server, news_id) == 1
  expect server.restart(1s).alarms.is_empty()
  expect server.handle(:packet(2, :signal(:announce, news_id)), 1s)?.sends
    == [Send { to: 2, packet: :signal(:confirm, news_id) }]
  expect server.handle(:packet(2, :full(news())), 1s)?.sends
    == [Send { to: 2, packet: :signal(:prune, news_id) }]
  expect server.inbox.handed == [Message { id: news_id, body: "news" }]
  expect server.inbox.journal.is_empty()
}

test "a restart doesn't reuse a dropped message's number" {
  var server = new_server()
  for body in ["kept", "dropped"] { _ = server.handle(:publish(body), 0s) }
  expect trim_confirmed(edit server, MessageId { origin: 0, number: 2 }) == 1
  _ = server.restart(1s)
  _ = server.handle(:publish("after"), 1s)
  expect server.inbox.handed.map(message => message.id.number) == [1, 2, 3]
}

test "a held message that every neighbor had is never offered again, and is dropped after a restart" {
  var server = new_server()
  held = MessageId { origin: 8, number: 1 }
  arrive(edit server, held, [news_id])
  expect trim_confirmed(edit server, held) == 0
  expect server.restart(1s).alarms.is_empty()
  expect server.handle(:packet(2, :signal(:graft, held)), 1s) == Step {}

  // Server 2 has shown nothing since the restart, so the message that was awaited stays.
  arrive(edit server, news_id, [])
  expect server.trim() == 1 and server.inbox.journal.keys() == [news_id]
}

test "a trim keeps held messages in their order of arrival, and none waits for a dropped one" {
  var server = new_server()
  (gap, early, late) = (
    MessageId { origin: 6, number: 1 },
    MessageId { origin: 7, number: 1 },
    MessageId { origin: 8, number: 1 },
  )
  old_ids = List.filled_by(3, index => MessageId { origin: 9, number: index + 1 })
  for id in old_ids { arrive(edit server, id, []) }
  arrive(edit server, early, [gap, news_id])
  for id in old_ids { expect trim_confirmed(edit server, id) == 1 }
  expect trim_confirmed(edit server, early) == 0

  arrive(edit server, late, [news_id, gap])
  expect server.inbox.held_by_arrival() == [early, late] and server.inbox.awaited() == [gap]
  arrive(edit server, gap, [])
  expect server.inbox.handed.map(message => message.id) == old_ids + [gap, early, late]
}

fn arrive(edit server: Server<Text>, id: MessageId, names: List<MessageId>) {
  _ = server.handle(:packet(1, :full(Message { id, body: Stamped("", names) })), 0s)
}

type Number = Int where 1 <= it <= 4
type Turn = publish | arrive(Number) | trim_own(Number) | trim_other(Number) | crash | restart

test "however it trims and restarts, a server uses each number once and hands each message over once" (
  turns: List<Turn>,
) {
  var server = new_server(), expected = List<MessageId>(), published = 0
  for turn in turns {
    is_running = server.node is not none
    match turn {
      :publish => if server.handle(:publish(""), 0s) is not none {
        published += 1
        expected.push(MessageId { origin: 0, number: published })
      }
      :arrive(number) => {
        arrive(edit server, MessageId { origin: 9, number }, [])
        if is_running { expected.push_unique(MessageId { origin: 9, number }) }
      }
      :trim_own(number) => _ = trim_confirmed(edit server, MessageId { origin: 0, number })
      :trim_other(number) => _ = trim_confirmed(edit server, MessageId { origin: 9, number })
      :crash => server.crash()
      :restart => _ = server.restart(0s)
    }

    expect server.inbox.handed.map(message => message.id) == expected
  }
}
