// What holds after any faults.
import ../fleet { is_working }
import ../scenario { BodySize, parse }
import ../simulation { Simulation, next_due, only }
import ../topology { Group, Pair }
import ../wire { MessageId }
import ./storms { Gap, Happening, live_through }

test "an event affects just the servers and links that it names" (happenings: List<Happening>) {
  var simulation = Simulation.new(parse("servers 6\nmesh 5"))
  var is_up = [true; 6], has_restarted = [false; 6], is_cut = [[false; 6]; 6]
  for happening in happenings {
    event = happening.event(1)
    simulation.apply(event)
    match event {
      :crash(group) | :restart(group) => for id in group.first..=group.last {
        is_up[id] = event is :restart(_)
        has_restarted[id] = is_up[id]
      }
      :cut(a, b) | :heal(a, b) => for one in a.first..=a.last {
        for other in b.first..=b.last {
          is_cut[one][other] = event is :cut(_, _)
          is_cut[other][one] = event is :cut(_, _)
        }
      }
      else => {}
    }

    for id, server in simulation.servers {
      expect (server.node is not none) == is_up[id]
      for peer in server.neighbors {
        expect simulation.network.is_cut(Pair(id, peer)) == is_cut[id][peer]
        expect (server.node?.links[peer].role == :spare) == has_restarted[id]
      }
    }
  }
}

// What each server's application has been given, where a body's size tells it from the others.
fn sizes_handed(simulation: Simulation) -> List<List<BodySize>> {
  simulation.servers.map(server => server.inbox.handed.map(message => message.body).sorted())
}

test "whatever stays down or cut, connected servers end up with the same messages" (
  seed: u8,
  history: List<(Gap, Happening)>,
) {
  var simulation = live_through(seed, history).0
  expect simulation.finish(10m)
  handed = sizes_handed(simulation)
  for pair, _ in simulation.network.latencies {
    if is_working(simulation.servers, simulation.network, pair) {
      expect handed[pair.low] == handed[pair.high]
    }
  }
}

test "whatever stays down or cut, bodies soon stop being sent to it" (
  seed: u8,
  history: List<(Gap, Happening)>,
) {
  var simulation = live_through(seed, history).0
  simulation.apply(:loss(0.0))

  // In the first round, each server finds out which of its neighbors are gone.
  for round in 0..2 {
    var ids = List<MessageId>()
    for origin in 0..6 {
      if simulation.apply(:publish(origin, 100)) is some(:published(id)) { ids.push(id) }
    }

    simulation.run_until(simulation.now + 10s)
    if round > 0 { expect ids.all(id => simulation.tallies[id].lost() == 0) }
  }
}

test "once all is mended, every server has been handed each published message exactly once" (
  seed: u8,
  history: List<(Gap, Happening)>,
) {
  (lived, published) = live_through(seed, history)
  var simulation = lived
  everyone = Group { first: 0, last: 5 }
  simulation.apply(:heal(everyone, everyone))
  for id in 0..6 {
    if not simulation.servers[id].is_running() { simulation.apply(:restart(only(id))) }
  }

  expect simulation.finish(10m)
  expect sizes_handed(simulation) == List.filled(6, published)

  // Each delivery was counted once, and no body arrived that hadn't been sent.
  for _, tally in simulation.tallies { expect tally.delays.size == 5 and tally.lost() >= 0 }

  // With nothing left to spread, the nodes fall silent.
  simulation.run_until(simulation.now + 1m)
  expect next_due(simulation) is none
}
