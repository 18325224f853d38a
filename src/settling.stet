// Tells whether a run has settled: no body is on its way, and every message has been confirmed over
// every link that works.
import ./fleet { is_working }
import ./link { Link }
import ./network { Network }
import ./scenario { BodySize }
import ./server { Server }
import ./topology { Pair }
import ./wire { NodeId }

// Whether this end of a link is waiting for a confirmation that can come.
pub fn is_waiting(
  servers: [Server<BodySize>],
  network: Network,
  id: NodeId,
  peer: NodeId,
  link: Link,
) -> Bool {
  not link.unconfirmed.is_empty() and is_working(servers, network, Pair(id, peer))
}

// A quick check that goes on from where it last stopped, so that it needn't look at the whole run.
// That only works once the events are over. A link that isn't waiting then stays so until its
// server gets a new message.
pub type Settling {
  last_body_at: Duration = 0s,  // No body that has been sent arrives later than this.
  // The servers that may be waiting for a confirmation, each with the first link that may be.
  unchecked: Map<NodeId, Size> = Map(),
}

pub fn Settling.new() -> Settling { Settling {} }

// Call this after the last event.
pub fn Settling.begin(edit self, servers: [Server<BodySize>]) {
  @unchecked = Map.of(servers, server => (server.id, 0))
}

pub fn Settling.note_body_sent(edit self, arrives_at: Duration) {
  @last_body_at = max(@last_body_at, arrives_at)
}

pub fn Settling.note_new_message(edit self, server: NodeId) { @unchecked[server] = 0 }

pub fn Settling.seems_settled(
  edit self,
  servers: [Server<BodySize>],
  network: Network,
  now: Duration,
) -> Bool {
  if now < @last_body_at { return false }
  while not @unchecked.is_empty() {
    id = @unchecked.key_at(@unchecked.size - 1)
    if first_waiting(servers, network, id, @unchecked[id]) is some(place) {
      @unchecked[id] = place
      return false
    }

    @unchecked.swap_remove(id)
  }

  true
}

// Returns the position of a server's first link that's waiting, from `start` on.
fn first_waiting(servers: [Server<BodySize>], network: Network, id: NodeId, start: Size) -> Size? {
  node = try servers[id].node
  for place in start..node.links.size {
    peer = node.links.key_at(place)
    if is_waiting(servers, network, id, peer, node.links.value_at(place)) { return place }
  }

  none
}
