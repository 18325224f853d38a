// What it took to spread each message, as seen from outside the nodes.
import ./scenario { BodySize }
import ./wire { Message, MessageId, Packet, Stamped }

// Every packet is charged this much for its kind, its sender and its message's number.
const header_bytes = 16

// Each of a message's names adds this much to every copy of its body.
const name_bytes = 8

pub data Tally {
  published_at: Duration,
  size: BodySize,
  names: Size = 0,
  delays: List<Duration> = [],  // One for each delivery, apart from the publisher's own.
  bodies: Int = 0,              // All the copies that were sent, including the wasted ones.
  arrivals: Int = 0,            // The first copy that each server got, even if it's still held.
  duplicates: Int = 0,
  signals: Int = 0,
  flood_bodies: Int = 0,  // The copies that a flood would have sent from the same servers.
}

pub type Tallies = Map<MessageId, Tally>

// A flood would send the message to each of its publisher's neighbors.
pub fn count_published(
  edit tallies: Tallies,
  message: Message<Stamped<BodySize>>,
  neighbors: Size,
  now: Duration,
) {
  tallies[message.id] = Tally {
    published_at: now,
    size: message.body.content,
    names: message.body.names().size,
    flood_bodies: neighbors,
  }
}

pub fn count_sent(edit tallies: Tallies, packet: Packet<Stamped<BodySize>>) {
  match packet {
    :full(message) => tallies[message.id].bodies += 1
    :signal(_, id) => tallies[id].signals += 1
  }
}

// Counts a body that has reached a running server. A flood would send a new one on to each of that
// server's other neighbors.
pub fn count_received(edit tallies: Tallies, id: MessageId, is_new: Bool, neighbors: Size) {
  edit tally = tallies[id]
  if is_new {
    tally.arrivals += 1
    tally.flood_bodies += neighbors - 1
  } else {
    tally.duplicates += 1
  }
}

pub fn count_handed(edit tallies: Tallies, handed: [Message<BodySize>], now: Duration) {
  for message in handed {
    edit tally = tallies[message.id]
    tally.delays.push(now - tally.published_at)
  }
}

// These were lost on the network, or sent to a server that was down.
pub fn Tally.lost(self) -> Int { @bodies - @arrivals - @duplicates }

pub fn Tally.body_bytes(self, copies: Int) -> Int {
  copies * (header_bytes + Int(@size) + @names * name_bytes)
}

pub fn Tally.signal_bytes(self) -> Int { @signals * header_bytes }

// Everything is waste but the first copy that each server gets.
pub fn Tally.wasted_bytes(self) -> Int { @body_bytes(@bodies - @arrivals) + @signal_bytes() }
