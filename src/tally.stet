// What it took to spread each message, as seen from outside the nodes.
import ./scenario { BodySize }
import ./wire { MessageId, Packet, Stamped }

// Every packet is charged this much for its kind, its sender and its message's number.
const header_bytes = 16

// Each of a message's names adds this much to every copy of its body.
const name_bytes = 8

pub data Tally {
  published_at: Duration,
  size: BodySize,
  names: Size = 0,
  delays: List<Duration> = [],  // One for each delivery, apart from the publisher's own.
  bodies: Int = 0,              // All the copies that were sent, including the wasted ones.
  arrivals: Int = 0,            // The first copy that each server got, even if it's still held.
  duplicates: Int = 0,
  signals: Int = 0,
  flood_bodies: Int = 0,  // The copies that a flood would have sent from the same servers.
}

pub type Tallies = Map<MessageId, Tally>

pub fn count_sent(edit tallies: Tallies, packet: Packet<Stamped<BodySize>>) {
  match packet {
    :full(message) => tallies[message.id].bodies += 1
    :signal(_, id) => tallies[id].signals += 1
  }
}

// These were dropped by the network, or sent to a server that was down.
pub fn Tally.lost(self) -> Int { @bodies - @arrivals - @duplicates }

pub fn Tally.body_bytes(self, copies: Int) -> Int {
  copies * (header_bytes + Int(@size) + @names * name_bytes)
}

pub fn Tally.signal_bytes(self) -> Int { @signals * header_bytes }

// Everything is waste but the first copy that each server gets.
pub fn Tally.wasted_bytes(self) -> Int { @body_bytes(@bodies - @arrivals) + @signal_bytes() }
