// Chooses the server for `publish any`, without going through all the servers each time.
import random { Rng }
import ./scenario { BodySize }
import ./server { Server, runs }
import ./wire { NodeId }

pub type Publishers {
  rng: Rng,
  running: List<NodeId>? = none,  // This is none until it's needed, and after it changes.
}

pub fn Publishers.new(take rng: Rng) -> Publishers { Publishers { rng } }

// Returns a random running server, or none if they're all down.
pub fn Publishers.choose(edit self, servers: [Server<BodySize>]) -> NodeId? {
  if @running is none { @running = servers.filter_map(server => server.node?.id) }
  running = @running else panic("they have just been listed")
  @rng.choice(running)
}

// Call this whenever a server starts or stops.
pub fn Publishers.forget_who_runs(edit self) { @running = none }

pub spec fn has_no_list(publishers: Publishers) -> Bool { publishers.running is none }

// If there's a list of running servers, it has just those that are running now.
pub spec fn knows_who_runs(publishers: Publishers, servers: [Server<BodySize>]) -> Bool {
  if publishers.running is some(ids) {
    every id: NodeId { ids.has(id) == runs(servers, id) }
  }
}
