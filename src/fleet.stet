// What can be seen of all the servers and the network between them, at one moment.
import ./network { Network }
import ./scenario { BodySize }
import ./server { Server }
import ./topology { Pair }

// Whether both ends of a link are running, and it isn't cut.
pub fn is_working(servers: [Server<BodySize>], network: Network, pair: Pair) -> Bool {
  servers[pair.low].is_running() and servers[pair.high].is_running() and not network.is_cut(pair)
}
