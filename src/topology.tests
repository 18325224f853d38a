import random

test "a mesh has a ring, the degree that was asked for, and no link from a server to itself" (
  seed: u8,
) {
  var rng = random.new(seed)
  for servers in 3..10 {
    for degree in 2..servers {
      lists = neighbor_lists(servers, mesh(servers, degree, edit rng).keys())
      expect lists.sum(list => list.size) == servers * degree / 2 * 2
      for id, list in lists { expect list.has((id + 1) % servers) and not list.has(id) }
    }
  }
}
