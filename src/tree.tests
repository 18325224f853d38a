fn tree(is_running: [Bool], branches: [(NodeId, NodeId)]) -> Tree {
  Tree { is_running: copy is_running, branches: Set.of(branches.map(((a, b)) => Pair(a, b))) }
}

fn drawing(tree: Tree) -> Text {
  var lines = List<Text>()
  tree.draw(line => lines.push(line))
  lines.join("\n")
}

test "a whole tree hangs from server 0" {
  whole = tree([true; 5], [(4, 0), (0, 1), (1, 3), (2, 4)])
  expect whole.describe() == "4 branches over 5 servers"
  expect drawing(whole) == """
    0
    ├─ 1
    │  └─ 3
    └─ 4
       └─ 2
    """
}

test "a broken tree shows its pieces, its loops and who is down" {
  broken = tree([false, true, true, true, true], [(1, 2), (2, 3), (1, 3)])
  expect broken.describe() == "3 branches over 4 servers, in 2 pieces, with 1 loop"
  expect drawing(broken) == """
    1
    ├─ 2
    └─ 3
    4
    loops: 2-3
    down: 0
    """
}

test "changes are listed in order" {
  var lines = List<Text>()
  earlier = tree([true; 4], [(2, 3), (0, 1), (1, 2)])
  tree([true; 4], [(1, 2), (0, 3)]).print_changes(earlier, line => lines.push(line))
  expect lines == ["dropped 0-1 2-3", "added   0-3"]
}

test "a long list of changes goes on over more lines" {
  var lines = List<Text>()
  star = tree([true; 13], List.filled_by(12, index => (0, 12 - index)))
  star.print_changes(tree([true; 13], []), line => lines.push(line))
  expect lines == ["added   0-1 0-2 0-3 0-4 0-5 0-6 0-7 0-8 0-9 0-10", "added   0-11 0-12"]
}
