// The broadcast tree at one moment. While it's being pruned or mended, it may have loops, or be in
// several pieces.
import ./topology { Pair, neighbor_lists }
import ./wire { NodeId }

pub data Tree {
  is_running: List<Bool>,  // For each server.
  branches: Set<Pair>,     // The working links on which either end sends bodies.
}

// A tree's branches, hung from the lowest server of each piece.
type Layout {
  roots: List<NodeId>,
  children: List<List<NodeId>>,
  loops: Set<Pair>,  // The branches that are left over.
}

fn Tree.layout(self) -> Layout {
  count = @is_running.size
  neighbors = neighbor_lists(count, @branches.keys())
  var layout = Layout { roots: [], children: List.filled(count, List<NodeId>()), loops: @branches }
  var is_placed = List.filled(count, false), queue = Deque<NodeId>()
  for root in 0..count {
    if is_placed[root] or not @is_running[root] { continue }
    layout.roots.push(root)
    is_placed[root] = true
    queue.push_back(root)
    while queue.pop_front() is some(parent) {
      for child in neighbors[parent] {
        if is_placed[child] { continue }
        is_placed[child] = true
        layout.children[parent].push(child)
        layout.loops.swap_remove(Pair(parent, child))
        queue.push_back(child)
      }
    }
  }

  layout
}

pub fn Tree.describe(self) -> Text {
  layout = @layout()
  running = @is_running.count(it_runs => it_runs)
  var text =
    "{@branches.size.with_noun("branch", "branches")} over {running.with_noun("server", "servers")}"
  if layout.roots.size > 1 { text.add(", in {layout.roots.size} pieces") }
  if layout.loops.size > 0 {
    text.add(", with {layout.loops.size.with_noun("loop", "loops")}")
  }

  text
}

// A line of the drawing that's still to come.
type Row { id: NodeId, before: Text, before_children: Text }

pub fn Tree.draw<E>(self, print: fn(Str) fails E) {
  layout = @layout()
  var rows = layout.roots.reversed().map(id => Row { id, before: "", before_children: "" })
  while rows.pop() is some(row) {
    print("{row.before}{row.id}")
    children = layout.children[row.id]
    for index, id in reverse children {
      (fork, below) = if index == children.size - 1 { ("└─ ", "   ") } else { ("├─ ", "│  ") }
      indent = row.before_children
      rows.push(Row { id, before: indent + fork, before_children: indent + below })
    }
  }

  print_list("loops:", labels(layout.loops), print)
  var down = List<Text>()
  for id, it_runs in @is_running {
    if not it_runs { down.push("{id}") }
  }

  print_list("down:", down, print)
}

pub fn Tree.print_changes<E>(self, earlier: Tree, print: fn(Str) fails E) {
  print_list("dropped", labels(earlier.branches.difference(@branches)), print)
  print_list("added  ", labels(@branches.difference(earlier.branches)), print)
}

fn labels(pairs: Set<Pair>) -> List<Text> {
  pairs.keys().sorted_by(pair => (pair.low, pair.high)).map(pair => pair.label())
}

pub fn print_list<E>(title: Str, items: [Text], print: fn(Str) fails E) {
  for row in items.chunks(10) { print("{title} {row.join(" ")}") }
}
