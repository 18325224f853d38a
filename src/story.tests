import ./scenario { parse }
import ./tree { Tree }

type Id = Int where 0 <= it < 8
type Gap = Int where 0 <= it <= 300
type Kind = publish | crash | restart | trim | cut | heal | loss

// Server `id` has a link to the next, so a cut or a heal always names one.
fn event_words(kind: Kind, id: Id, other: Id) -> Text {
  match kind {
    :publish => "publish {id} 1"
    :crash | :trim => "{kind} {id}"
    :restart => "restart {min(id, other)}..{id}"
    :cut | :heal => "{kind} {min(id, other)}..{id} {id + 1}..{max(id, other) + 1}"
    :loss => "loss {id * other * 2}%"
  }
}

// The slow model of the timeline's changes. It builds the whole tree before each event, and at the
// end. An empty line stands for an event.
fn plain_changes(scenario: Scenario) -> List<Text> {
  var simulation = Simulation.new(scenario)
  var trees: List<Tree> = [simulation.tree()]
  for timed in scenario.events {
    simulation.run_until(timed.at)
    trees.push(simulation.tree())
    simulation.apply(timed.event)
  }

  _ = simulation.finish(scenario.settle)
  trees.push(simulation.tree())

  var lines = List<Text>()
  for at in 1..trees.size {
    if trees[at] != trees[at - 1] {
      trees[at].print_changes(trees[at - 1], line => lines.push(line))
      lines.push("leaving {trees[at].describe()}")
    }

    lines.push("")
  }

  lines
}

test "through any faults, the timeline has just the changes that whole trees show" (
  seed: u8,
  history: List<(Gap, Kind, Id, Id)>,
) {
  var text = "servers 9\nmesh 4\nseed {seed}\nsettle 2s\nretry {each("15ms", "60ms")}", time = 0
  for (gap, kind, id, other) in history {
    time += gap
    text.add("\nat {time}ms {event_words(kind, id, other)}")
  }

  // These look at the tree between the faults too.
  scenario = parse("{text}\nat 0s publish 0 1\nat 0s trim 8 times 40 every 17ms")
  var simulation = Simulation.new(scenario), lines = List<Text>()
  _ = run_with_timeline(edit simulation, scenario, line => {
    words = line.words().list()
    if words.first() is some("dropped" | "added" | "leaving") { lines.push(line.trim()) }
    if words.first() is some(word) and word.contains(".") { lines.push("") }
  })

  expect lines == plain_changes(scenario)
}
