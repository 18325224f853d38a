// Runs a scenario, and tells what happened.
import ./inbox { Inbox }
import ./report { Holding, message_table, seconds, totals }
import ./scenario { BodySize, Event, Scenario }
import ./simulation { Effect, Simulation }
import ./tree { print_list }
import ./wire { MessageId }

// A summary leaves out the events, the drawings and the row for each message.
pub type Detail = everything | summary

// The timeline's times are this wide, and what follows from each event is indented past them.
const time_width = 9
const indent = " ".repeat(time_width + 2)

pub fn tell<E>(scenario: Scenario, detail: Detail, print: fn(Str) fails E) {
  print(heading(scenario))
  var simulation = Simulation.new(scenario)
  is_settled = match detail {
    :everything => run_with_timeline(edit simulation, scenario, print)
    :summary => simulation.run(scenario)
  }

  print("")
  held = if scenario.order is :causal { holding(simulation) } else { none }
  print(totals(simulation.tallies.values(), held))
  print("tree        {simulation.tree().describe()}")
  print("outcome     {outcome(simulation, is_settled)}")
}

fn run_with_timeline<E>(
  edit simulation: Simulation,
  scenario: Scenario,
  print: fn(Str) fails E,
) -> Bool {
  print("")
  simulation.start_watching()
  for timed in scenario.events {
    simulation.run_until(timed.at)
    follow_tree(edit simulation, print)
    effect = simulation.apply(timed.event)
    print_event(timed.at, describe(timed.event, effect, simulation), print)
    if timed.event is :show { simulation.seen().draw(line => print("{indent}{line}")) }
    if timed.event is :inbox(id) { print_inbox(simulation.servers[id].inbox, print) }
  }

  is_settled = simulation.finish(scenario.settle)
  follow_tree(edit simulation, print)
  print_event(simulation.now, "the run ends", print)
  simulation.seen().draw(line => print("{indent}{line}"))
  print("")
  for row in message_table(simulation.tallies, scenario.servers).lines() { print(row) }
  is_settled
}

// Prints how the tree has changed since it was last seen, if it has.
fn follow_tree<E>(edit simulation: Simulation, print: fn(Str) fails E) {
  earlier = simulation.look() else return
  simulation.seen().print_changes(earlier, line => print("{indent}  {line}"))
  print("{indent}  leaving {simulation.seen().describe()}")
}

fn print_inbox<E>(inbox: Inbox<BodySize>, print: fn(Str) fails E) {
  print_list("{indent}handed:", inbox.handed.map(message => message.id.label()), print)
  print_list("{indent}held:", labels(inbox.held_by_arrival()), print)
  print_list("{indent}awaited:", labels(inbox.awaited()), print)
}

fn print_event<E>(at: Duration, text: Str, print: fn(Str) fails E) {
  print("{seconds(at).pad_start(time_width)}  {text}")
}

fn heading(scenario: Scenario) -> Text {
  servers = scenario.servers.with_noun("server", "servers")
  links = scenario.latencies.size.with_noun("link", "links")
  timing = "patience {scenario.timing.patience}, retry {scenario.timing.retry}"
  "{servers}, {links}, {scenario.loss}% loss, {timing}"
}

fn describe(event: Event, effect: Effect?, simulation: Simulation) -> Text {
  match event {
    :publish(chosen, size) => match (effect, chosen) {
      (some(:published(id)), _) => {
        names = simulation.servers[id.origin].inbox.journal[id].names()
        after = if names.is_empty() { "" } else { ", after {labels(names).join(" ")}" }
        "server {id.origin} publishes {id.label()}, {Int(size).with_noun("byte", "bytes")}{after}"
      }
      (_, some(origin)) => "server {origin} is down, and publishes nothing"
      (_, none) => "every server is down, so nothing is published"
    }
    :crash(group) => "crash {group.label()}"
    :restart(group) => "restart {group.label()}"
    :trim(group) => {
      some(:trimmed(dropped, kept)) = effect else panic("a trim gives its counts")
      "trim {group.label()}: {dropped.with_commas()} dropped, {kept.with_commas()} kept"
    }
    :cut(a, b) => "cut between {a.label()} and {b.label()}"
    :heal(a, b) => "heal between {a.label()} and {b.label()}"
    :loss(share) => "loss becomes {share}%"
    :show => "the tree"
    :inbox(id) => "the inbox of server {id}"
  }
}

fn labels(ids: [MessageId]) -> List<Text> { ids.map(id => id.label()) }

fn holding(simulation: Simulation) -> Holding {
  Holding {
    waits: simulation.servers.flat_map(server => copy server.backlog.waits),
    still_held: simulation.servers.sum(server => server.inbox.held.size),
  }
}

fn outcome(simulation: Simulation, is_settled: Bool) -> Text {
  behind = simulation.servers.count(server => {
    server.is_running() and server.inbox.handed.size < simulation.tallies.size
  })

  if behind == 0 { return "every running server has every message" }

  who = behind.with_noun("running server lacks", "running servers lack")
  if is_settled {
    "{who} messages that are out of reach"
  } else {
    "time ran out, and {who} messages"
  }
}
