// Reads a scenario: a network, and the events to run over it. README.md describes the format.
import random
import time
import ./inbox { Order }
import ./link { Interval, Timing }
import ./network { Percent, random_duration }
import ./topology { Group, Pair, links_between, mesh, neighbor_lists }
import ./wire { NodeId }

// A simulated body is nothing but its size in bytes.
pub type BodySize = u32

pub type Event =
  | publish(NodeId?, BodySize)  // With no id, any running server will do.
  | crash(Group)
  | restart(Group)
  | trim(Group)
  | cut(Group, Group)
  | heal(Group, Group)
  | loss(Percent)
  | show
  | inbox(NodeId)

pub data Timed { at: Duration, event: Event, line: Int }

pub data Scenario {
  servers: Size,
  latencies: Map<Pair, Duration>,
  jitter: Duration,
  loss: Percent,
  seed: u64,
  timing: Timing,
  order: Order,
  settle: Duration,     // The longest that the run may go on after the last event.
  events: List<Timed>,  // These are in order of time, and then of line.
}

pub data Mistake { line: Int, message: Text }

// A Mistake whose line isn't known yet.
type Problem { message: Text }

// Far below where a Duration saturates, so that adding a delay always moves the clock.
const max_duration = 100 * 365 * 24h

// These keep a slip of the finger from using up the machine's memory.
const max_servers = 100_000
const max_mesh_links = 1_000_000
const max_events = 1_000_000

// What the lines have said so far.
type Draft {
  servers: Size,
  links: Map<Pair, Duration?> = Map(),
  mesh_degree: Size? = none,
  latency: (Duration, Duration) = (5ms, 20ms),
  jitter: Duration = 0s,
  loss: Percent = 0.0,
  seed: u64 = 1,
  patience: Interval? = none,
  retry: Interval? = none,
  backoff: Duration = 20s,
  settle: Duration = 60s,
  order: Order = :any,
  settings_seen: Set<Text> = Set(),
  events: List<Timed> = [],
}
  claim @servers <= max_servers and @events.size <= max_events
  claim if @mesh_degree is some(degree) { @servers * degree / 2 <= max_mesh_links }

pub fn parse(text: Str) -> Scenario {
  // No scenario is oversized, and no oversized mesh is even begun.
  claim if succeeds {
    result.servers <= 100_000 and result.events.size <= 1_000_000
  }

  claim before mesh(servers, degree) { servers * degree / 2 <= 1_000_000 }

  var draft: Draft? = none
  for index, whole_line in text.lines() {
    line = index + 1
    words = whole_line.cut('#').0.words().list()
    if words.is_empty() { continue }
    {
      if edit draft is some(started) { started.add_line(words, line) } else { draft = start(words) }
    } catch problem {
      fail Mistake { line, message: problem.message }
    }
  }

  finish(draft else fail Mistake { line: 1, message: "a scenario begins with `servers COUNT`" })
}

fn start(words: [Str]) -> Draft {
  ["servers", count] = words else fail problem("a scenario begins with `servers COUNT`")
  Draft { servers: parse_number(count, 1, max_servers), settings_seen: Set.of(["servers"]) }
}

fn Draft.add_line(edit self, words: [Str], line: Int) {
  match words {
    ["at", when, ..] => @add_events(parse_duration(when), words[2..], line)
    ["link", a, b] => @add_link(a, b, none)
    ["link", a, b, latency] => @add_link(a, b, parse_duration(latency))
    else => @add_setting(words)
  }
}

fn Draft.add_link(edit self, a: Str, b: Str, latency: Duration?) {
  pair = Pair(@parse_id(a), @parse_id(b))
  if pair.low == pair.high { fail problem("a server can't be linked to itself") }
  if @links.has(pair) { fail problem("there's already a link {pair.label()}") }
  @links[pair] = latency
}

fn Draft.add_setting(edit self, words: [Str]) {
  if not @settings_seen.add(words[0]) { fail problem("`{words[0]}` is already set") }
  match words {
    ["mesh", degree] => @mesh_degree = @parse_degree(degree)
    ["latency", fixed] => @latency = (parse_duration(fixed), parse_duration(fixed))
    ["latency", low, high] => {
      @latency = (parse_duration(low), parse_duration(high))
      if @latency.0 > @latency.1 { fail problem("the lower latency comes first") }
    }
    ["jitter", length] => @jitter = parse_duration(length)
    ["loss", share] => @loss = parse_percent(share)
    ["seed", seed] => @seed = seed.to_u64() else fail expected("a whole number", seed)
    ["patience", length] => @patience = parse_interval(length)
    ["retry", length] => @retry = parse_interval(length)
    ["backoff", length] => @backoff = parse_duration(length)
    ["settle", length] => @settle = parse_duration(length)
    ["order", word] => @order = Order.from_name(word) else fail expected("`any` or `causal`", word)
    else => fail expected("a setting, `link A B` or `at TIME EVENT`", words.join(" "))
  }
}

fn Draft.add_events(edit self, at: Duration, words: [Str], line: Int) {
  [.., "times", times, "every", interval] = words else {
    event = @parse_event(words)
    @check_room(1)
    @events.push(Timed { at, event, line })
    return
  }

  event = @parse_event(words[..words.size - 4])
  count = parse_number(times, 1, max_events)
  @check_room(count)
  gap = parse_duration(interval)
  if at + gap * (count - 1) > max_duration { fail problem("the last one is over 100 years away") }
  for index in 0..count { @events.push(Timed { at: at + gap * index, event, line }) }
}

fn Draft.check_room(self, new_events: Size) {
  if @events.size + new_events > max_events {
    fail problem("a scenario may have at most {max_events.with_commas()} events, counting repeats")
  }
}

fn Draft.parse_event(self, words: [Str]) -> Event {
  match words {
    ["publish", "any", size] => :publish(none, parse_size(size))
    ["publish", id, size] => :publish(@parse_id(id), parse_size(size))
    ["crash", group] => :crash(@parse_group(group))
    ["restart", group] => :restart(@parse_group(group))
    ["trim", group] => :trim(@parse_group(group))
    ["cut", a, b] => :cut(@parse_group(a), @parse_group(b))
    ["heal", a, b] => :heal(@parse_group(a), @parse_group(b))
    ["loss", share] => :loss(parse_percent(share))
    ["show"] => :show
    ["inbox", id] => :inbox(@parse_id(id))
    else => fail expected("an event, such as `publish 0 1000` or `cut 0 1`", words.join(" "))
  }
}

// Draws the random links and latencies, and fills in the timing that suits them.
fn finish(take draft: Draft) -> Scenario {
  var rng = random.stream(draft.seed, 0), latencies = Map<Pair, Duration>()
  var links = take draft.links
  if draft.mesh_degree is some(degree) {
    for pair in mesh(draft.servers, degree, edit rng) {
      if not links.has(pair) { links[pair] = none }
    }
  }

  (low, high) = draft.latency
  for pair, given in links {
    latencies[pair] = given else random_duration(edit rng, low, high)
  }

  var events = take draft.events
  check_links(events, draft.servers, latencies)
  events.sort_by(timed => timed.at)

  slowest_trip = (latencies.values().max() else 0s) + draft.jitter
  retry = draft.retry else (slowest_trip * 2 + 10ms)
  Scenario {
    servers: draft.servers,
    latencies,
    jitter: draft.jitter,
    loss: draft.loss,
    seed: draft.seed,
    timing: Timing { patience: draft.patience else (retry * 10), retry, backoff: draft.backoff },
    order: draft.order,
    settle: draft.settle,
    events,
  }
}

// Refuses the first cut or heal that names no link. Each two groups are checked just once.
fn check_links(events: [Timed], servers: Size, latencies: Map<Pair, Duration>) {
  var first_lines = Map<(Group, Group), Int>()
  for timed in events {
    if timed.event is :cut(a, b) | :heal(a, b) { _ = first_lines.get_or_insert((a, b), timed.line) }
  }

  if first_lines.is_empty() { return }
  neighbors = neighbor_lists(servers, latencies.keys())
  for (a, b), line in first_lines {
    if links_between(neighbors, latencies, a, b, one_will_do: true).is_empty() {
      fail Mistake { line, message: "there's no link between {a.label()} and {b.label()}" }
    }
  }
}

fn Draft.parse_degree(self, word: Str) -> Size {
  if @servers < 3 { fail problem("a mesh needs at least 3 servers") }
  degree = parse_number(word, 2, @servers - 1)
  if @servers * degree / 2 > max_mesh_links {
    fail problem("a mesh may have at most {max_mesh_links.with_commas()} links")
  }

  degree
}

fn Draft.parse_id(self, word: Str) -> NodeId { parse_number(word, 0, @servers - 1) }

fn Draft.parse_group(self, word: Str) -> Group {
  (first, last) = word.cut_text("..")
  group = Group { first: @parse_id(first), last: @parse_id(last else first) }
  if group.first > group.last { fail expected("the lower server first", word) }
  group
}

fn parse_size(word: Str) -> BodySize { u32(parse_number(word, 0, Int(u32.max_value()))) }

fn parse_number(word: Str, low: Size, high: Int) -> Size {
  if word.to_int() is some(number) and low <= number <= high { return number }
  fail expected("a number from {low} to {high}", word)
}

fn parse_duration(word: Str) -> Duration {
  if time.parse_duration(word) is some(length) and 0s <= length <= max_duration { return length }
  fail expected("a time from 0s to 100y, such as 250ms", word)
}

fn parse_interval(word: Str) -> Interval {
  Interval.of(parse_duration(word)) else fail expected("a time above zero", word)
}

fn parse_percent(word: Str) -> Percent {
  if word.strip_suffix("%")?.to_float() is some(number) and Percent.of(number) is some(share) {
    return share
  }

  fail expected("a share from 0% to 100%", word)
}

fn problem(message: Str) -> Problem { Problem { message } }

fn expected(what: Str, found: Str) -> Problem { problem("expected {what}, but found `{found}`") }
