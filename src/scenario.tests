fn mistake(text: Str) -> Text {
  _ = parse(text) catch e { return "{e.line}: {e.message}" }
  "none"
}

test "settings are read, around comments and blank lines" {
  scenario = parse("""
    # A line of three.
    servers 3

    link 1 0 7ms  # This one is slow.
    link 1 2
    latency 2ms
    jitter 1ms
    loss 2.5%
    seed 9
    patience 1s
    retry 40ms
    backoff 3s
    settle 5s
    order causal
    """)
  expect scenario == Scenario {
    servers: 3,
    latencies: Map.of_pairs([(Pair(0, 1), 7ms), (Pair(1, 2), 2ms)]),
    jitter: 1ms,
    loss: 2.5,
    seed: 9,
    timing: Timing { patience: 1s, retry: 40ms, backoff: 3s },
    order: :causal,
    settle: 5s,
    events: [],
  }
}

test "the timing follows from the slowest link, which a mesh leaves as it was given" {
  expect parse("servers 3\nmesh 2\nlink 0 1 30ms\njitter 5ms").timing
    == Timing { patience: 800ms, retry: 80ms, backoff: 20s }
}

test "the defaults are those in README.md" {
  defaults = "latency 5ms 20ms\njitter 0s\nloss 0%\nseed 1\nbackoff 20s\nsettle 60s\norder any"
  expect parse("servers 20\nmesh 4") == parse("servers 20\nmesh 4\n{defaults}")
  expect parse("servers 1\nretry 7ms").timing == Timing { patience: 70ms, retry: 7ms, backoff: 20s }
  expect parse("servers 1").timing == Timing { patience: 100ms, retry: 10ms, backoff: 20s }
}

test "the seed draws a mesh of the given degree, with latencies from all over their range" {
  mesh_text = "servers 100\nmesh 8\nlatency 30ms 90ms"
  links = parse(mesh_text).latencies
  expect links.size == 400 and links.all((_, latency) => 30ms <= latency <= 90ms)
  expect links.any((_, latency) => latency < 33ms) and links.any((_, latency) => latency > 87ms)
  expect links.keys() != parse("{mesh_text}\nseed 2").latencies.keys()
}

test "each kind of event is read" {
  (one, others) = (Group { first: 0, last: 0 }, Group { first: 1, last: 2 })
  (words, event) = each(
    ("publish 2 0", Event.publish(2, 0)),
    ("publish any 4294967295", Event.publish(none, u32.max_value())),
    ("crash 0", Event.crash(one)),
    ("restart 1..2", Event.restart(others)),
    ("trim 0", Event.trim(one)),
    ("trim 1..2", Event.trim(others)),
    ("cut 1..2 0", Event.cut(others, one)),
    ("heal 0 1..2", Event.heal(one, others)),
    ("loss 100%", Event.loss(100.0)),
    ("show", Event.show),
    ("inbox 2", Event.inbox(2)),
  )
  expect parse("servers 3\nmesh 2\nat 1s {words}").events == [Timed { at: 1s, event, line: 3 }]
}

test "the last repeat may be 100 years away" {
  expect parse("servers 1\nat 0s show times 3 every 50y").events.map(timed => timed.at)
    == [0s, 50 * 365 * 24h, 100 * 365 * 24h]
}

test "events are sorted by time, and then by line" {
  scenario = parse("""
    servers 4
    mesh 2
    at 2s crash 1..2
    at 0s publish any 10 times 3 every 1s
    at 1s cut 0 1..3
    """)
  publish = Event.publish(none, 10)
  expect scenario.events.map(timed => (timed.at, timed.event)) == [
    (0s, publish),
    (1s, publish),
    (1s, Event.cut(Group { first: 0, last: 0 }, Group { first: 1, last: 3 })),
    (2s, Event.crash(Group { first: 1, last: 2 })),
    (2s, publish),
  ]
}

test "a scenario begins with its servers" {
  expect mistake(each("", "mesh 3")) == "1: a scenario begins with `servers COUNT`"
  expect mistake("servers 0") == "1: expected a number from 1 to 100000, but found `0`"
  expect mistake("servers 2\nmesh 2") == "2: a mesh needs at least 3 servers"
}

test "a mistake is reported with its line" {
  (line, message) = each(
    ("servers 4", "`servers` is already set"),
    ("link 1 0", "there's already a link 0-1"),
    ("link 2 2", "a server can't be linked to itself"),
    ("link 0 3", "expected a number from 0 to 2, but found `3`"),
    ("mesh 3", "expected a number from 2 to 2, but found `3`"),
    ("latency 2ms 1ms", "the lower latency comes first"),
    ("loss 5", "expected a share from 0% to 100%, but found `5`"),
    ("loss NaN%", "expected a share from 0% to 100%, but found `NaN%`"),
    ("retry 0s", "expected a time above zero, but found `0s`"),
    ("backoff -1s", "expected a time from 0s to 100y, such as 250ms, but found `-1s`"),
    ("at -1s show", "expected a time from 0s to 100y, such as 250ms, but found `-1s`"),
    ("at 1s show times 3 every 50y", "the last one is over 100 years away"),
    ("at 1s crash 2..1", "expected the lower server first, but found `2..1`"),
    ("at 1s trim 2..1", "expected the lower server first, but found `2..1`"),
    ("at 1s trim any", "expected a number from 0 to 2, but found `any`"),
    ("at 1s trim", "expected an event, such as `publish 0 1000` or `cut 0 1`, but found `trim`"),
    ("at 1s heal 0..1 2", "there's no link between 0..1 and 2"),
    ("at 1s cut 2 1", "there's no link between 2 and 1"),
    (
      "at 1s publish 0 4294967296",
      "expected a number from 0 to 4294967295, but found `4294967296`",
    ),
    ("at 1s inbox 3", "expected a number from 0 to 2, but found `3`"),
    ("at 1s inbox 0..1", "expected a number from 0 to 2, but found `0..1`"),
    ("order total", "expected `any` or `causal`, but found `total`"),
    ("order", "expected a setting, `link A B` or `at TIME EVENT`, but found `order`"),
    ("seed -1", "expected a whole number, but found `-1`"),
    ("at 1s dance", "expected an event, such as `publish 0 1000` or `cut 0 1`, but found `dance`"),
    ("crash 1", "expected a setting, `link A B` or `at TIME EVENT`, but found `crash 1`"),
  )
  expect mistake("servers 3\nlink 0 1\n{line}") == "3: {message}"
}

test "in a large network too, the first cut or heal that names no link is refused" {
  lines = List.filled_by(99, id => "link {id} {id + 1}").join("\n")
  (a, b) = each(("7", "9"), ("7", "7"), ("50..99", "0..2"), ("0..40", "42..99"))
  events = "at 9s cut 8 7\nat 2s {each("cut", "heal")} {a} {b}\nat 1s cut 0 2\nat 0s cut {a} {b}"
  expect mistake("servers 100\n{events}\n{lines}") == "3: there's no link between {a} and {b}"
}

test "the order is given at most once" {
  expect mistake("servers 1\norder any\norder {each("any", "causal")}")
    == "3: `order` is already set"
}

test "a scenario may be right at each limit" {
  // The last line is wrong, so that nothing has to be built.
  text = each(
    "servers 100000\nmesh 20\n",
    "servers 2000\nmesh 1000\nlink 0 1",
    "servers 1\nat 0s show times 1000000 every 1s\n",
    "servers 1\nat 0s show times 999999 every 1s\nat 0s show",
  )
  expect mistake("{text}\nservers 1") == "4: `servers` is already set"
}

test "the first line that goes over a limit is refused" {
  too_many_events = "a scenario may have at most 1,000,000 events, counting repeats"
  (text, message) = each(
    ("servers 2147483647", "1: expected a number from 1 to 100000, but found `2147483647`"),
    ("servers 95239\nmesh 21", "2: a mesh may have at most 1,000,000 links"),
    ("servers 100000\nmesh 99999", "2: a mesh may have at most 1,000,000 links"),
    (
      "servers 1\nat 0s show times 2147483647 every 0s",
      "2: expected a number from 1 to 1000000, but found `2147483647`",
    ),
    ("servers 1\nat 9s show\nat 0s show times 1000000 every 0s", "3: {too_many_events}"),
    ("servers 1\nat 9s show times 1000000 every 0s\nat 0s show", "3: {too_many_events}"),
  )
  expect mistake("{text}\nat 0s dance") == message
}
