// The delays and costs that are printed at the end of a run.
import unicode
import ./tally { Tallies, Tally }

pub fn message_table(tallies: Tallies, servers: Size) -> Text {
  var rows: List<List<Text>> = [
    [
      "message", "at", "reached", "median", "slowest", "bodies", "duplicate", "lost",
      "wasted bytes",
    ],
  ]
  for id, tally in tallies {
    delays = tally.delays.sorted()
    rows.push([
      id.label(),
      seconds(tally.published_at),
      "{delays.size + 1}/{servers}",
      percentile(delays, 50),
      percentile(delays, 100),
      "{tally.bodies}",
      "{tally.duplicates}",
      "{tally.lost()}",
      tally.wasted_bytes().with_commas(),
    ])
  }

  unicode.format_table(rows, List.filled(rows[0].size, unicode.Align.right))
}

// How long each released message had been held, and how many are held at the end.
pub data Holding { waits: List<Duration>, still_held: Int }

pub fn totals(tallies: [Tally], holding: Holding? = none) -> Text {
  delays = tallies.flat_map(tally => copy tally.delays).sorted()
  bodies = tallies.sum(tally => tally.bodies)
  flood_bodies = tallies.sum(tally => tally.flood_bodies)
  wasted = tallies.sum(tally => tally.wasted_bytes())
  useful = tallies.sum(tally => tally.body_bytes(tally.arrivals))
  flood = tallies.sum(tally => tally.body_bytes(tally.flood_bodies))
  duplicate = tallies.sum(tally => tally.body_bytes(tally.duplicates))
  lost = tallies.sum(tally => tally.body_bytes(tally.lost()))
  signals = tallies.sum(tally => tally.signal_bytes())
  held_line = if holding is some(held) { "\nheld        {held.describe()}" } else { "" }
  """
    deliveries  {delays.size.with_commas()}, of {tallies.size.with_noun("message", "messages")}
    delay       median {percentile(delays, 50)}, 99th percentile {percentile(delays, 99)}, slowest {percentile(delays, 100)}{held_line}
    bodies      {ratio(bodies, delays.size)} per delivery (a flood: {ratio(flood_bodies, delays.size)})
    sent        {(useful + wasted).with_commas()} bytes (a flood: {flood.with_commas()})
    wasted      {wasted.with_commas()} bytes: {duplicate.with_commas()} duplicate, {lost.with_commas()} lost, {signals.with_commas()} signals
    """
}

fn Holding.describe(self) -> Text {
  longest = percentile(@waits.sorted(), 100)
  "{@waits.size.with_commas()} released, longest wait {longest}, {@still_held.with_commas()} still held"
}

pub fn seconds(time: Duration) -> Text { "{time.seconds()}.{(time.ms() % 1000).zero_pad(3)}s" }

// Returns the shortest delay that at least this share of the deliveries met.
fn percentile(sorted_delays: [Duration], percent: Int) -> Text {
  if sorted_delays.is_empty() { return "-" }
  delay = sorted_delays[(sorted_delays.size * percent).ceil_div(100) - 1]
  "{(delay.float_seconds() * 1000.0).to_fixed(1)}ms"
}

fn ratio(a: Int, b: Int) -> Text {
  if b == 0 { "-" } else { (F64(a) / F64(b)).to_fixed(2) }
}
