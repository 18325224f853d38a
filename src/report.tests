import ./wire { MessageId }

const spread = Tally {
  published_at: 1500ms,
  size: 984,
  delays: [30ms, 10ms, 20ms, 1200ms],
  bodies: 7,
  arrivals: 4,
  duplicates: 2,
  signals: 10,
  flood_bodies: 12,
}

const stuck = Tally { published_at: 2s, size: 84, bodies: 2, flood_bodies: 2 }

test "each message has a row" {
  tallies = Map.of_pairs([
    (MessageId { origin: 0, number: 1 }, spread),
    (MessageId { origin: 4, number: 1 }, stuck),
  ])
  expect message_table(tallies, 5).lines() == [
    "message      at  reached  median   slowest  bodies  duplicate  lost  wasted bytes",
    "    0:1  1.500s      5/5  20.0ms  1200.0ms       7          2     1         3,160",
    "    4:1  2.000s      1/5       -         -       2          0     2           200",
  ]
}

test "the totals say where the waste went" {
  expect totals([spread, stuck]) == """
    deliveries  4, of 2 messages
    delay       median 20.0ms, 99th percentile 1200.0ms, slowest 1200.0ms
    bodies      2.25 per delivery (a flood: 3.50)
    sent        7,360 bytes (a flood: 12,200)
    wasted      3,360 bytes: 2,000 duplicate, 1,200 lost, 160 signals
    """
}

test "there's no average of no deliveries" {
  expect totals([stuck]).contains("bodies      - per delivery (a flood: -)")
}

test "the median, the 99th percentile and the slowest are told apart" {
  many = Tally {
    published_at: 0s,
    size: 1,
    delays: List.filled_by(200, index => (200 - index) * 1ms),
    bodies: 200,
    arrivals: 200,
  }

  expect totals([many]).lines()[1]
    == "delay       median 100.0ms, 99th percentile 198.0ms, slowest 200.0ms"

  table_text = message_table(Map.of_pairs([(MessageId { origin: 0, number: 1 }, many)]), 201)
  expect table_text.contains("201/201  100.0ms  200.0ms")
}

test "the line on held messages comes after the delays" {
  waits = List.filled_by(1200, index => (index + 7) % 1200 * 1ms)
  expect totals([spread], Holding { waits, still_held: 3400 }).lines()[2]
    == "held        1,200 released, longest wait 1199.0ms, 3,400 still held"
}
