fn wait(tries: Int, usual: Interval, backoff: Duration) -> Duration {
  Timing { patience: usual, retry: usual, backoff }.wait_after(tries, usual)
}

const century = 100 * 365 * 24h

test wait {
  1, 30ms, 20s                  => 30ms
  10, 30ms, 20s                 => 30ms
  11, 30ms, 20s                 => 60ms
  20, 30ms, 20s                 => 60ms
  21, 30ms, 20s                 => 120ms
  100, 30ms, 20s                => 15360ms
  101, 30ms, 20s                => 20s
  11, 30ms, 45ms                => 45ms
  1000, 30ms, 29ms              => 30ms
  1000, 30ms, 0s                => 30ms
  Int.max_value(), 1us, century => century
}
