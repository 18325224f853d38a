#!/bin/sh
# Runs the built program, $PROGRAM, on scenarios that are large but in which little happens. Each
# takes a second or two, and would take minutes if a step's work grew with the whole run's size.
set -eu

# Runs the scenario in $2, where a `;` is a line break, with the options in $1. It gets 20 seconds of
# the processor, and has to print each line that follows.
quickly() {
  options=$1 scenario=$2
  shift 2
  echo "$scenario" | tr ';' '\n' > scenario
  if ! (ulimit -t 20 && exec "$PROGRAM" $options scenario > out); then
    echo "too slow, or failed: $scenario"
    exit 1
  fi

  for line in "$@"; do
    grep -qxF -- "$line" out || { echo "expected '$line' from $scenario"; tail -n 9 out; exit 1; }
  done
}

# A restart takes no longer for all that has been dropped.
quickly -s 'servers 2; link 0 1 10ms; at 0s publish 0 100 times 150000 every 1s
  at 0.5s trim 0..1 times 30000 every 5s; at 0.6s restart 0..1 times 30000 every 5s' \
  'deliveries  150,000, of 150,000 messages' \
  'delay       median 10.0ms, 99th percentile 330.0ms, slowest 330.0ms' \
  'sent        21,240,000 bytes (a flood: 17,400,000)' \
  'tree        1 branch over 2 servers'

# That holds however a server stops, whoever published, in either order, and after one large trim.
for order in any causal; do
  quickly -s "servers 3; mesh 2; order $order; at 0s publish any 1 times 100000 every 1s
    at 0.4s trim 0..2 times 20000 every 5s; at 0.5s crash 1 times 100000 every 1s
    at 0.6s restart 1 times 100000 every 1s" \
    'deliveries  200,000, of 100,000 messages'
  quickly -s "servers 2; link 0 1; order $order; at 0s publish 0 1 times 200000 every 1s
    at 3d trim 0..1; at 4d restart 0..1 times 300000 every 1s; at 9d publish 0 1" \
    'deliveries  200,001, of 200,001 messages'
done

# A long `settle` takes no longer than the packets that are sent in it.
quickly -s 'servers 20000; mesh 6; at 0s publish 0 100
  at 10s loss 100%; at 10s publish 19999 100; settle 1d' \
  'deliveries  19,999, of 2 messages' \
  'outcome     time ran out, and 19,999 running servers lack messages'
quickly -s 'servers 20000; mesh 2; latency 10ms; at 0s loss 100%; at 0s publish 19999 100
  settle 12h' \
  'wasted      71,080 bytes: 0 duplicate, 232 lost, 70,848 signals' \
  'tree        20,000 branches over 20,000 servers, with 1 loop' \
  'outcome     time ran out, and 19,999 running servers lack messages'
