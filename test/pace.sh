#!/bin/sh
# Runs the built program, $PROGRAM, on scenarios that are large but in which little happens. Each
# takes a second or two, and would take minutes if a step's work grew with the whole run's size.
set -eu

# Runs the scenario in $2, where a `;` is a line break, with the options in $1. It gets 20 seconds of
# the processor, and has to print each line that follows.
quickly() {
  options=$1 scenario=$2
  shift 2
  echo "$scenario" | tr ';' '\n' > scenario
  if ! (ulimit -t 20 && exec "$PROGRAM" $options scenario > out); then
    echo "too slow, or failed: $(head -n 9 scenario | tr '\n' ';')"
    exit 1
  fi

  for expected in "$@"; do
    grep -qxF -- "$expected" out || { echo "expected '$expected', but got:"; tail -n 9 out; exit 1; }
  done
}

# A restart takes no longer for all that has been dropped.
quickly -s 'servers 2; link 0 1 10ms; at 0s publish 0 100 times 150000 every 1s
  at 0.5s trim 0..1 times 30000 every 5s; at 0.6s restart 0..1 times 30000 every 5s' \
  'deliveries  150,000, of 150,000 messages' \
  'delay       median 10.0ms, 99th percentile 330.0ms, slowest 330.0ms' \
  'sent        21,240,000 bytes (a flood: 17,400,000)' \
  'tree        1 branch over 2 servers'

# That holds however a server stops, whoever published, in either order, and after one large trim.
for order in any causal; do
  quickly -s "servers 3; mesh 2; order $order; at 0s publish any 1 times 100000 every 1s
    at 0.4s trim 0..2 times 20000 every 5s; at 0.5s crash 1 times 100000 every 1s
    at 0.6s restart 1 times 100000 every 1s" \
    'deliveries  200,000, of 100,000 messages'
  quickly -s "servers 2; link 0 1; order $order; at 0s publish 0 1 times 200000 every 1s
    at 3d trim 0..1; at 4d restart 0..1 times 300000 every 1s; at 9d publish 0 1" \
    'deliveries  200,001, of 200,001 messages'
done

# A long `settle` takes no longer than the packets that are sent in it.
quickly -s 'servers 20000; mesh 6; at 0s publish 0 100
  at 10s loss 100%; at 10s publish 19999 100; settle 1d' \
  'deliveries  19,999, of 2 messages' \
  'outcome     time ran out, and 19,999 running servers lack messages'
quickly -s 'servers 20000; mesh 2; latency 10ms; at 0s loss 100%; at 0s publish 19999 100
  settle 12h' \
  'wasted      71,080 bytes: 0 duplicate, 232 lost, 70,848 signals' \
  'tree        20,000 branches over 20,000 servers, with 1 loop' \
  'outcome     time ran out, and 19,999 running servers lack messages'

# That holds wherever the work is left: with a message that creeps along a line in either direction,
# on one link of a hub, or with a body on a slow link. Nor does a short `patience` add to it.
line=$(seq 99999 | awk '{ print "link", $1 - 1, $1, "10ms" }')
for origin in 0 99999; do
  quickly -s "servers 100000; at 0s restart 0..99999; at 1s publish $origin 1; settle 1d; $line" \
    'outcome     every running server has every message'
done

star=$(seq 99999 | awk '{ print "link 0", $1, "10ms" }')
quickly -s "servers 100000; backoff 0s; at 0s cut 0 99999; at 0s publish 0 1; at 1s loss 100%
  at 1s heal 0 99999; settle 2d; $star" \
  'outcome     time ran out, and 1 running server lacks messages'
quickly -s "servers 100000; link 1 2 2d; retry 1d; patience 100ms; at 0s publish 0 1; settle 1y
  $star" \
  'outcome     every running server has every message'
quickly -s 'servers 2; link 0 1; patience 1us; loss 100%; at 0s publish 0 1; settle 30d' \
  'outcome     time ran out, and 1 running server lacks messages'

# A cut or a heal of one link takes no longer for all the others.
quickly -s 'servers 50000; mesh 2; latency 10ms; at 0s publish 0 100
  at 1h cut 49998 49999 times 100000 every 1s; at 3600.5s heal 49998 49999 times 100000 every 1s' \
  'delay       median 125000.0ms, 99th percentile 247500.0ms, slowest 250000.0ms' \
  'wasted      800,248 bytes: 232 duplicate, 0 lost, 800,016 signals' \
  'tree        49,999 branches over 50,000 servers'
quickly -s 'servers 100000; mesh 6; at 0s publish 0 100
  at 1s cut 99998 99999 times 86400 every 1s; at 1.5s heal 99998 99999 times 86400 every 1s' \
  'deliveries  99,999, of 1 message'

# That holds at a hub, for all of one server's links, beside a large cut that stays, and for events
# that each have a line of their own.
flap() { echo "at 1s cut $1 times 300000 every 1s; at 1.5s heal $1 times 300000 every 1s"; }
quickly -s "servers 100000; $(flap '0 99999'); $star" \
  'tree        99,999 branches over 100,000 servers'
quickly -s "servers 100000; $(flap '0..99998 99999'); $line" \
  'tree        99,999 branches over 100,000 servers'
quickly -s "servers 100000; at 0s cut 0..99998 0..99998; $(flap '99998 99999'); $line" \
  'tree        1 branch over 100,000 servers, in 99999 pieces'
quickly -s "servers 100000; mesh 2; $(seq 400000 | sed "s/.*/at 0s heal 99997..99998 99999/")
  $(seq 50000 99999 | awk '{ print "at 0s cut", $1 - 1, $1 }')" \
  'tree        50,000 branches over 100,000 servers, in 50000 pieces'

# Wide ranges take no longer for their width, if there are few links to cut or few cuts to heal.
quickly -s "servers 100000; link 0 99999; $(flap '0..49999 50000..99999'); at 9d cut 0 99999" \
  'tree        0 branches over 100,000 servers, in 100000 pieces'
quickly -s "servers 100000; at 0s cut 1 2; at 1s heal 0 0..99999 times 300000 every 1s
  at 1s heal 3..99999 3..99999 times 300000 every 1s; link 1 2; link 3 4; $star" \
  'tree        100,000 branches over 100,000 servers, with 1 loop'

# The timeline spends next to nothing on an event that leaves the tree as it was.
quickly '' 'servers 20000; mesh 6; at 0s publish 0 100; at 1s trim 3 times 86400 every 1s' \
  '86400.000s  trim 3: 0 dropped, 0 kept' \
  'tree        19,999 branches over 20,000 servers'

# That holds for every kind of event, and while a few packets go, even at a hub. Here 1-2 is spare,
# server 3 is down, server 4 has no link, and server 0 goes on reminding server 3.
hub="servers 20000; link 1 2 10ms; $(seq 19999 | sed '/^4$/d; s/.*/link 0 & 10ms/')
  backoff 0s; at 0s crash 3; at 0s publish 0 1"
for event in 'publish 4 1' 'publish 3 1' 'crash 3' 'restart 5' 'cut 1 2' 'heal 0..19999 0..19999' \
  'loss 0%' 'inbox 0'; do
  quickly '' "$hub; at 1s $event times 100000 every 1s" \
    'tree        19,997 branches over 19,999 servers, in 2 pieces'
done

quickly '' "$hub; $(flap '1 2')" 'tree        19,997 branches over 19,999 servers, in 2 pieces'

# Nor does choosing a publisher take longer for the servers that its message never reaches.
quickly '' 'servers 100000; at 0s crash 7; at 0s publish any 1 times 200000 every 1s' \
  'deliveries  0, of 200,000 messages'
