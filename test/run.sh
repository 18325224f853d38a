#!/bin/sh
# Runs the built program, $PROGRAM, on the scenarios that come with it, and on six large ones.
set -eu
scenarios=$(dirname "$0")/../scenarios

expect_line() {
  grep -qE -- "$1" out || { echo "expected '$1', but got:"; tail -n 9 out; exit 1; }
}

# README.md's first example runs as it's shown.
"$PROGRAM" "$scenarios/triangle.txt" > out
sed -n '/^    # Three servers/,/^    at 2s/s/^    //p' "$scenarios/../README.md" > shown
grep . "$scenarios/triangle.txt" | cmp - shown
sed -n '/^    3 servers, /,/^    outcome/s/^    //p' "$scenarios/../README.md" > shown
grep . out | cmp - shown

"$PROGRAM" "$scenarios/mend.txt" > out
expect_line '^ +added +2-4 3-4$'
expect_line '^tree +5 branches over 6 servers$'
expect_line '^outcome +every running server has every message$'

"$PROGRAM" "$scenarios/fleet.txt" > out
expect_line '^deliveries +149,700, of 300 messages$'
expect_line '^bodies +1\.0[0-9] per delivery'

# The same scenario gives the same run.
"$PROGRAM" < "$scenarios/fleet.txt" | cmp - out

# A tenth of 2,000 servers are down for a while, and bodies are still sent about once per server.
"$PROGRAM" --summary > out <<END
servers 2000
mesh 8
loss 2%
at 0s publish any 4000 times 200 every 1s
at 50.5s crash 0..199
at 70.5s restart 0..199
END
expect_line '^deliveries +399,800, of 200 messages$'
expect_line '^bodies +1\.[01][0-9] per delivery'

# A long backlog crosses a lossy mesh, although every server that had it has restarted.
"$PROGRAM" --summary > out <<END
servers 10
mesh 3
loss 10%
at 0s crash 5..9
at 1s publish 0 100 times 20000 every 1ms
at 30s restart 0..9
END
expect_line '^deliveries +180,000, of 20,000 messages$'
expect_line '^outcome +every running server has every message$'

# A server announces 2,000 messages and dies. Its neighbor asks for them for an hour.
"$PROGRAM" --summary > out <<END
servers 2
link 0 1 10ms
at 0s restart 0
at 1s publish 0 100 times 2000 every 0s
at 1s crash 0
at 1h show
END
cmp - out <<END
2 servers, 1 link, 0% loss, patience 300ms, retry 30ms

deliveries  0, of 2,000 messages
delay       median -, 99th percentile -, slowest -
bodies      - per delivery (a flood: -)
sent        8,512,000 bytes (a flood: 232,000)
wasted      8,512,000 bytes: 0 duplicate, 0 lost, 8,512,000 signals
tree        0 branches over 1 server
outcome     1 running server lacks messages that are out of reach
END

# The most servers, links and events that a scenario may have.
"$PROGRAM" --summary > out <<END
servers 100000
mesh 20
at 0s publish 0 100
at 0s loss 0% times 999999 every 1s
END
expect_line '^100,000 servers, 1,000,000 links'
expect_line '^deliveries +99,999, of 1 message$'

# Two servers each hold 20,000 messages, and one of them restarts before they're released.
"$PROGRAM" -s > out <<END
servers 3
link 0 1 10ms
link 1 2 10ms
order causal
at 0s loss 100%
at 0s publish 0 100
at 0s loss 0%
at 0s publish 0 100 times 20000 every 0s
at 25ms restart 2
END
cmp - out <<END
3 servers, 2 links, 0% loss, patience 300ms, retry 30ms

deliveries  40,002, of 20,001 messages
delay       median 60.0ms, 99th percentile 70.0ms, slowest 70.0ms
held        40,000 released, longest wait 50.0ms, 0 still held
bodies      1.00 per delivery (a flood: 1.00)
sent        6,240,444 bytes (a flood: 4,960,232)
wasted      1,280,212 bytes: 0 duplicate, 116 lost, 1,280,096 signals
tree        2 branches over 3 servers
outcome     every running server has every message
END

# A summary still trims, so none of 20,000 messages is announced again after the restart.
"$PROGRAM" -s > out <<END
servers 3
link 0 1 10ms
link 1 2 10ms
at 0s publish 0 100 times 20000 every 1ms
at 0s trim 0..2 times 300 every 100ms
at 40s restart 0..2
END
cmp - out <<END
3 servers, 2 links, 0% loss, patience 300ms, retry 30ms

deliveries  40,000, of 20,000 messages
delay       median 10.0ms, 99th percentile 20.0ms, slowest 20.0ms
bodies      1.00 per delivery (a flood: 1.00)
sent        5,280,000 bytes (a flood: 4,640,000)
wasted      640,000 bytes: 0 duplicate, 0 lost, 640,000 signals
tree        0 branches over 3 servers, in 3 pieces
outcome     every running server has every message
END
