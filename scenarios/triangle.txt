# Three servers. The first message prunes the flood, and the second mends a cut branch.
servers 3
link 0 1 10ms
link 1 2 10ms
link 0 2 25ms

at 0s publish 0 1000
at 1s cut 1 2
at 2s publish 0 1000
