# Six servers. The first message prunes the flood, and then a server in the middle of the tree dies.
servers 6
link 0 1 10ms
link 0 2 12ms
link 1 2 10ms
link 1 3 10ms
link 1 4 12ms
link 2 4 15ms
link 3 4 10ms
link 3 5 10ms
link 4 5 15ms

at 0s publish 0 2000
at 1s publish 0 2000
at 2s show
at 2s crash 1
at 3s publish 0 2000
at 4s publish 0 2000
at 5s restart 1
at 7s publish 5 2000
