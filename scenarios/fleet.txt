# 500 servers on a lossy network, with an outage and then a partition.
servers 500
mesh 6
loss 2%
jitter 2ms

at 0s publish any 4000 times 300 every 1s
at 60.5s crash 100..149
at 90.5s restart 100..149
at 180.5s cut 0..249 250..499
at 200.5s heal 0..249 250..499
