# Any two of these customers cover both servers of the third. When acme and hooli attack, globex
# looks just as guilty. At first there's no room to isolate all three, so nobody is moved.
zone east e1 e2 e3
quarantine east q1 q2 q3 q4
customers acme globex hooli

set-size 2
max-overlap 1
loss 10%

at 10s attack acme
at 10s attack hooli
at 30s add quarantine east q5 q6
