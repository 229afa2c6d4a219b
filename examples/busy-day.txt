# A server is retired, and then a customer starts to crash its servers.
zone east  e1 e2 e3
zone west  w1 w2 w3
zone north n1 n2 n3
quarantine east  qe
quarantine west  qw
quarantine north qn
customers acme globex hooli initech

set-size 3
max-overlap 1
loss 20%
duplicates 5%
delay 5ms 200ms

at 10s retire e1
at 20s attack hooli
until 45s
