# Reviews

## 2027-01-07, at ff22c33
One bug was found.

### What was tried
- 40,000 random scenarios with every kind of event, loss up to 60% and delays up to 9 s. A separate checker replayed each timeline for the overlap and zone limits, the pools, write-offs, worst days and the exit code. In the half with one attacker and no broken or cut-off server, it checked that nobody else was isolated or lost every server. Each `--state` was piped back in. Nothing panicked or broke those rules, apart from the first two items for the owner below.
- By hand: faults in the middle of a move, ties, and each gap that README.md or NOTES.md names about dead servers, write-offs and isolation.
- Odd text (a byte order mark, CRLF, wide names, names that are keywords), empty input, and extreme numbers, times and seeds.
- Sixteen large or long runs, with up to 10,000 customers, 1,000 zones, 300 attackers or 24 simulated hours. All but one (item 3 below) took 33 s or less.

### Bug: a customer whose move is stuck stays on a dead server, though there's room, and no refusal names it
    zone A a1 a2
    zone B b1 b2
    customers x y
    set x a1 b1
    set y a1 b2
    set-size 2
    max-overlap 1
    at 10s retire a1
    at 10s break a2
    at 1m break b1
    at 2m add zone B b3
    at 3m attack y
    until 10m

**The right answer.** NOTES.md's rule 10 says that a customer whose server is presumed dead is moved off it, or the controller says that it can't be. b1 is presumed dead at 90 s, and b3 is idle from 120 s. So x should get b3 and outlast y's attack, or at the least be refused a replacement for b1. NOTES.md has a replacement wait for an earlier move, but here that move has been refused and never ends.

**What it did,** with each of 20 seeds. x begins to move to `a2 b1`, and at 15 s the controller says `can't replace a2 for x`. It never replaces b1, and never says that it can't. At 600 s x is still on `a1 b1`, b3 is unused, and the summary has `Lost every server: x for 280.00s`, from one neighbor's attack. Adding `at 20s write-off a2` doesn't help. If a2 breaks at 1 s instead, so that the first move never begins, x moves to `a1 b3` at 120 s and has no outage.

It also happens on the way into quarantine. Here x stops attacking at 17 s, s1 and s2 are presumed dead at 90 s, and s3 and s4 are idle. The only refusal is about q2, and x has no server for 546 s:

    zone A s1 s2 s3 s4
    quarantine A q1 q2
    customers x
    set x s1 s2
    set-size 2
    max-overlap 1
    at 10s attack x
    at 15s break q2
    at 17s calm x
    at 1m break s1
    at 1m break s2
    at 2m write-off q2
    until 10m

### For the owner to decide
README.md or NOTES.md allows each of these, but each could hurt a user. All were seen.

1. **A written-off server can still take on a customer,** if the move to it had begun. The ticket says that it's never given a new one. Below, s2 first accepts x 280 s after its write-off, and x then leaves the working s1 for it. If s2 never comes back, x stays `moving to s2` and `--state` prints nothing, so the write-off doesn't end that wait. Should a write-off call off such a move?

        zone A s1 s2
        customers x
        set x s1
        set-size 1
        max-overlap 0
        at 10s cut s2
        at 10s retire s1
        at 20s write-off s2
        at 5m reconnect s2

2. **An attacker leaves a running, written-off server later than the ticket says.** In one run it switched at 16.29 s and left at 18.25 s. A `--state` taken during that wait has a `leaving` line that the next run drops at 0 s. This is NOTES.md's open question.
3. **Refusals that can't change are slow to repeat.** Take 10,000 customers on four zones of 250 servers, with sets of 4 and an overlap of 1, and retire all of one zone at 10 s. That runs in 13 s. Also cut off 100 servers of another zone for 8 s each, 3 s apart, and it takes 5 min 39 s, with no output until the end, although nobody can move in either run. README.md warns only of "over a minute".
4. **If every server dies, the exit code is 0.** With three servers that all break at 10 s, and `until 10m`, nothing is presumed dead or refused. Only `Lost every server: x for 590.00s` shows the harm.
5. **An isolated customer whose quarantine servers all die stays on them,** if there are no spare ones, even with the ordinary pool idle. Its replacements are refused, and it's never released, since probation needs a healthy server. One that never attacked had no server for 595 s.
6. **An attacker with a dead server that can't be replaced may never be isolated.** With sets of 2 and an overlap of 1, it was `Still suspect` after 290 s, with quarantine empty and no refusal to isolate it.
7. **A worst day leaves out a customer who is moving to one of the culprit's servers,** until its client is told to switch. With x moving from `s1 s2` to `s2 s3`, and y on `s3 s4`, y is `affecting nobody else`, though its attack would hold up x's move. That fits README.md, but NOTES.md says that a moving customer can lose its old or its new servers.

## 2027-01-07, a second review, at c1fa304
No new bug was found. The one above is still open.

### What was tried
- 12,000 random scenarios with several attackers, loss up to 30% and delays up to 20 s, each run for 10 minutes after its last event. Where moves had stopped, each last refusal to place, replace or release was compared with trying every subset, and none was wrong. In 75 runs a customer's newest set had a dead or retired server that no refusal named. Each was in an unfinished move, as in the bug above.
- The 4,787 of those that were drawn without `write-off` print just what the build from before that ticket prints. A zone's outage with 10,000 customers is as fast as it was.
- 20,000 chains of up to four runs, joined by `--state`, with one attacker among cut, broken and written-off servers. Every state was accepted, and nobody else was picked for isolation.
- Nearly full and lopsided fleets, with sets of up to 50. Large runs with a slow network, a cut-off controller, a whole zone or fleet crashing, 1,000 attackers, and crowded servers.
- The earlier tickets and all 24 given cases. A link, a pipe, a folder, a doubled or shortened file, a full disk, and Unicode spaces in names.

### For the owner to decide
Nothing in SPEC.md, README.md or NOTES.md rules these out, but each could hurt a user. All were seen.

1. **The last room goes to a retired server that works, ahead of a dead one.** Below, x has room for one replacement, and it's spent on the working s1. x is left with the dead s2 and one of y's servers, and has no server for 360 s. With `dead s1` and `retire s2` instead, it has no outage. It's the same between customers: one on a working, retired server took the only spare, and a later one whose only server was presumed dead had none for 590 s. Should dead servers be replaced first?

        zone A s1 s2 s3 s4
        customers x y
        set x s1 s2
        set y s3 s4
        set-size 2
        max-overlap 1
        dead s2
        at 0s retire s1
        at 1m attack y
        until 10m

2. **One search that gives up turns away every later newcomer, though there's room.** Take zones of 100, 100, 100 and 4 servers, 100 customers, sets of 8 and an overlap of 2. Seed 2 places them all. Seed 1 places 58, and tells each of the rest, and one who joins an hour later, that `no acceptable set was found in 100,000 tries`. Yet adding one quarantine server, which none of them can use, gets 14 more placed. Twelve of 20 seeds turned away 26 to 46 customers. Should each newcomer get a search of its own, or the message say that it had none?
3. **A client is sent from a working server to one that has long been presumed dead.** Below, s2 accepts x, dies, and is presumed dead at 50 s. At 300 s x is still told to switch to it, is dropped by the working s1, and has no server for the rest of the run. The refusal only comes after that. A spare server doesn't stop the switch, though it cuts the outage to about a second.

        zone A s1 s2
        customers x
        set x s1
        set-size 1
        max-overlap 0
        at 9s cut x
        at 10s retire s1
        at 20s break s2
        at 5m reconnect x
        until 10m

4. **A crowded fleet's report takes gigabytes.** 10,000 customers on 100 servers, with sets of 8 and an overlap of 4, print 1.1 GB and use 2.2 GB of memory. 17,500 on 64 servers, with an overlap of 5, print 4.8 GB and use 9.5 GB. README.md gives no warning, and there's no way to leave out the worst days and still see the timeline.
5. **A `--state` file that's cut short is accepted.** Without its last three lines, busy-day's state puts the isolated attacker on ordinary servers, one of which had been retired and marked `# empty`. Nothing marks the end of a state.
6. **On a very slow network, an attacker who never stops is `cleared`.** With `delay 20s 20s`, probation ends before news of the first crash in quarantine arrives. It was released twice in 10 minutes.
