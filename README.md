# Keeping Tenants Apart

This program simulates a service that gives each customer a small set of servers, and limits how many servers any two customers share. One customer's destructive traffic then leaves everyone else a working server. A reliability engineer can use it to rehearse retirements, failures and attacks, and to see who would be affected by each customer's worst day.

## Running a scenario
A scenario describes a fleet and what happens to it. This one is examples/busy-day.txt:

    # A server is retired, and then a customer starts to crash its servers.
    zone east  e1 e2 e3
    zone west  w1 w2 w3
    zone north n1 n2 n3
    quarantine east  qe
    quarantine west  qw
    quarantine north qn
    customers acme globex hooli initech

    set-size 3
    max-overlap 1
    loss 20%
    duplicates 5%
    delay 5ms 200ms

    at 10s retire e1
    at 20s attack hooli
    until 45s

Build the program and run the scenario:

    stet build
    tmp/main examples/busy-day.txt

It prints this report, in which a `*` marks an event from the scenario:

    Timeline
       0.00s  acme is assigned e3 w2 n1
       0.00s  globex is assigned e2 w3 n2
       0.00s  hooli is assigned e1 w1 n3
       0.00s  initech is assigned e2 w2 n3
       0.60s  hooli has switched to its new set
       0.70s  initech has switched to its new set
       0.88s  globex has switched to its new set
       1.72s  acme has switched to its new set
      10.00s  * e1 is retired
      10.00s  hooli is replacing e1, by moving to e3 w1 n3
      11.08s  hooli has switched to its new set
      11.47s  hooli has left e1
      20.00s  * hooli starts sending destructive traffic
      23.00s  hooli is suspect, with 3 failing servers
      26.00s  hooli is being isolated on qe qw qn
      26.75s  hooli has switched to its new set
      27.00s  nobody is suspect
      27.12s  hooli has left n3
      27.38s  hooli has left e3
      28.29s  hooli has left w1
      31.00s  hooli is suspect, with 3 failing servers

    Sets at 45.00s
      acme     e3 w2 n1
      globex   e2 w3 n2
      hooli    qe qw qn  isolated
      initech  e2 w2 n3

    Still suspect
      hooli is suspect, with 3 failing servers

    Worst days
      acme would take down e3 w2 n1, affecting 1 customer
        left with 2 healthy servers: initech (loses w2)
      globex would take down e2 w3 n2, affecting 1 customer
        left with 2 healthy servers: initech (loses e2)
      hooli would take down qe qw qn, affecting nobody else
      initech would take down e2 w2 n3, affecting 2 customers
        left with 2 healthy servers: acme (loses w2), globex (loses e2)

    Summary
      Most servers that two customers ever shared: 1 (the limit is 1)
      Lost every server: hooli for 8.00s
      Messages: 2139 sent, 406 lost, 82 duplicated

A customer's *worst day* is what would happen if it took down every server that it holds. The same scenario and seed always give the same run. Add `--seed 2` for another run, or give `-` as the file to read standard input.

| Exit code | Meaning |
|-|-|
| 0 | Nothing is refused, and nobody is still moving |
| 1 | The report has a section `Still refused` or `Still moving` |
| 2 | The scenario or an option is bad |
| 3 | Some of the output was lost |

## How it works
A controller decides which servers each customer uses. It talks to the servers, and to each customer's client, over a network that loses, repeats and reorders messages. Once a second it holds a *review*, in which it decides which moves to begin. If it finds no acceptable set for a move, it reports a *refusal* and changes nothing, and it tries again when there may be new room.

**A move has three stages,** and each is repeated until it's confirmed. The new servers accept the customer, its client switches to the new set, and the old servers drop it. The customer *holds* both the old and the new servers meanwhile, and they all count toward the overlap limit.

**Attackers are isolated.** Servers report their crashes in heartbeats. A customer is *suspect* if it has a server that has just crashed and no healthy one. The top suspects move to quarantine servers of their own. Those whose servers then stay sound for a *probation* of 20 s are cleared and released.

**Lost servers are replaced.** A server is *silent* once it has gone unheard for 5 s, and is *presumed dead* after 30 s, until it's heard again. It's *defunct* if it's presumed dead, written off by the operator, or both retired and silent. Defunct servers are replaced before any other move but an isolation. If a customer is moving to one that can't be replaced, the move is *called off*, and the customer goes back to the set that its client last confirmed.

NOTES.md has the finer rules.

## The scenario format
A scenario has one statement on each line, and `#` starts a comment. Declare a name before you use it.

| Line | Meaning |
|-|-|
| `zone ZONE SERVER...` | Ordinary servers in a zone. At least one such line is required |
| `quarantine ZONE SERVER...` | Servers that are kept for isolated customers |
| `customers NAME...` | The customers at the start |
| `set CUSTOMER SERVER...` | The customer's client is already using this set, and its servers accept it. A set in quarantine makes it isolated, on probation from 0 s |
| `leaving CUSTOMER SERVER...` | These other servers still accept the customer. They're asked to drop it from 0 s, and count toward the overlap until they confirm |
| `dead SERVER` | The server breaks at 0 s, and is already silent and presumed dead. It can be repaired |
| `set-size 3` | How many servers each customer gets. Required |
| `max-overlap 1` | How many servers two customers may share. Required, and less than `set-size` |
| `max-per-zone 1` | How many of a set's servers may be in one zone, in quarantine too. The default is `set-size` divided by the number of zones with ordinary servers at the start, rounded up |
| `loss 20%`, `duplicates 5%` | How many messages are lost or repeated. The default is 0% |
| `delay 5ms 50ms` | The shortest and longest delay. These are the defaults |
| `until 2m` | When the run ends. The default is a minute after the last event |
| `at 10s join NAME...` | New customers |
| `at 10s add zone ZONE SERVER...`, `at 10s add quarantine ZONE SERVER...` | New servers |
| `at 10s retire SERVER` | The server keeps working until its customers have been moved |
| `at 10s write-off SERVER` | The server is retired, and nobody waits for it to confirm a drop |
| `at 10s attack CUSTOMER`, `at 30s calm CUSTOMER` | The customer starts or stops crashing the servers that it uses |
| `at 10s break SERVER`, `at 30s repair SERVER` | The server dies, or comes back |
| `at 10s cut NAME`, `at 30s reconnect NAME` | A server, a customer or `controller` loses or regains the network |

### Starting from a real fleet
The `set`, `leaving` and `dead` lines describe the start, and add nothing to the timeline. The order of servers on a line makes no difference, and customers without a `set` are placed around the others. It's a bad scenario if such a line names anything that arrives after 0 s, gives a customer the same server or kind of line twice, or is a `leaving` with no `set` before it.

The `set` and `leaving` lines are judged in order, each with the earlier ones that passed. A line fails if it breaks the set size, zone limit or overlap limit, mixes ordinary and quarantine servers in a set, or takes a quarantine server that another customer holds. A `leaving` also fails if its `set` did. If any line fails, nothing runs, and standard error has a message for each. Deleting just those lines gives a start that's accepted.

### Writing off a server
A server that has burned out never confirms a drop, so its customers stay `still counted on` it, and may have no room to move. A `write-off` ends that wait. From then on the server isn't asked to accept or drop anyone, and each customer leaves it as soon as only the drop remains. Any server can be written off, and more than once.

In case the server is still alive, or comes back, the simulated operator does two things by hand. Each customer who leaves is struck off the server itself, so that it can't crash it later. And a customer whose own traffic has the server down, while another is using it or moving to it, stays counted until the server is back up, breaks or is no longer needed.

### Carrying a run forward
With `--state`, the program prints a scenario that starts where the run ended, in place of the report:

    tmp/main examples/busy-day.txt --state > tomorrow.txt

It has the limits, the servers, the customers and their sets, and the servers that are dead, retired or written off. A server that's marked `# empty` has nobody counted on it, and may be switched off. Attacks, cuts, network settings and `until` aren't written, so add those that still apply.

The exit code is the same as without the option. But if any client hasn't confirmed its newest set, the program prints nothing, names those customers on standard error, and exits with 1.

## Limits
**Dead servers**
- Silence can't tell a dead server from one that's cut off, so the customers of either are moved. If every server is silent, none is newly presumed dead. So the exit code can be 0 when every server has died.
- Until a dead server has been replaced, which takes room and usually 30 s, one attacker can take a neighbor's last working server.
- A dead server counts toward the overlap until it confirms the drop or is written off, and it can block later moves until then. If a written-off server is alive, the guarantees depend on the operator's two steps.
- No room is held back. A spare that has gone to a retirement isn't there for a server that dies later, and a less pressing move can take the room between two of a customer's replacements.
- A move to a dead server hangs until that server is defunct. A client can be sent to one before then, by a message that's already on its way, or while another member is replaced first.
- A first set has nothing to go back to. If its defunct server can't be replaced, the move stays unfinished, or the client is sent to that server.
- Calling off a move can put a customer back on dead servers, or an attacker back among its neighbors.

**Isolation**
- An isolated customer stays on dead quarantine servers if there are no spare ones.
- An attacker whose dead server can't be replaced may never be isolated.
- With delays of 20 s, an attacker who never stops can be cleared.

**Searches**
- A search for one customer's set gives up after trying 100,000 servers. Once ten newcomers' searches in a row have given up, other newcomers are refused without one. Either refusal can come while there's still room, and it stands until the fleet changes. Another seed may place more customers.

**Output**
- A worst day leaves out a customer who hasn't yet been told to use the server that it's moving to.
- A `--state` file that's cut short may be accepted.
- A crowded fleet's report is huge. It's about 90 MB for 3,000 customers on 100 servers, with sets of 8 and an overlap of 4.

**Speed**
- A run with 10,000 customers on 1,000 servers takes about 7 s, and the time grows with the square of the number of customers. Reading their sets from a scenario takes about a tenth as long. With a loss of 90%, the run takes over a minute.
- Refused moves are searched for again whenever there may be new room, as when a silent server comes back. With 10,000 customers and a zone retired, twenty brief cuts take a run from 16 s to 107 s, and adding a server every second takes over a minute.
- Searches that gave up are repeated too, which can take several seconds with hundreds of newcomers to a nearly full fleet.

## What's proved and what's tested
The proofs are about the controller's records and decisions, and the rules that servers and clients follow. These gaps apply to all of them:

- Reading a scenario, holding a review every second and printing the results are only tested.
- The proof about the network joins the real server, client and record of a move with steps of its own. That the controller and the simulator take the same steps is only tested.
- "Healthy" and "failing" mean what the controller makes of the heartbeats, and most of that judgment is only tested.
- Nothing proves that a move finishes.

| Subject | What's proved | What's only tested |
|-|-|-|
| Overlap and zones | In the controller's records, no two customers ever share more servers than the limit, even during a move or when one is called off. So whatever one customer takes down, any other's full set has a server outside it, though that one may be broken or cut off. Every set keeps to the zone limit. An isolated customer's newest set is in quarantine, and nobody else holds any of it. | A lone attacker leaves the others a server that's up, if none is broken. |
| The network | Whatever is lost, repeated or delayed, a server only accepts customers who are counted on it, and a client that has servers has a full set that accepts it. | Once faults end, every move finishes or is reported as refused. |
| Crashes | A customer can only crash a server that accepts it, and stays counted there until it's back up. The exception is a written-off server that has since broken, or that nobody else needs. | The summary's outages match what the servers and the network did. |
| Moves | A move for a customer or a group either begins for all of them, or is refused and moves nobody. After each review, every newcomer has a set or a refusal. A move adds only healthy servers that aren't retired, unless it goes back to the last confirmed set. | Every retirement is acted on, a replacement keeps the rest of the set, and the least loaded servers come first. |
| Refusals | When a search for one customer says that there's no acceptable set, there is none among the healthy servers in service, with everyone else left where they are. A search is only said to have given up if that move's own did. | A remembered refusal is still right, a refused group really has no room, a search doesn't give up early, and the count of ten is right. |
| Suspects | Customers with the same numbers of failing and healthy servers rank equally, and those not yet isolated are isolated together or not at all. If one customer holds every failing server, nobody else is isolated. The rules on isolation leave out a customer whose release may be called off. | The top suspects do get picked. |
| Timing | An isolation is attempted once one of its suspects has waited 3 s. A release is only called for after 20 s of probation, which starts again while the customer's set is unconfirmed or unsound. | Nothing else restarts a suspect's wait, and the release is then attempted. |
| Dead servers | Going by the times noted for heartbeats, no server is presumed dead within 30 s of being heard. After each review, a customer with a presumed-dead server in its newest set is in the middle of a move, or has a refusal for that server. | Only a heartbeat changes those times, and defunct servers are replaced first. |
| Calling off | After each review, a customer who is moving to a defunct server has only just been given that set, or it's a first set and a refusal names the server. A move that's called off goes back to just the last confirmed set, and changes nobody else's isolation. | A move is only called off when none of its defunct servers can be replaced. |
| Write-offs | A written-off server stays retired, is never asked to accept or drop anyone, and is added to nobody's set, though a customer who never left it may go back to it. A customer leaves it as soon as only the drop remains, unless its own traffic has the server down while another needs it. | The operator takes both steps, and customers leave in the right order. |
| The start | A `set` or `leaving` line is refused just if it breaks a rule under "Starting from a real fleet", and is otherwise recorded as given. | The lines are judged in order, and the servers and clients begin as they say. |
| `--state` | There's a state just when every client has confirmed its newest set. | The printed scenario is accepted, and starts where the run ended. |
| Worst days | A worst day lists exactly the others whose clients may be using one of the customer's servers, with the servers that each loses and the fewest healthy ones that it could have left. | The report passes in the right healthy servers, and prints the answer whole. |
| The exit code | A finished run's code is 0 just when nothing is refused, and every customer has confirmed a set with no retired or presumed-dead server. | The command exits with that code, and with the other codes when it should. |

Two things are also checked as the program runs, and stop it if they fail. An audit of the servers' and clients' own state checks the overlap, and that each client's servers accept it. And the ledger, which records who holds what, checks each set that a search proposes. That no search proposes a bad one is only tested.

The tests include random runs with every kind of fault. Some compare the controller with a slow, plain model of its rules, which tries every subset of servers but shares the ledger's code. To run the proofs and the tests:

    stet prove --thorough
    stet test --thorough --scripts

## Where the code is
| In src/ | What it does |
|-|-|
| controller.stet, server.stet and client.stet | These have the nodes' rules. The controller's decisions are in controller/, starting from review.stet. |
| search.stet and quarantine.stet | These propose sets, for one customer and for a group of suspects. |
| ledger.stet and placement.stet | These record each customer's servers, and refuse a set that would break a limit. |
| refusals.stet | This remembers what was refused, so that a search isn't repeated for nothing. |
| simulation.stet, network.stet and operator.stet | These run the nodes over the network, and play the operator's part in a write-off. |
| scenario.stet, start.stet, report.stet and state.stet | These read a scenario and write the results. |
| protocol.stet | This is the proof about the network. |
| runs/, generators.tests and model.tests | These have the tests of whole runs by subject, the random scenarios and the plain model. |
