# Keeping Tenants Apart

Simulates a service that gives each customer a small, mostly distinct set of servers, so that one customer's destructive traffic leaves everyone else a working server. A controller assigns the sets, replaces retired and dead servers in stages, and isolates suspects, all over a network that loses, repeats and reorders messages. At the end it reports who would be affected by each customer's worst day.

    stet build
    tmp/main examples/busy-day.txt
    tmp/main examples/tie.txt --seed 2

The first run prints, among other lines:

    10.00s  * e1 is retired
    10.00s  hooli is replacing e1, by moving to e3 w1 n3
    20.00s  * hooli starts sending destructive traffic
    23.00s  hooli is suspect, with 3 failing servers
    26.00s  hooli is being isolated on qe qw qn

    initech would take down e2 w2 n3, affecting 2 customers
      left with 2 healthy servers: acme (loses w2), globex (loses e2)

A `*` marks an event from the scenario. The same scenario and seed always give the same run, and `-` reads the scenario from standard input. The exit code is 0, or 1 if something is still refused or a customer is still moving at the end, 2 for a bad scenario or option, and 3 if output was lost. A customer is still moving if it has been given a set, its first included, that its client hasn't confirmed, or if it's `waiting to move`: it has no set, or has a retired or presumed-dead server in it, and isn't named in `Still refused`. The section `Still moving` lists both kinds in order of joining. Waiting only for an old server to confirm a drop doesn't count.

10,000 customers on 1,000 servers take about 7 seconds, and the time grows with the square of the number of customers. Reading their sets from a scenario takes about a tenth as long as drawing them. Refused moves are searched for again in each second in which there may be new room, so retiring a whole zone of that fleet and adding a server every second takes over a minute. So does a loss of 90%.

## Scenarios
A scenario has one statement on each line, and `#` starts a comment. Declare a name before you use it.

| Line | Meaning |
|-|-|
| `zone ZONE SERVER...` | Ordinary servers in a zone. At least one such line is required |
| `quarantine ZONE SERVER...` | Servers that are kept for isolated customers |
| `customers NAME...` | The customers at the start |
| `set CUSTOMER SERVER...` | The customer's client is already using this set, and its servers accept it. A set in quarantine makes it isolated, on probation from 0 s |
| `leaving CUSTOMER SERVER...` | These other servers still accept the customer. They're asked to drop it from 0 s, and count toward the overlap until they confirm |
| `dead SERVER` | The server breaks at 0 s, and is already silent and presumed dead. It can be repaired |
| `set-size 3` | How many servers each customer gets. Required |
| `max-overlap 1` | How many servers two customers may share. Required, and less than `set-size` |
| `max-per-zone 1` | How many of a set's servers may be in one zone, in quarantine too. The default is `set-size` divided by the number of zones with ordinary servers at the start, rounded up |
| `loss 20%`, `duplicates 5%` | How many messages are lost or repeated. The default is 0% |
| `delay 5ms 50ms` | The shortest and longest delay. These are the defaults |
| `until 2m` | When the run ends. The default is a minute after the last event |
| `at 10s join NAME...` | New customers |
| `at 10s add zone ZONE SERVER...`, `at 10s add quarantine ZONE SERVER...` | New servers |
| `at 10s retire SERVER` | The server keeps working until its customers have been moved |
| `at 10s write-off SERVER` | The server is retired, and nobody waits for it to confirm a drop. See below |
| `at 10s attack CUSTOMER`, `at 30s calm CUSTOMER` | The customer starts or stops crashing the servers that it uses |
| `at 10s break SERVER`, `at 30s repair SERVER` | The server dies, or comes back |
| `at 10s cut NAME`, `at 30s reconnect NAME` | A server, a customer or `controller` loses or regains the network |

### Starting from a real fleet
`set`, `leaving` and `dead` lines describe the start, and add nothing to the timeline. The order of servers on a line makes no difference, and customers without a `set` are placed around the others. It's a bad scenario to name anything that arrives after 0 s, to give a customer the same server or kind of line twice, or to put its `leaving` before its `set`.

The `set` and `leaving` lines are judged in order, each with the earlier ones that passed. A line fails if it breaks the set size, zone limit or overlap limit, mixes pools in a set, or takes a quarantine server that another customer holds. A `leaving` also fails if its `set` did. If any fails, nothing runs, the exit code is 2, and standard error has a message for each. Deleting just those lines gives a start that's accepted.

    tenants: line 5: globex breaks the overlap limit of 1 with acme
    tenants: line 8: hooli's set breaks the zone limit of 1

### Writing off a server
A server that has burned out never confirms a drop, so its customers stay `still counted on` it, and may have no room to move. `write-off` ends that. It works in either pool, retires the server if it isn't retired yet, and can be repeated. From then on the server isn't asked to accept or drop anyone, and a customer leaves it at the moment that it would begin to wait:

- Those who are already waiting leave right after the event, in order of joining.
- One who is using it leaves on confirming a set without it. Until then it's counted there, also if its replacement is refused.
- One who leaves several at once leaves them in declared order.

A move to it stands if the client confirms it before the next review, which can only happen if the server had already been asked. Otherwise the server is replaced, or the move is called off. A first set that can't do without it stays unfinished, even if the server works.

Refused moves are tried again in the next review. A server that a customer has left is no longer in its set or its worst day, and doesn't add to the summary's overlap.

**If the server is still alive,** or comes back, the limits depend on the operator, who does two things by hand. Each customer who leaves is struck off the server itself, so it can't crash it later. And a customer whose own traffic has the server down, while another is using it or moving to it, stays counted until it's back up, breaks or is no longer needed. That takes at most 2.25 s. Without that wait, one attacker could have all of a neighbor's servers down at once.

### Carrying a run forward
With `--state`, it prints a scenario that starts where the run ended, in place of the report:

    tmp/main examples/busy-day.txt --state > tomorrow.txt

1. `set-size`, `max-overlap` and `max-per-zone`.
2. One `zone` or `quarantine` line for each server.
3. One `customers` line, in order of joining, if there are any.
4. Each one's `set`, if it has one, and then its `leaving`, if it's still counted elsewhere.
5. `dead` for each broken server.
6. `at 0s retire s1` for each retired one, followed by ` # empty` if nobody is counted on it, so it may be switched off. One that's written off has `at 0s write-off s1` instead, on the same terms.

Servers are in declared order throughout. **Attacks, cuts, network settings and `until` aren't written,** so add those that still apply. The exit code is as without the option. But if any client hasn't confirmed its newest set, it prints nothing, names those customers on standard error, and exits with 1. A customer who is only waiting to move doesn't stop it.

## How it works
A move has three stages, and each is repeated until it's confirmed: the new servers accept the customer, its client switches to the new set, and the old servers drop it. A server counts toward the overlap from before it's asked to accept a customer until it confirms that it has dropped it, or the customer leaves it after a write-off.

Servers report their crashes in heartbeats. A customer is suspect if it has a failing server and no healthy one, and more so the more are failing. The top suspects move to quarantine servers of their own, where the innocent stop looking guilty and are released. NOTES.md has the details.

A server in service, in either pool, is presumed dead in the first review that comes at least 30 s after its last heartbeat arrived, or after the start if none has. It's then defunct, and its customers are moved (see below). The first review after another heartbeat says that it's back, and it serves as before: moves that have begun carry on, nobody is moved back, and refusals to replace it lapse. If every server in service has been silent for 5 s, it's probably the controller that's cut off, so nobody is newly presumed dead in that review, and every count of 30 s starts again.

**The limit of that rule** is that silence can't tell a dead server from one that's cut off. A server that's only cut off, or whose heartbeats are all lost for 30 s, has its customers moved too, and if every server really has died, none is newly presumed dead. Until a dead server has been replaced, which takes at least 30 s and needs room, one attacker can still take a neighbor's last working server. And a dead server counts toward the overlap until it comes back and confirms the drop, or is written off, and can block later moves until then.

### Defunct servers
A server is *defunct* if it's presumed dead, written off, or both retired and silent (unheard for 5 s). In each review, defunct servers are replaced before any other move but an isolation, with customers in order of joining. `Still refused` follows that order.

Until a client confirms its newest set, a defunct member that wasn't in its last confirmed set is replaced, even one that has already accepted it. If there are such members and none can be replaced, the move is called off in that review, after any new refusal lines:

    40.00s  x's move is called off, and it's going back to a1 b1

That's an ordinary move, to the set that the client last confirmed, even if that has retired or defunct servers. Those are replaced in later reviews, as usual. Calling off an isolation ends it for that customer alone, even in a tie. Calling off a release isolates the customer again, on a new probation. A first set has nothing to go back to, so it's never called off. If it's waiting for a defunct server that can't be replaced, and the client may be on a presumed-dead server of an earlier set that it never confirmed, a refusal names that one too: `can't replace s1 for x: its first set is held up, so nothing changes`.

**The limits of these rules:**

- No room is held back. A spare that has gone to a retirement isn't there for a server that dies later, or that's broken but not yet defunct. A customer begins one move in a review, and the next once that has finished, so a less pressing move can take the room in between.
- A move to a dead server hangs until that's defunct, which takes 30 s unless it's retired or written off. While no server in service can be heard, none is newly presumed dead, but every retired one that's silent is defunct.
- A client can still be sent to a server that's dead but not yet defunct, or by a message that's already on its way. It can also be sent to a defunct one in a first set that can't be mended, or in the second or so that it takes to replace another member first.
- Going back can put a customer on servers that are dead, or an attacker among its neighbors again until there's room to isolate it. The server that it gave up on counts toward the overlap until it confirms the drop or is written off.

### Searches that give up
A search for one customer's set gives up after trying 100,000 servers. That answers only for its own newcomer, who is tried again when there may be new room: when a customer leaves a server, or another server becomes usable. Once ten in a row have given up, other newcomers are refused without a search until then:

    can't place c70: ten searches in a row found no acceptable set, so nothing changes

**The limit of that rule** is that either refusal can come while there's still room, and stands for as long as the fleet doesn't change. Another seed may place more. Whenever there may be new room, the searches that gave up are repeated, at some hundredths of a second each. With hundreds of newcomers to a nearly full fleet, that can take several seconds.

### The code
In src/, the nodes' rules are in controller.stet, server.stet and client.stet. search.stet proposes a set for one customer, and quarantine.stet for a group of suspects. ledger.stet refuses any that would break a limit, and simulation.stet joins the nodes to network.stet. start.stet judges the sets that a scenario gives, and state.stet writes them out again.

## What's proved
The proofs are about the controller's records and decisions, and the rules that servers and clients follow. These gaps apply to all of them:

- Reading a scenario, running a review every second, and printing the results are only tested.
- The proof about the network (src/protocol.stet) uses the real server, client and record of a customer's move, but joins them with steps of its own. That the controller and the simulator set them up, pass their messages, call off a move and carry out a write-off in the same way is only tested.
- "Healthy" and "failing" mean what the controller makes of the heartbeats. It's proved that a healthy server isn't silent, and that a failing one has crashed since a customer last left it. The rest of that judgment is only tested.
- Nothing proves that a move finishes. A first set whose server dies, and can't be replaced, stays unfinished.

With those gaps, this is proved:

- **The limits.** In the controller's records, no two customers ever share more servers than the limit, counting old and new ones during a move, or when one is called off. So whatever one customer takes down, any other's full set has a server outside it, though that server may be broken or cut off. Every set keeps to the zone limit. An isolated customer's newest set is in quarantine, and nobody else holds any of it.
- **The nodes.** Whatever the network loses, repeats or delays, a server only accepts customers who are counted on it, and a client that has servers has a full set that accepts it, also when a move is called off at any stage. The client is on a set that the records allow for, and on its newest once that's recorded as confirmed.
- **Crashes.** A customer can only crash a server that accepts it, and stays counted there until it's back up. The exception is a written-off server that has since broken, or that nobody else is using or moving to.
- **The start.** A `set` or `leaving` line is refused just if it breaks a rule under "Starting from a real fleet", and then changes nothing. Each clash that's named is real. Any other line is recorded as given. The controller begins with those records, with just the customers in quarantine isolated, and just the `dead` servers presumed dead. Judging the lines in order is only tested.
- **`--state`.** There's a state just when every client has confirmed its newest set. A run's records can't break the overlap limit or share a quarantine server when they're read back. That the printed scenario is accepted, and starts where the run ended, is only tested.
- **Moves and refusals.** When the controller tries to place, move, isolate or release customers, it either begins a move for all of them, or records a refusal and moves nobody. After each review, every newcomer has a set or a refusal. A move adds only healthy servers that aren't retired, unless it goes back to the last confirmed set. That a replacement keeps the rest of the set, that every retirement is acted on, and that each new refusal reaches the timeline, are only tested.
- **"There is no acceptable set."** When a search for one customer says so, there is none among the healthy servers that aren't retired, with everyone else left where they are. It's only said that a search gave up if that need's own did. Apart from a first set that's held up, the controller only refuses after a failed search, by repeating a refusal that it remembers, or, for a newcomer, when its count of searches that gave up has reached ten. That this count is right, that a remembered refusal is still right, that there's really no room for a group of suspects, and that a search doesn't give up early, are only tested.
- **Dead servers.** Going by the times noted for heartbeats, each review presumes dead just the servers that the rule under "How it works" calls for. None of them was heard in the last 30 s, and none gets new customers. That only a heartbeat changes those times is only tested.
- **Getting off a dead server.** After each review, a customer with such a server in its newest set is in the middle of a move, or has a refusal for that server. If a customer's newest set has a defunct server that its last confirmed set doesn't, it was only given that set in this review, so no such move is left hanging. The exception is a first set, where refusals name each such server and, while it's waiting for one, each presumed-dead server that the client may be on. The servers that are taken for defunct are just those that are. That they're replaced first, that a move is only called off when none can be replaced, and that the other moves finish, are only tested.
- **Calling off.** The customer goes back to just the set that's recorded as last confirmed. It's isolated, on a new probation, just if that set is in quarantine, and nobody else's isolation changes.
- **Write-offs.** A written-off server stays retired, is never asked to accept or drop anyone, and is added to nobody's set, though a customer who never left it may go back to it. An order that was sent before the write-off can still put a customer on it. A customer leaves it as soon as only the drop remains, and no sooner, unless its own traffic has the server down while another needs it. Then it leaves once the controller is told that the crash is over. Telling the controller who has a server down, and the order of leaving, are only tested.
- **Suspects.** Every suspect is ranked, and customers with the same numbers of failing and healthy servers rank equally. Those equals who aren't yet isolated are isolated together or not at all. If one customer holds every failing server, nobody else is isolated. Both leave out a customer who is being released to a set with a defunct server, since calling that off isolates it again. That the top suspects do get picked is only tested.
- **Timing.** An isolation is attempted once any one of its suspects has waited 3 s, whoever else has joined them or been cleared. Probation starts again in any review in which the customer hasn't switched to its set, or has a failing server or no healthy one. A release is only called for after 20 s of probation. That nothing else restarts a suspect's wait, and that the release is then attempted, are only tested.
- **Worst days.** One is worked out for every customer who holds a server. It lists exactly the others whose clients may be using one of those servers, once each, with the servers that each loses and the number of healthy ones that it has left. During a move, that number is for the worst of the sets that the client may be on. That the report hands it the right list of healthy servers is only tested.
- **The exit code.** A finished run's code is 0 just when nothing is refused, and every customer has confirmed its newest set, which has no retired or presumed-dead server. That doesn't mean that its servers are working. That the command exits with that code is only tested.

## What's checked at run time
- Every run is audited from the servers' and clients' own state. It stops if two customers share too many servers, which is checked whenever a server accepts one, or if a client's servers don't all accept it, which is checked every 250 ms. That the simulator calls those checks is proved, and that they stop a run is tested.
- A proposed set is checked by the ledger on every move, and the run stops if it isn't acceptable. That this never happens is only tested.

## What's only tested
- In random runs, the controller says and does just what a plain model of its rules does (src/model.tests). The model tries every subset for every need in every review, so this covers remembered refusals and whole ties, servers that are presumed dead and come back, given starts, write-offs, the order of moves, calling them off, and who is waiting to move. It uses the real ledger.
- In random runs with one attacker and no broken servers, everyone else always has a server that's up, and nobody else is isolated. In those with any faults, once the faults end, every move finishes or is reported as refused, and the summary's outages match what the servers and the network did.
- In random runs in which servers die for good, everyone is off them a minute later and outlasts a neighbor's attack, unless a replacement is refused. An attacker who never stops is isolated, or is refused a move.
- When servers are lost just as moves to them begin, no move is left hanging, a refusal names each dead server that a client ends up on, and no client is switched to a new one that has long been lost. In random tight fleets, no less pressing move takes the room to replace a defunct server.
- Among 10,000 newcomers to a lopsided fleet, one goes without a search just when the last ten gave up (test/lopsided.sh).
- From random starts, the servers and clients begin just as the text says, a lone attacker leaves the others a server, and every need is met or refused. Random runs that are stopped partway read back from `--state` unchanged, and no server that's marked `# empty` accepts anyone.
- With random write-offs of servers in any state, a lone attacker leaves the others a server, every need is met or refused, and a written-off server accepts nobody who has left it. Those runs are carried forward by `--state` too.
- Moves finish during an attack that never ends, with fixed delays from 0 to 2 s.
- In random runs that are stopped partway, the printed worst days match a plain version, and the timeline names every tier of suspects.
- The preference for the least loaded servers, the network's faults, reading a scenario, the rest of the report, and the other exit codes.
