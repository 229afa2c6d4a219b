# Notes

## Rules that must always hold
1. No two customers share more servers than the limit, from the first moment and counting both old and new servers during a move or when one is called off. That holds whatever the network loses, repeats or delays, and even when a server that was presumed dead or written off comes back.
2. One customer's destructive traffic leaves every other customer a server that it can't crash. That server is working unless it's broken or cut off, and hasn't been replaced (see rule 10).
3. Neither a move nor calling one off leaves a customer short: it's only ever sent to a full set of servers that all accept it.
4. If the controller finds no acceptable set, it says so and changes nothing, apart from calling off a move to a defunct server. It never says that there is none when there is one, for a customer or for a whole tie.
5. Customers who are equally consistent with the failures are reported as equally suspect, and are isolated together or not at all. But a move that's called off takes just its own customer out of quarantine, or back in.
6. Nobody is isolated for failures that one other customer caused alone.
7. A customer's worst day lists everyone who would lose a server that their client may be using, and nobody else.
8. No two customers hold the same quarantine server, and an isolated customer's set has no other kind.
9. No set has more servers in one zone than the zone limit.
10. While the controller can hear the fleet and the client, a customer is moved off a presumed-dead server or a refusal names that server, even if an earlier move got stuck.
11. No server is presumed dead within 30 s of being heard.
12. Exit code 0 means that nothing is refused, and that every customer has a set, with no retired or presumed-dead server in it, and is using the set that the report shows.
13. A start is used exactly as given, or is refused for a reason that README.md gives.
14. Whatever `--state` prints is accepted as a scenario, and starts every customer with the same set, isolation and counted servers.
15. A written-off server is never asked to accept or drop a customer, and is never picked for a new one.

## Other rules

### The simulation
- The nodes repeat unconfirmed messages and send heartbeats every 250 ms. An attacker sends to each of its servers once a second. Ordinary requests aren't simulated. A server that's added later sends heartbeats from the start, and they count as messages.
- A crashed server is down for about 2 s, and remembers its customers. The controller can be cut off, but never crashes. Operators' commands reach it directly.

### Suspects and isolation
- A server is failing for 10 s after a crash that it has reported. Otherwise it's healthy, unless it's silent. Silence neither accuses nor clears anyone.
- Once a customer has left a server, that server's earlier crashes aren't held against those who stayed. Judging this assumes that the nodes' clocks agree, but the overlap limit doesn't.
- Suspects rank by their number of failing servers, and "equally consistent" means the same number. So of two suspects, the one with a silent server in place of a failing one ranks lower.
- Isolation keeps to the zone limit, so a pool that's all in one zone can't be used if the limit calls for several. A troublemaker stays where it is until there's room for all of its equals. One who still holds usable quarantine servers goes back to those.
- Isolation takes more failing servers than the overlap limit, and waits 3 s for more evidence. The wait ends once any one of the top suspects has been among them for that long, whoever else has come or gone, and a newer one goes along with it. Only the top tier of those who aren't yet isolated is moved, and a lower tier waits behind one that was refused, even if there's room for it.
- Probation needs none of the customer's servers to be failing, and at least one to be healthy. It's counted in whole reviews, from the last one that saw otherwise, or saw that the client hadn't yet confirmed its set. A released customer gets a new set, which needn't be its old one.

### Dead servers
- A server in service, in either pool, is presumed dead in the first review at least 30 s after its last heartbeat arrived, or after the start if none has. A confirmation doesn't count as hearing it.
- The first review after another heartbeat says that the server is back. Moves that have begun carry on, nobody is moved back, and refusals to replace it lapse.
- In a review in which every server in service is silent, or there's none, nobody is newly presumed dead, and every count of 30 s starts again. A retired server that's silent is defunct even then.
- The lines `is presumed dead` and `is back` come first in a review, in the order that the servers were declared. A retired server gets neither.

### Moves
- A review tries an isolation first, then replaces defunct servers, and then tries the other moves, with customers in order of joining in each pass. `Still refused` follows that order. A customer begins one move in those passes, and if its defunct servers can't be replaced, its other moves are still tried.
- Only healthy servers that aren't retired get new customers, the least loaded first. "No acceptable set" is about those, and about the other customers' sets as they are: nobody is moved to make room.
- A server counts toward the overlap from before it's asked to accept a customer until the customer has left it.
- Members that are retired or presumed dead are replaced one at a time, once any earlier move has finished, though that doesn't wait for a silent server to confirm a drop. A new server that's retired or goes silent before it confirms is replaced too.
- Until a client confirms its newest set, a defunct member that wasn't in its last confirmed set is replaced, even one that has already accepted it.
- If there are such members and none can be replaced, the move is called off in its customer's turn, right after that customer's own refusals, which stay in `Still refused` until the next review. A search that gave up counts as one of them.
- Calling off is an ordinary move, even to a set with retired or defunct servers, which later reviews replace. Calling off a release starts a new probation. A confirmation that arrives after a newer move has begun doesn't count, so the customer goes back to the set before.
- If a first set is waiting for a defunct server that can't be replaced, and the client may be on a presumed-dead server of an earlier set that it never confirmed, a refusal names that one too: `can't replace s1 for x: its first set is held up, so nothing changes`.

### Searches and refusals
- There may be new room when a customer leaves a server, or another server becomes usable. Any refusal is tried again in the next review after that.
- A search that gives up says that it found no set, and not that there is none, and answers only for its own customer. Looking for room to isolate never stops early.
- Only newcomers' searches count toward the ten in a row, across reviews. Those who then go without one are told `ten searches in a row found no acceptable set`. The count starts again when one is placed, or there may be new room. Newcomers are then tried in order of joining, so ten more that give up can leave a later one without its turn.
- A newcomer's search that shows there's no set answers for every newcomer who hasn't already been refused since there was last new room.

### Write-offs
- Those who are already waiting for the server's drop leave right after the event, in order of joining. At 0 s that includes those whose `leaving` line names it, wherever their lines stand. One who leaves several servers at once leaves them in declared order.
- One who is using the server leaves on confirming a set without it. Until then it's counted there, also if its replacement is refused. An attacker who has it down waits at most 2.25 s more.
- A move to the server stands if the client confirms it before the next review, which can only happen if the server had already been asked. A first set that can't do without it stays unfinished, even if the server works.
- If a move to it is given up before the client was told to use it, the customer leaves it right after the line for the replacement or the calling off, and the rest of the same review can use the room.

### The start
- The lines `set`, `leaving` and `dead` take effect before any event at 0 s, wherever they stand. They can name what's added or joins at 0 s. A `dead` line names one server, and repeating it changes nothing. A dead server reports its crash if it's repaired within 10 s.
- The set size, the zone limit and keeping to one pool are about a set, so a `leaving` line can name any number of servers, in any zones and both pools.
- The limits are only judged once the scenario has no other mistake. A failed line's message gives its number and every rule that it breaks, and for each, the first customer in declared order that it clashes with. A `leaving` whose `set` failed isn't judged any further.

### The report and `--state`
- `Still moving` lists, in order of joining, each customer who has a set, its first included, that its client hasn't confirmed, and each who is `waiting to move`. That's one who has no set, or has a retired or presumed-dead server in it, and isn't named in any refusal. Waiting only for an old server to confirm a drop doesn't count.
- Worst days are for the end of the run, and go by what the controller knows, so a server that died in the last 5 s may still count as healthy. A customer who is moving can take down its old and new servers. What it has left is counted on the worst of the sets that its client may still be on.
- A worst day lists a given set's servers before those that the customer started out leaving. A server that a customer has left is no longer in its set or its worst day, and doesn't add to the summary's overlap.
- "Lost every server" is sampled every 250 ms, and doesn't count the time before a customer has its first set. A server that's cut off counts as lost, but a customer who is itself cut off hasn't lost its servers.
- `--state` writes `set-size`, `max-overlap` and `max-per-zone`, then a `zone` or `quarantine` line for each server, and then one `customers` line in order of joining, if there are any. Each customer's `set` and `leaving` follow, if it has them, then the `dead` lines, and last an `at 0s retire` or `at 0s write-off` for each server that's out of service. Servers are in declared order throughout. A customer who is only waiting to move doesn't stop it.
- `--state` writes `dead` for the servers that really are broken, whatever the controller thinks. So one that has only just broken starts the next run presumed dead, and one that was only cut off, or is restarting, starts it healthy. Suspicions and recent crashes aren't carried forward, and probation starts again. So an attacker that's still counted on a written-off server leaves it at 0 s of the next run.
