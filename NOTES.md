# Notes

## Rules that must always hold
1. No two customers share more servers than the limit, from the first moment and counting both old and new servers during a move or when one is called off. That holds whatever the network loses, repeats or delays, and even when a server that was presumed dead or written off comes back.
2. One customer's destructive traffic leaves every other customer a server that it can't crash. That server is working unless it's broken or cut off, and hasn't been replaced (see rule 10).
3. Neither a move nor calling one off leaves a customer short: it's only ever sent to a full set of servers that all accept it.
4. If the controller finds no acceptable set, it says so and changes nothing, apart from calling off a move to a defunct server. It never says that there is none when there is one, for a customer or for a whole tie.
5. Customers who are equally consistent with the failures are reported as equally suspect, and are isolated together or not at all. But a move that's called off takes just its own customer out of quarantine, or back in.
6. Nobody is isolated for failures that one other customer caused alone.
7. A customer's worst day lists everyone who would lose a server, and nobody else.
8. No two customers hold the same quarantine server, and an isolated customer's set has no other kind.
9. No set has more servers in one zone than the zone limit.
10. While the controller can hear the fleet and the client, a customer is moved off a presumed-dead server or a refusal names that server, even if an earlier move got stuck.
11. No server is presumed dead within 30 s of being heard.
12. Exit code 0 means that nothing is refused, and that every customer has a set, with no retired or presumed-dead server in it, and is using the set that the report shows.
13. A start is used exactly as given, or is refused for a reason that README.md gives.
14. Whatever `--state` prints is accepted as a scenario, and starts every customer with the same set, isolation and counted servers.
15. A written-off server is never asked to accept or drop a customer, and is never picked for a new one.

## Other rules
- The nodes repeat unconfirmed messages and send heartbeats every 250 ms. The controller decides on moves once a second, and an attacker sends to each of its servers once a second. Ordinary requests aren't simulated. A server that's added later sends heartbeats from the start, and they count as messages.
- A crashed server is down for about 2 s, and remembers its customers. The controller can be cut off, but never crashes. Operators' commands reach it directly.
- A server is failing for 10 s after a crash that it has reported. Otherwise it's healthy, unless it has been silent for 5 s. Silence neither accuses nor clears anyone.
- Once a customer has left a server, that server's earlier crashes aren't held against those who stayed. Judging this assumes that the nodes' clocks agree, but the overlap limit doesn't.
- "Equally consistent" means the same number of failing servers, and no healthy one. Of two suspects, the one with a silent server in place of a failing one ranks lower, although nothing clears it.
- Isolation is a move to quarantine servers that nobody else holds, within the zone limit. So a pool that's all in one zone can't be used if the limit calls for several. A tie moves whole or not at all, so a troublemaker stays where it is until there's room for all of its equals.
- Isolation takes more failing servers than the overlap limit, so an attacker with a dead server may not be isolated until that's replaced. It waits 3 s for more evidence. The wait ends once any one of the top suspects has been among them for that long, whoever else has come or gone, and a newer one goes along with it. Only the top tier of those who aren't yet isolated is moved, and a lower tier waits behind one that was refused, even if there's room for it.
- An isolated customer is released after 20 s in which none of its servers was failing and at least one was healthy. That is counted in whole reviews, from the last one that saw otherwise, or saw that its client hadn't yet confirmed its set. It gets a new set, which needn't be its old one.
- Only healthy servers that aren't retired get new customers, the least loaded first. "No acceptable set" is about those, and about the other customers' sets as they are: nobody is moved to make room.
- A customer who is isolated again while it still holds usable quarantine servers goes back to those.
- A customer who is due for release has a defunct quarantine server replaced first, if it can be. If a customer's defunct servers can't be replaced, its other moves are still tried in that review.
- Members that are retired or presumed dead are replaced one at a time, once any earlier move has finished, though that doesn't wait for a silent server to confirm a drop. A new server that's retired or goes silent before it confirms is replaced too.
- A move is called off in its customer's turn, right after that customer's own refusals, which stay in `Still refused` until the next review. A search that gave up counts as one of them. A confirmation that arrives after a newer move has begun doesn't count, so the customer goes back to the set before.
- If a move to a written-off server is given up before the client was told to use it, the customer leaves it right after the line for the replacement or the calling off, and the rest of the same review can use the room.
- A write-off at 0 s also lets go of those whose `leaving` line names the server, wherever their lines stand.
- Only a heartbeat counts as hearing a server, and a confirmation doesn't. A review with no server in service counts as one in which all are silent.
- The lines `is presumed dead` and `is back` come first in a review, in the order that the servers were declared. A retired server gets neither, and stays retired.
- A search that gives up says that it found no set, and not that there is none. Looking for room to isolate never stops early. Any refusal is tried again when a customer leaves a server or another server becomes usable.
- Only newcomers' searches count toward the ten in a row, across reviews. The count starts again when one is placed, or there may be new room. Newcomers are then tried in order of joining, so ten more that give up can leave a later one without its turn. A search that shows there's no set answers for every newcomer who hasn't already been refused since there was last new room.
- Worst days are for the end of the run, and go by what the controller knows, so a server that died in the last 5 s may still count as healthy. A customer who is moving can take down its old and new servers, and can lose any that its client has been told to use. What it has left is counted on the worst of the sets that its client may still be on.
- "Lost every server" is sampled every 250 ms, and doesn't count the time before a customer has its first set. A server that's cut off counts as lost, but a customer who is itself cut off hasn't lost its servers.
- The lines `set`, `leaving` and `dead` take effect before any event at 0 s, wherever they stand. They can name what's added or joins at 0 s. A `dead` line names one server, and repeating it changes nothing. Like any server that broke at 0 s, a dead one reports that crash if it's repaired within 10 s.
- The set size, the zone limit and keeping to one pool are about a set, so a `leaving` line can name any number of servers, in any zones and both pools. A `leaving` with no `set` is a bad scenario. A worst day lists the set's servers before those that it started out leaving.
- The limits are only judged once the scenario has no other mistake. A failed line's message gives every rule that it breaks, and for each, the first customer in declared order that it clashes with. A `leaving` whose `set` failed isn't judged any further.
- A customer who is named in any refusal, even one to isolate or release it, isn't also listed as waiting to move.
- `--state` writes `dead` for the servers that really are broken, whatever the controller thinks. So one that has only just broken starts the next run presumed dead, and one that was only cut off, or is restarting, starts it healthy. Suspicions and recent crashes aren't carried forward, and probation starts again. So an attacker that's still counted on a written-off server leaves it at 0 s of the next run.
