# Notes

## Open questions about the spec
- **What is isolation?** The spec doesn't say. Here it's a move to servers that nobody else has, from a quarantine pool that the scenario declares.
- **What if there's room to isolate only some of the customers who are equally suspect?** Picking among them would be arbitrary, so none is isolated, and the controller says so. The cost is that a real troublemaker stays where it is until there's room for all.
- **When does an old server stop counting toward the overlap?** Here, only once it has confirmed that it dropped the customer. A server that never answers again counts forever, which can block later moves. Giving up on it sooner would break the limit if it was only cut off.

## Rules that must always hold
1. No two customers share more servers than the limit, counting both old and new servers during a move, whatever the network loses, repeats or delays.
2. One customer's destructive traffic leaves every other customer a working server.
3. A move never leaves a customer short: it's only ever sent to a full set of servers that all accept it.
4. If the controller finds no acceptable set, it says so and changes nothing.
5. Customers who are equally consistent with the failures are reported as equally suspect, and are isolated together or not at all.
6. Nobody is isolated for failures that one other customer caused alone.
7. A customer's worst day lists everyone who would lose a server, and nobody else.
