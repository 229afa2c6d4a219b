// What the search's counts mean, and why none of its shortcuts skips an acceptable set.
part of search

spec fn tally(counts: [Int], at: Int) -> Int { counts.get(at) else 0 }

spec fn on(tenants: [List<CustomerId>], server: ServerId) -> [CustomerId] {
  if tenants.get(Int(server)) is some(others) { others } else { [] }
}

spec fn lists_tenants(ledger: Ledger, customer: CustomerId, tenants: [List<CustomerId>]) -> Bool {
  every server: ServerId {
    on(tenants, server).all_distinct(other => other) and every other: CustomerId {
      on(tenants, server).has(other) == (other != customer and held_by(ledger, other).has(server))
    }
  }
}

spec fn at_limit(others: [CustomerId], shared: [Int], limit: Int) -> Int {
  others.count(other => tally(shared, Int(other)) == limit)
}

spec fn counts_blockers(
  tenants: [List<CustomerId>],
  shared: [Int],
  blockers: [Int],
  limit: Int,
) -> Bool {
  every server: ServerId {
    tally(blockers, Int(server)) == at_limit(on(tenants, server), shared, limit)
  }
}

spec fn number_in(ledger: Ledger, servers: [ServerId], zone: Int) -> Int {
  servers.count(server => zone_of(ledger.machines, server) == zone)
}

spec fn counts_zones(ledger: Ledger, counts: [Int], servers: [ServerId]) -> Bool {
  every zone: Int { tally(counts, zone) == number_in(ledger, servers, zone) }
}

// Whether `in_zone` and `shared` are right for the servers that have been chosen.
spec fn Search.is_counted(self) -> Bool {
  counts_zones(@ledger, @in_zone.items, @chosen) and every other: CustomerId {
    other == @customer
      or tally(@shared.items, Int(other))
        == overlap(during(@held, @chosen), held_by(@ledger, other))
  }
}

spec fn Search.is_in_others_quarantine(self, server: ServerId) -> Bool {
  is_quarantine(@ledger.machines, server) and not on(@tenants.items, server).is_empty()
}

spec fn Search.has_room_for(self, server: ServerId) -> Bool {
  tally(@in_zone.items, zone_of(@ledger.machines, server)) < @policy.max_per_zone
    and (tally(@blockers.items, Int(server)) == 0 or @held.has(server))
}

// Whether the set is acceptable, and adding some of the candidates to the chosen servers makes it.
spec fn can_reach(
  ledger: Ledger,
  customer: CustomerId,
  chosen: [ServerId],
  candidates: [ServerId],
  set: [ServerId],
) -> Bool {
  is_acceptable(ledger, customer, set)
    and is_distinct(chosen)
    and is_within(chosen, set)
    and every server in set { chosen.has(server) or candidates.has(server) }
}

// The room in the first `zones` zones.
spec fn room_in(left: [Int], used: [Int], max_per_zone: Int, zones: Int) -> Int {
  if zones <= 0 { return 0 }
  room_in(left, used, max_per_zone, zones - 1)
    + min(tally(left, zones - 1), max_per_zone - tally(used, zones - 1))
}

// Distinct servers that are all in a second list have no more in any zone than it has.
proof fn part_has_no_more(ledger: Ledger, part: [ServerId], whole: [ServerId], zone: Int) {
  require is_distinct(part), is_within(part, whole)
  claim number_in(ledger, part, zone) <= number_in(ledger, whole, zone)

  pigeonhole(
    part.filter(server => zone_of(ledger.machines, server) == zone),
    server => server,
    whole.filter(server => zone_of(ledger.machines, server) == zone),
  )
}

proof fn zone_limit_holds(
  ledger: Ledger,
  customer: CustomerId,
  part: [ServerId],
  set: [ServerId],
  zone: Int,
) {
  require is_acceptable(ledger, customer, set), is_distinct(part), is_within(part, set)
  claim number_in(ledger, part, zone) <= ledger.policy.max_per_zone

  part_has_no_more(ledger, part, set, zone)
}

proof fn member_is_not_reserved(search: Search, set: [ServerId], server: ServerId) {
  require is_acceptable(search.ledger, search.customer, set), set.has(server)
  claim not search.is_in_others_quarantine(server)

  if on(search.tenants.items, server).first() is some(other) {
    prove other != search.customer and held_by(search.ledger, other).has(server)
  }
}

// A server that doesn't fit isn't in any acceptable set that has the chosen ones.
proof fn member_fits(search: Search, candidates: [ServerId], set: [ServerId], server: ServerId) {
  require search.is_counted(),
    can_reach(search.ledger, search.customer, search.chosen, candidates, set),
    set.has(server)
  claim search.chosen.has(server) or search.has_room_for(server)

  if search.chosen.has(server) { return }
  more = search.chosen + [server]
  zone_limit_holds(
    search.ledger,
    search.customer,
    more,
    set,
    zone_of(search.ledger.machines, server),
  )
  if search.held.has(server) { return }
  prove every other in on(search.tenants.items, server) {
    tally(search.shared.items, Int(other)) < search.policy.max_overlap
  } by {
    theirs = held_by(search.ledger, other)
    overlap_is_at_most(during(search.held, more), theirs, during(search.held, set), theirs)
    prove overlap(during(search.held, more), theirs)
      == overlap(during(search.held, search.chosen), theirs) + 1
  }
}

// A set either has the first candidate as a new member, or can do without it.
proof fn with_or_without(
  ledger: Ledger,
  customer: CustomerId,
  chosen: [ServerId],
  candidates: [ServerId],
  at: Int,
  set: [ServerId],
) {
  require 0 <= at < candidates.size, can_reach(ledger, customer, chosen, candidates[at..], set)
  claim can_reach(ledger, customer, chosen + [candidates[at]], candidates[at + 1..], set)
    or can_reach(ledger, customer, chosen, candidates[at + 1..], set)
}

proof fn chosen_is_too_few(
  ledger: Ledger,
  customer: CustomerId,
  chosen: [ServerId],
  set: [ServerId],
) {
  claim if can_reach(ledger, customer, chosen, [], set) { chosen.size == ledger.policy.set_size }

  if can_reach(ledger, customer, chosen, [], set) {
    pigeonhole(set, server => server, chosen)
    pigeonhole(chosen, server => server, set)
  }
}

// The servers that a set still needs all fit in the room that the zones have left.
proof fn room_is_enough(search: Search, left: [Int], candidates: [ServerId], set: [ServerId]) {
  require search.is_counted(),
    counts_zones(search.ledger, left, candidates),
    left.size == search.in_zone.items.size
  claim if can_reach(search.ledger, search.customer, search.chosen, candidates, set) {
    search.chosen.size + room_in(left, search.in_zone.items, search.policy.max_per_zone, left.size)
      >= search.policy.set_size
  }

  ledger = search.ledger
  if not can_reach(ledger, search.customer, search.chosen, candidates, set) { return }
  rest = set.filter(server => not search.chosen.has(server))
  pigeonhole(set, server => server, search.chosen + rest)
  prove every zone in 0..left.size {
    number_in(ledger, rest, zone)
      <= min(tally(left, zone), search.policy.max_per_zone - tally(search.in_zone.items, zone))
  } by {
    part_has_no_more(ledger, rest, candidates, zone)
    zone_limit_holds(ledger, search.customer, search.chosen + rest, set, zone)
  }

  prove every server in rest { 0 <= zone_of(ledger.machines, server) < left.size } by {
    prove number_in(ledger, candidates, zone_of(ledger.machines, server)) > 0
  }

  zones_add_up(ledger, rest, left, search.in_zone.items, search.policy.max_per_zone, left.size)
}

proof fn zones_add_up(
  ledger: Ledger,
  servers: [ServerId],
  left: [Int],
  used: [Int],
  max_per_zone: Int,
  zones: Int,
) {
  require zones >= 0,
    every zone in 0..zones {
      number_in(ledger, servers, zone) <= min(tally(left, zone), max_per_zone - tally(used, zone))
    }

  claim servers.count(server => 0 <= zone_of(ledger.machines, server) < zones)
    <= room_in(left, used, max_per_zone, zones)

  if zones > 0 {
    zones_add_up(ledger, servers, left, used, max_per_zone, zones - 1)
  }
}
