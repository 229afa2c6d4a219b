// Looks for an acceptable set of servers. It only proposes one, and the ledger has the last word.
part proofs/search

import random { Rng }
import ./fleet { CustomerId, Fleet, ServerId, ZoneId }
import ./ledger {
  Ledger, Policy, during, held_by, is_acceptable, is_quarantine, overlap, overlap_is_at_most,
  zone_of,
}
import ./placement { is_distinct, is_within }

// The search is exhaustive, which can take exponential time in a nearly full fleet. The controller
// has other work to do, so it stops after trying this many servers, and says that it did.
pub const max_tries = 100_000

pub data Request {
  customer: CustomerId,
  keep: List<ServerId>,        // Servers that it already holds, and that stay in its set.
  candidates: List<ServerId>,  // Servers that may fill the rest of the set.
}

// Why a search found nothing.
pub type NoSet = none_exists | gave_up

// Whether the ledger would accept this set, and it's made up as the request asks.
pub spec fn answers(ledger: Ledger, request: Request, set: [ServerId]) -> Bool {
  is_acceptable(ledger, request.customer, set)
    and is_within(request.keep, set)
    and every server in set { request.keep.has(server) or request.candidates.has(server) }
}

type Search {
  fleet: read Fleet,
  ledger: read Ledger,
  policy: Policy,
  customer: CustomerId,
  held: [ServerId],
  tenants: SideTable<ServerId, List<CustomerId>>,  // The other customers on each server.
  shared: SideTable<CustomerId, Int>,              // The overlap so far with each of them.
  blockers: SideTable<ServerId, Int>,              // How many of its tenants are at the limit.
  in_zone: SideTable<ZoneId, Int>,
  chosen: List<ServerId>,
  tries_left: Int,
}
  claim @policy == @ledger.policy and @held == held_by(@ledger, @customer)
  claim @in_zone.items.size == @fleet.zones.size
  claim lists_tenants(@ledger, @customer, @tenants.items)
  claim counts_blockers(@tenants.items, @shared.items, @blockers.items, @policy.max_overlap)

pub fn find_set(
  fleet: Fleet,
  ledger: Ledger,
  request: Request,
  edit rng: Rng,
  tries: Int = max_tries,
) -> List<ServerId> {
  proved require is_distinct(request.keep),
    is_within(request.keep, held_by(ledger, request.customer))

  // If it says that there's no acceptable set, there is none.
  claim if fails :none_exists {
    every set: List<ServerId> { not answers(ledger, request, set) }
  }

  claim if succeeds {
    every server in result { request.keep.has(server) or request.candidates.has(server) }
  }

  var search = Search(fleet, ledger, request, tries)
  candidates = request.candidates.filter(server => {
    not request.keep.has(server) and not search.is_reserved(server)
  })

  ranked = search.best_first(candidates, edit rng)
  prove every set: List<ServerId> {
    if answers(ledger, request, set) {
      can_reach(ledger, request.customer, request.keep, ranked, set)
    }
  } by {
    prove every server in set { not search.is_in_others_quarantine(server) } by {
      member_is_not_reserved(search, set, server)
    }
  }

  if not search.fill(ranked) { fail NoSet.none_exists }
  search.chosen.sorted()
}

fn Search.new(fleet: Fleet, ledger: Ledger, request: Request, tries: Int) -> Search {
  proved require is_within(request.keep, held_by(ledger, request.customer))
  claim result.chosen == request.keep and result.customer == request.customer
  claim identical(result.ledger, ledger) and result.is_counted()

  tenants = tenants_of(ledger, request.customer)
  var search = Search {
    fleet,
    ledger,
    policy: ledger.policy,
    customer: request.customer,
    held: ledger.placement(request.customer).held,
    shared: SideTable.filled(ledger.placements, 0),
    blockers: SideTable.filled_by(tenants.items, others => if ledger.policy.max_overlap == 0 {
      others.size
    } else {
      0
    }),
    tenants,
    in_zone: SideTable.filled(fleet.zones, 0),
    chosen: request.keep,
    tries_left: tries,
  }

  // The servers that the customer is leaving count too, since it has them during the move.
  held = ledger.placement(request.customer).held
  for at, server in held {
    invariant every other: CustomerId {
      other == request.customer
        or tally(search.shared.items, Int(other)) == overlap(held[..at], held_by(ledger, other))
    }

    search.share(server, 1)
  }

  for at, server in request.keep {
    invariant counts_zones(ledger, search.in_zone.items, request.keep[..at])

    search.in_zone[search.zone(server)] += 1
  }

  search
}

// The customers on each server, apart from this one.
fn tenants_of(ledger: Ledger, customer: CustomerId) -> SideTable<ServerId, List<CustomerId>> {
  claim lists_tenants(ledger, customer, result.items)

  var tenants = SideTable<ServerId, List<CustomerId>>.filled(ledger.machines, [])
  for index, placement in ledger.placements {
    if index == Int(customer) { continue }
    for at, held in placement.held {
      invariant every server: ServerId {
        on(tenants.items, server).all_distinct(other => other) and every other: CustomerId {
          on(tenants.items, server).has(other)
            == if Int(other) == index {
              placement.held[..at].has(server)
            } else {
              Int(other) < index and other != customer and held_by(ledger, other).has(server)
            }
        }
      }

      tenants[held].push(CustomerId(index))
    }
  }

  tenants
}

fn Search.zone(self, server: ServerId) -> ZoneId { @ledger.machines[Int(server)].zone }

fn Search.is_reserved(self, server: ServerId) -> Bool {
  claim result == @is_in_others_quarantine(server)

  @ledger.machines[Int(server)].pool is :quarantine and not @tenants[server].is_empty()
}

// Puts the least loaded servers first. Among equals, the zone with the most left goes first, so
// that a small zone isn't used up early, and chance decides the rest.
fn Search.best_first(self, candidates: [ServerId], edit rng: Rng) -> List<ServerId> {
  claim is_within(result, candidates) and is_within(candidates, result)

  var shuffled = copy candidates, seen = Map<(Int, ZoneId), Int>()
  rng.shuffle(edit shuffled)
  var ranked = List<(ServerId, (Int, Int))>()
  for at, server in shuffled {
    invariant ranked.size == at and every done in 0..at { ranked[done].0 == shuffled[done] }

    load = @tenants[server].size
    edit alike = seen.get_or_insert((load, @zone(server)), 0)
    alike += 1
    ranked.push((server, (load, -alike)))
  }

  ranked.sorted_by(((_, rank)) => rank).map(((server, _)) => server)
}

// Completes the set from these candidates, or returns false and leaves it as it was.
fn Search.fill(edit self, candidates: [ServerId]) -> Bool {
  proved require @is_counted()
  claim if fails { fails NoSet.gave_up }
  claim if succeeds {
    every server in @chosen { (old @chosen).has(server) or candidates.has(server) }
  }

  claim if succeeds and not result {
    @chosen == old @chosen
      and @is_counted()
      and every set: List<ServerId> { not can_reach(@ledger, @customer, @chosen, candidates, set) }
  }

  if @chosen.size == @policy.set_size { return true }
  fitting = candidates.filter(server => @fits(server))
  prove every set: List<ServerId> {
    if can_reach(@ledger, @customer, @chosen, candidates, set) {
      can_reach(@ledger, @customer, @chosen, fitting, set)
    }
  } by {
    prove every server in set { @chosen.has(server) or @has_room_for(server) } by {
      member_fits(self, candidates, set, server)
    }
  }

  var left_in_zone = SideTable<ZoneId, Int>.filled(@fleet.zones, 0)
  for at, server in fitting {
    invariant counts_zones(@ledger, left_in_zone.items, fitting[..at])

    left_in_zone[@zone(server)] += 1
  }

  for at, server in fitting {
    invariant @chosen == old @chosen and @is_counted()
    invariant counts_zones(@ledger, left_in_zone.items, fitting[at..])
    invariant every set: List<ServerId> {
      if can_reach(@ledger, @customer, @chosen, candidates, set) {
        can_reach(@ledger, @customer, @chosen, fitting[at..], set)
      }
    }

    if @chosen.size + @room(left_in_zone) < @policy.set_size {
      prove every set: List<ServerId> {
        not can_reach(@ledger, @customer, @chosen, fitting[at..], set)
      } by {
        room_is_enough(self, left_in_zone.items, fitting[at..], set)
      }

      return false
    }

    if @tries_left == 0 { fail NoSet.gave_up }
    @tries_left -= 1

    @choose(server)
    if @fill(fitting[at + 1..]) { return true }
    prove every set: List<ServerId> {
      if can_reach(@ledger, @customer, old @chosen, fitting[at..], set) {
        can_reach(@ledger, @customer, old @chosen, fitting[at + 1..], set)
      }
    } by {
      with_or_without(@ledger, @customer, old @chosen, fitting, at, set)
    }

    @take_back()
    left_in_zone[@zone(server)] -= 1
  }

  prove every set: List<ServerId> {
    not can_reach(@ledger, @customer, @chosen, fitting[fitting.size..], set)
  } by {
    chosen_is_too_few(@ledger, @customer, @chosen, set)
  }

  false
}

fn Search.fits(self, server: ServerId) -> Bool {
  @in_zone[@zone(server)] < @policy.max_per_zone and (@blockers[server] == 0 or @held.has(server))
}

// The most servers that the zones could still add to the set.
fn Search.room(self, left_in_zone: SideTable<ZoneId, Int>) -> Int {
  claim result
    == room_in(left_in_zone.items, @in_zone.items, @policy.max_per_zone, @in_zone.items.size)

  var room = 0
  for zone, used in @in_zone.items {
    room += min(left_in_zone.items[zone], @policy.max_per_zone - used)
  }

  room
}

fn Search.choose(edit self, server: ServerId) {
  proved require @is_counted()
  claim @chosen == old @chosen + [server] and @is_counted()

  @chosen.push(server)
  @count_in(server, 1)
}

fn Search.take_back(edit self) {
  proved require @is_counted(), not @chosen.is_empty()
  claim @chosen == (old @chosen)[..(old @chosen).size - 1] and @is_counted()

  server = @chosen.pop() else panic("a server was chosen")
  @count_in(server, -1)
}

// Counts a chosen server in if `change` is 1, or back out if it's -1.
fn Search.count_in(edit self, server: ServerId, change: Int) {
  @in_zone[@zone(server)] += change
  if not @held.has(server) { @share(server, change) }
}

fn Search.share(edit self, server: ServerId, change: Int) {
  claim every other: CustomerId {
    tally(@shared.items, Int(other))
      == tally(old @shared.items, Int(other))
        + if on(@tenants.items, server).has(other) { change } else { 0 }
  }

  for at in 0..@tenants[server].size {
    invariant every other: CustomerId {
      tally(@shared.items, Int(other))
        == tally(old @shared.items, Int(other))
          + if on(@tenants.items, server)[..at].has(other) { change } else { 0 }
    }

    @share_with(@tenants[server][at], change)
  }
}

fn Search.share_with(edit self, other: CustomerId, change: Int) {
  proved require other != @customer
  claim @shared.items
    == (old @shared.items).with_item_at(Int(other), (old @shared.items)[Int(other)] + change)

  was_at_limit = @shared[other] == @policy.max_overlap
  @shared[other] += change
  is_at_limit = @shared[other] == @policy.max_overlap
  if was_at_limit != is_at_limit {
    add_to_each(edit @blockers, @ledger.placement(other).held, Int(is_at_limit) - Int(was_at_limit))
  }

  prove every server: ServerId {
    tally(@blockers.items, Int(server))
      == at_limit(on(@tenants.items, server), @shared.items, @policy.max_overlap)
  }
}

fn add_to_each(edit counts: SideTable<ServerId, Int>, servers: [ServerId], change: Int) {
  proved require is_distinct(servers)
  claim every server: ServerId {
    tally(counts.items, Int(server))
      == tally(old counts.items, Int(server)) + if servers.has(server) { change } else { 0 }
  }

  for next in servers { counts[next] += change }
}
