import random
import ./helpers { all_servers, fleet_of, ids }

const acme = CustomerId(0)
const globex = CustomerId(1)
const initech = CustomerId(2)

// Servers 0 to 3 are in one zone and 4 to 7 in another, and the last two of each are for
// quarantine.
fn two_zones() -> Fleet {
  var fleet = fleet_of([4, 4], 5)
  for server in ids([2, 3, 6, 7]) { fleet.servers[server].pool = :quarantine }
  fleet
}

fn acme_on(set: [Int], leaving: [Int]) -> Start {
  var start = Start(two_zones(), Policy { set_size: 2, max_overlap: 1, max_per_zone: 1 })
  expect start.add_set(acme, ids(set)) == [] and start.add_leaving(acme, ids(leaving)) == []
  start
}

fn beside_acme(set: List<Int>) -> List<Breach> {
  var start = acme_on([0, 4], [5, 2])
  start.add_set(globex, ids(set))
}

test beside_acme {
  [1, 4]    => []
  [3, 7]    => []
  []        => [:set_size]
  [1]       => [:set_size]
  [0, 1]    => [:zone_limit]
  [1, 7]    => [:mixed_pools]
  [0, 4]    => [:overlap(acme)]
  [0, 5]    => [:overlap(acme)]
  [2, 7]    => [:shared_quarantine(acme)]
  [0, 2, 4] => [:set_size, :zone_limit, :mixed_pools, :overlap(acme), :shared_quarantine(acme)]
}

test "servers that are being left count with the set, and need a set" {
  var start = acme_on([0, 4], [2])
  expect start.add_set(globex, ids([0, 5])) == []
  expect start.add_leaving(globex, ids([4])) == [:overlap(acme)]
  expect start.add_leaving(globex, ids([2])) == [:overlap(acme), :shared_quarantine(acme)]
  expect start.add_leaving(initech, ids([1])) == [:no_set]
  expect start.add_leaving(globex, ids([1, 3, 7])) == []
}

test "a customer starts on its set, and only the servers that it's leaving get an order" {
  start = acme_on([0, 4], [5])
  placement = start.ledger.placement(acme)
  expect placement.route == ids([0, 4]) and placement.pending_route() is none
  expect placement.held.map(server => placement.order_for(acme, server)?.accept)
    == [none, none, false]
}

// Whether the customers may hold these servers all at once. Each list begins with the set.
fn is_within_limits(fleet: Fleet, policy: Policy, held: [List<ServerId>]) -> Bool {
  for at, servers in held {
    set = servers.first_items(policy.set_size).map(server => fleet.servers[server])
    for member in set {
      if member.pool != set[0].pool { return false }
      if set.count(other => other.zone == member.zone) > policy.max_per_zone { return false }
    }

    for others in held[..at] {
      common = servers.filter(server => others.has(server))
      if common.size > policy.max_overlap { return false }
      if common.any(server => fleet.servers[server].pool is :quarantine) { return false }
    }
  }

  true
}

test "a line is recorded just if it and the earlier ones that passed keep to the limits" (
  seed: u32,
) {
  var rng = random.new(seed)
  fleet = two_zones()
  set_size = rng.between(1, 3)
  policy = Policy { set_size, max_overlap: rng.below(set_size), max_per_zone: rng.between(1, 3) }
  var start = Start(fleet, policy), held = List.filled(5, List<ServerId>())
  for _ in 0..60 {
    index = rng.below(5)
    if held[index].size > set_size { continue }
    var spare = all_servers(fleet).filter(server => not held[index].has(server))
    rng.shuffle(edit spare)
    servers = spare[..rng.between(1, 3)]
    var wanted = copy held
    wanted[index].extend(servers)
    breaches = if held[index].is_empty() {
      start.add_set(CustomerId(index), servers)
    } else {
      start.add_leaving(CustomerId(index), servers)
    }

    is_full = not held[index].is_empty() or servers.size == set_size
    expect breaches.is_empty() == (is_full and is_within_limits(fleet, policy, wanted))
    if breaches.is_empty() { held = wanted }
    for at, placement in start.ledger.placements {
      expect placement.held == held[at] and placement.route == held[at].first_items(set_size)
    }
  }
}
