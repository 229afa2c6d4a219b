import ./helpers { all_servers, fleet_of, has_room_for_all, ids }

fn quarantine_of(zone_sizes: [Int], customer_count: Size) -> Fleet {
  var fleet = fleet_of(zone_sizes, customer_count)
  for edit machine in fleet.servers { machine.pool = :quarantine }
  fleet
}

fn first_customers(count: Size) -> List<CustomerId> {
  List.filled_by(count, index => CustomerId(index))
}

test "room is found for a group exactly when trying every combination finds it" (seed: u32) {
  var rng = random.new(seed)
  for _ in 0..20 {
    fleet = quarantine_of(List.filled_by(rng.between(1, 4), _ => rng.between(1, 3)), 4)
    servers = all_servers(fleet)
    set_size = rng.between(1, 3)
    policy = Policy { set_size, max_overlap: rng.below(set_size), max_per_zone: rng.between(1, 2) }

    // Some customers, in the group or not, still hold servers from one or two earlier stays.
    var ledger = Ledger(fleet, policy)
    for _ in 0..rng.below(6) {
      _ = ledger.try_move(
        CustomerId(rng.below(4)),
        rng.sample(servers, min(set_size, servers.size)),
      )
    }

    group = first_customers(rng.between(1, 4))
    candidates = servers.filter(_ => rng.chance(0.85))
    found = find_room(fleet, ledger, group, candidates, edit rng)
    expect (found is not none) == has_room_for_all(ledger, group, candidates)
    sets = found else continue
    expect sets.size == group.size
    for at, set in sets {
      expect set.all(server => candidates.has(server)) and ledger.try_move(group[at], set)
    }
  }
}

test "a member gives up a server that's the only one that a later member can use" (seed: u32) {
  // Each member has one usable server of its own. The first can add one from zone 0 or 1, the
  // second from 1 or 2, and so on, in a ring. Each zone has one that's free.
  fleet = quarantine_of([3, 3, 3], 3)
  var ledger = Ledger(fleet, Policy { set_size: 2, max_overlap: 1, max_per_zone: 1 })
  for at, set in [[6, 1], [0, 4], [3, 7]] { expect ledger.try_move(CustomerId(at), ids(set)) }
  var rng = random.new(seed), group = first_customers(3)
  rng.shuffle(edit group)
  sets = find_room(fleet, ledger, group, ids([0, 2, 3, 5, 6, 8]), edit rng) else []
  expect sets.flatten().sorted() == ids([0, 2, 3, 5, 6, 8])
  for at, set in sets { expect ledger.try_move(group[at], set) }
}

test "a large group fits exactly when the zones can hold it" (seed: u32) {
  var rng = random.new(seed)
  zone_sizes = List.filled_by(4, _ => rng.between(1, 30))
  policy = Policy { set_size: rng.between(1, 4), max_overlap: 0, max_per_zone: rng.between(1, 3) }
  fleet = quarantine_of(zone_sizes, 121)
  var most = 0
  while zone_sizes.sum(size => min(size, (most + 1) * policy.max_per_zone))
      >= (most + 1) * policy.set_size {
    most += 1
  }

  for count in [most, most + 1] {
    found =
      find_room(fleet, Ledger(fleet, policy), first_customers(count), all_servers(fleet), edit rng)
    expect (found is not none) == (count == most)
  }
}

test "one customer doesn't use up the small zones while a large one has servers" (seed: u32) {
  fleet = quarantine_of([1, 1, 2], 2)
  var ledger = Ledger(fleet, Policy { set_size: 2, max_overlap: 0, max_per_zone: 1 })
  var rng = random.new(seed)
  for customer in first_customers(2) {
    sets = find_room(fleet, ledger, [customer], all_servers(fleet), edit rng) else []
    expect sets is [set] and ledger.try_move(customer, set)
  }
}

// Random ledgers seldom call for a trade. Here each member holds servers of its own, of which only
// some are usable, and there are just enough free ones for the group.
test "trades fill a tight pool exactly when trying every combination does" (seed: u32) {
  var rng = random.new(seed)
  fleet = quarantine_of([8, 8, 8, 8], 4)
  policy = Policy { set_size: 3, max_overlap: 0, max_per_zone: 1 }
  group = first_customers(4)
  var ledger = Ledger(fleet, policy), candidates = List<ServerId>(), missing = 0
  for at, customer in group {
    own = ids(rng.sample([0, 8, 16, 24], 3).map(first => first + at))
    expect ledger.try_move(customer, own)
    usable = rng.between(1, 2)
    candidates.extend(own[..usable])
    missing += 3 - usable
  }

  candidates.extend(rng.sample(all_servers(fleet).filter(server => Int(server) % 8 >= 4), missing))
  found = find_room(fleet, ledger, group, candidates, edit rng)
  sets = found else {
    expect not has_room_for_all(ledger, group, candidates)
    return
  }

  for at, set in sets {
    expect set.all(server => candidates.has(server)) and ledger.try_move(group[at], set)
  }
}
