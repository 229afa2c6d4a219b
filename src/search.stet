// Looks for an acceptable set of servers. It only proposes one, and the ledger has the last word.
import random { Rng }
import ./fleet { CustomerId, Fleet, ServerId, ZoneId }
import ./ledger { Ledger, Policy }

// The search is exhaustive, which can take exponential time in a nearly full fleet. The controller
// has other work to do, so it stops after trying this many servers, and says that it did.
pub const max_tries = 100_000

pub data Request {
  customer: CustomerId,
  keep: List<ServerId>,        // Servers that it already holds, and that stay in its set.
  candidates: List<ServerId>,  // Servers that may fill the rest of the set.
}

pub type NoSet = none_exists | gave_up

type Search {
  fleet: read Fleet,
  ledger: read Ledger,
  policy: Policy,
  held: [ServerId],
  tenants: SideTable<ServerId, List<CustomerId>>,  // The other customers on each server.
  shared: SideTable<CustomerId, Int>,              // The overlap so far with each of them.
  blockers: SideTable<ServerId, Int>,              // How many of its tenants are at the limit.
  in_zone: SideTable<ZoneId, Int>,
  chosen: List<ServerId>,
  tries_left: Int,
}

pub fn find_set(
  fleet: Fleet,
  ledger: Ledger,
  request: Request,
  edit rng: Rng,
  tries: Int = max_tries,
) -> List<ServerId> {
  claim if succeeds {
    every server in result { request.keep.has(server) or request.candidates.has(server) }
  }

  var search = Search(fleet, ledger, request, tries)
  candidates = request.candidates.filter(server => {
    is_reserved =
      fleet.servers[server].pool is :quarantine and not search.tenants[server].is_empty()
    not request.keep.has(server) and not is_reserved
  })

  if not search.fill(search.best_first(candidates, edit rng)) { fail NoSet.none_exists }
  search.chosen.sorted()
}

fn Search.new(fleet: Fleet, ledger: Ledger, request: Request, tries: Int) -> Search {
  var search = Search {
    fleet,
    ledger,
    policy: ledger.policy,
    held: ledger.placement(request.customer).held,
    tenants: SideTable.filled(fleet.servers, []),
    shared: SideTable.filled(fleet.customers, 0),
    blockers: SideTable.filled(fleet.servers, 0),
    in_zone: SideTable.filled(fleet.zones, 0),
    chosen: request.keep,
    tries_left: tries,
  }

  for other: CustomerId, _ in fleet.customers {
    if other == request.customer { continue }
    for server in ledger.placement(other).held { search.tenants[server].push(other) }
    if search.policy.max_overlap == 0 { search.block(other, 1) }
  }

  // The servers that the customer is leaving count too, since it has them during the move.
  for server in ledger.placement(request.customer).held { search.share(server, 1) }
  for server in request.keep { search.in_zone[fleet.servers[server].zone] += 1 }
  search
}

// Puts the least loaded servers first. Among equals, the zone with the most left goes first, so
// that a small zone isn't used up early, and chance decides the rest.
fn Search.best_first(self, candidates: [ServerId], edit rng: Rng) -> List<ServerId> {
  claim every server in result { candidates.has(server) }

  var shuffled = copy candidates, seen = Map<(Int, ZoneId), Int>()
  rng.shuffle(edit shuffled)
  ranked = shuffled.map(server => {
    load = @tenants[server].size
    edit alike = seen.get_or_insert((load, @fleet.servers[server].zone), 0)
    alike += 1
    (server, (load, -alike))
  })

  ranked.sorted_by(((_, rank)) => rank).map(((server, _)) => server)
}

// Completes the set from these candidates, or returns false and leaves it as it was.
fn Search.fill(edit self, candidates: [ServerId]) -> Bool {
  claim if succeeds {
    every server in @chosen { (old @chosen).has(server) or candidates.has(server) }
  }

  if @chosen.size == @policy.set_size { return true }
  fitting = candidates.filter(server => @fits(server))
  var left_in_zone = SideTable<ZoneId, Int>.filled(@fleet.zones, 0)
  for server in fitting { left_in_zone[@fleet.servers[server].zone] += 1 }

  for at, server in fitting {
    if @chosen.size + @room(left_in_zone) < @policy.set_size { return false }
    if @tries_left == 0 { fail NoSet.gave_up }
    @tries_left -= 1

    @chosen.push(server)
    @count_in(server, 1)
    if @fill(fitting[at + 1..]) { return true }
    @count_in(server, -1)
    _ = @chosen.pop()
    left_in_zone[@fleet.servers[server].zone] -= 1
  }

  false
}

fn Search.fits(self, server: ServerId) -> Bool {
  @in_zone[@fleet.servers[server].zone] < @policy.max_per_zone
    and (@blockers[server] == 0 or @held.has(server))
}

// The most servers that the zones could still add to the set.
fn Search.room(self, left_in_zone: SideTable<ZoneId, Int>) -> Int {
  var room = 0
  for zone: ZoneId, _ in @fleet.zones {
    room += min(left_in_zone[zone], @policy.max_per_zone - @in_zone[zone])
  }

  room
}

// Counts a chosen server in if `change` is 1, or back out if it's -1.
fn Search.count_in(edit self, server: ServerId, change: Int) {
  @in_zone[@fleet.servers[server].zone] += change
  if not @held.has(server) { @share(server, change) }
}

fn Search.share(edit self, server: ServerId, change: Int) {
  for at in 0..@tenants[server].size {
    other = @tenants[server][at]
    if @shared[other] == @policy.max_overlap { @block(other, -1) }
    @shared[other] += change
    if @shared[other] == @policy.max_overlap { @block(other, 1) }
  }
}

fn Search.block(edit self, other: CustomerId, change: Int) {
  for server in @ledger.placement(other).held { @blockers[server] += change }
}
