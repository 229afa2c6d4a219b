// Looks for room in quarantine for a whole group of customers. Nobody shares a quarantine server,
// so the overlap limit can't get in the way, but one member's choice can leave another without a
// set. Like the search, this only proposes, and the ledger has the last word.
import random { Rng }
import ./fleet { CustomerId, Fleet, ServerId, ZoneId }
import ./ledger { Ledger, Policy }
import ./placement { is_within }

type Member {
  kept: List<ServerId>,        // Servers that it still holds from an earlier stay.
  taken: List<ServerId> = [],  // Servers that were free, and could go to another member instead.
}

type Group {
  fleet: read Fleet,
  policy: Policy,
  candidates: [ServerId],
  members: List<Member> = [],
  free: SideTable<ZoneId, List<ServerId>>,
}
  claim every member in @members {
    is_within(member.kept, @candidates) and is_within(member.taken, @candidates)
  }
  claim every servers in @free.items { is_within(servers, @candidates) }

// A set for each customer in turn, or none if there's no way to give them all one.
pub fn find_room(
  fleet: Fleet,
  ledger: Ledger,
  customers: [CustomerId],
  candidates: [ServerId],
  edit rng: Rng,
) -> List<List<ServerId>>? {
  claim if result is some(sets) {
    every set in sets { is_within(set, candidates) }
  }

  var group = Group {
    fleet,
    policy: ledger.policy,
    candidates,
    free: SideTable.filled(fleet.zones, []),
  }

  var held = Set<ServerId>(), shuffled = copy candidates
  for placement in ledger.placements { held.extend(placement.held) }
  rng.shuffle(edit shuffled)
  for server in shuffled {
    if not held.has(server) { group.free[fleet.servers[server].zone].push(server) }
  }

  for customer in customers {
    own = ledger.placement(customer).held.filter(server => candidates.has(server))
    if not group.admit(own) { return none }
  }

  group.members.map(member => (member.kept + member.taken).sorted())
}

// Gives one more member a full set. It keeps all of its own servers that fit, since those are of no
// use to anyone else.
fn Group.admit(edit self, own: [ServerId]) -> Bool {
  proved require is_within(own, @candidates)

  member = @members.size
  @members.push(Member { kept: [] })
  for server in own {
    if @members[member].kept.size < @policy.set_size and @has_room(member, @zone_of(server)) {
      @members[member].kept.push(server)
    }
  }

  for _ in @members[member].kept.size..@policy.set_size {
    var tried = Set<ZoneId>()
    server = @server_for(member, edit tried) else return false
    @members[member].taken.push(server)
  }

  true
}

// Takes a server from a zone in which the member has room. If those zones have none free, another
// member gives one up, provided that it can get a substitute in the same way. This is the
// augmenting path of a matching, so it only fails if no rearrangement would help.
fn Group.server_for(edit self, member: Int, edit tried: Set<ZoneId>) -> ServerId? {
  claim @candidates == old @candidates
  claim if result is some(server) { @candidates.has(server) }

  for zone in @open_zones(member) {
    if @free[zone].pop() is some(server) { return server }
    if not tried.add(zone) { continue }
    for other in 0..@members.size {
      at = @members[other].taken.find_where(server => @zone_of(server) == zone) else continue
      substitute = @server_for(other, edit tried) else continue
      return replace(edit @members[other].taken[at], substitute)
    }
  }

  none
}

// Those with the most free servers go first, so that a small zone is still there for a later group.
fn Group.open_zones(self, member: Int) -> List<ZoneId> {
  List
    .filled_by(@fleet.zones.size, index => ZoneId(index))
    .filter(zone => @has_room(member, zone))
    .sorted_by(zone => -@free[zone].size)
}

fn Group.has_room(self, member: Int, zone: ZoneId) -> Bool {
  set = @members[member].kept + @members[member].taken
  set.count(server => @zone_of(server) == zone) < @policy.max_per_zone
}

fn Group.zone_of(self, server: ServerId) -> ZoneId { @fleet.servers[server].zone }
