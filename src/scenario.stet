// Reads a scenario: the fleet, the limits, the state of the network, and what happens when.
// README.md gives the format.
import time
import ./fleet { CustomerId, Fleet, Machine, Node, Pool, ServerId, ZoneId }
import ./ledger { Policy }
import ./network { Conditions, Percent }
import ./start { Breach, Start }

pub type Action =
  | join(CustomerId)
  | add(ServerId)
  | retire(ServerId)
  | write_off(ServerId)
  | break_down(ServerId)
  | repair(ServerId)
  | attack(CustomerId)
  | calm(CustomerId)
  | cut(Node)
  | reconnect(Node)

pub data Event { at: Duration, action: Action }

pub data Scenario {
  fleet: Fleet,
  policy: Policy,
  start: Start,
  conditions: Conditions,
  events: List<Event>,  // In order of time. The first servers and customers arrive at 0s.
  until: Duration,
}

// A mistake in a scenario. It has no line if it's about the scenario as a whole.
pub data Invalid { message: Text, line: Int? = none }

// The `set` and `leaving` lines that break a limit, in order.
pub data RefusedStart { mistakes: List<Invalid> }

// How long a run goes on after its last event, unless the scenario says.
const time_to_settle = 60s

type Known { node: Node, arrives: Duration }

type StartKind = set | leaving

// A line of the start, which can't be judged until the limits are known.
type StartLine { number: Int, servers: List<ServerId> }

type Draft {
  fleet: Fleet = Fleet {},
  names: Map<Text, Known> =
    Map.of_pairs([("controller", Known { node: :controller, arrives: 0s })]),
  events: List<Event> = [],
  start_lines: Map<(CustomerId, StartKind), StartLine> = Map(),
  dead: List<ServerId> = [],
  settings_seen: Set<Text> = Set(),
  set_size: Size? = none,
  max_overlap: Size? = none,
  max_per_zone: Size? = none,
  conditions: Conditions = Conditions {},
  until: Duration? = none,
}

pub fn parse(text: Str) -> Scenario {
  var draft = Draft {}
  for index, line in text.lines() {
    (content, _) = line.cut('#')
    number = index + 1
    draft.read_line(number, content.words().list()) catch e { fail Invalid { ..e, line: number } }
  }

  draft.finish()
}

fn invalid(take message: Text) -> Invalid { Invalid { message } }

fn Draft.read_line(edit self, number: Int, words: [Str]) {
  match words {
    [] => {}
    ["zone", zone, _, ..] => @add_servers(0s, zone, :ordinary, words[2..])
    ["quarantine", zone, _, ..] => @add_servers(0s, zone, :quarantine, words[2..])
    ["customers", _, ..] => @add_customers(0s, words[1..])
    ["set", name, ..] => @read_start_line(number, :set, name, words[2..])
    ["leaving", name, _, ..] => @read_start_line(number, :leaving, name, words[2..])
    ["dead", name] => @dead.push(@server(name, 0s))
    ["at", time, _, ..] => @read_event(parse_time(time), words[2..])
    else => @read_setting(words)
  }
}

fn Draft.read_start_line(edit self, number: Int, kind: StartKind, name: Str, server_names: [Str]) {
  customer = @customer(name, 0s)
  if @start_lines.has((customer, kind)) { fail invalid("{name} already has a {kind.name} line") }
  var given = Set<ServerId>(), servers = List<ServerId>()
  if kind is :leaving {
    set = @start_lines.get((customer, :set)) else fail invalid("no earlier line gives {name} a set")
    given.extend(set.servers)
  }

  for server_name in server_names {
    server = @server(server_name, 0s)
    if not given.add(server) { fail invalid("{name} is given {server_name} twice") }
    servers.push(server)
  }

  @start_lines[(customer, kind)] = StartLine { number, servers: servers.sorted() }
}

fn Draft.read_setting(edit self, words: [Str]) {
  match words {
    ["set-size", count] => @set_size = parse_count(count, 1)
    ["max-overlap", count] => @max_overlap = parse_count(count, 0)
    ["max-per-zone", count] => @max_per_zone = parse_count(count, 1)
    ["loss", percent] => @conditions.loss = parse_percent(percent)
    ["duplicates", percent] => @conditions.duplicates = parse_percent(percent)
    ["delay", shortest, longest] => {
      min_delay = parse_time(shortest)
      max_delay = parse_time(longest)
      if min_delay > max_delay { fail invalid("the shorter delay has to come first") }
      @conditions = Conditions { ..@conditions, min_delay, max_delay }
    }
    ["until", time] => @until = parse_time(time)
    else => fail invalid("can't understand `{words.join(" ")}`")
  }

  if not @settings_seen.add(words[0]) { fail invalid("{words[0]} is set twice") }
}

fn Draft.read_event(edit self, at: Duration, words: [Str]) {
  action: Action = match words {
    ["join", _, ..] => return @add_customers(at, words[1..])
    ["add", "zone", zone, _, ..] => return @add_servers(at, zone, :ordinary, words[3..])
    ["add", "quarantine", zone, _, ..] => return @add_servers(at, zone, :quarantine, words[3..])
    ["retire", name] => :retire(@server(name, at))
    ["write-off", name] => :write_off(@server(name, at))
    ["break", name] => :break_down(@server(name, at))
    ["repair", name] => :repair(@server(name, at))
    ["attack", name] => :attack(@customer(name, at))
    ["calm", name] => :calm(@customer(name, at))
    ["cut", name] => :cut(@node(name, at))
    ["reconnect", name] => :reconnect(@node(name, at))
    else => fail invalid("can't understand the event `{words.join(" ")}`")
  }

  @events.push(Event { at, action })
}

fn Draft.add_servers(edit self, at: Duration, zone_name: Str, pool: Pool, names: [Str]) {
  check_name(zone_name)
  @fleet.zones.push_unique(zone_name)
  zone = ZoneId(@fleet.zones.find(zone_name) else panic("the zone was just added"))
  for name in names {
    server = ServerId(@fleet.servers.size)
    @declare(name, :server(server), at)
    @fleet.servers.push(Machine { name, zone, pool })
    @events.push(Event { at, action: :add(server) })
  }
}

fn Draft.add_customers(edit self, at: Duration, names: [Str]) {
  for name in names {
    customer = CustomerId(@fleet.customers.size)
    @declare(name, :client(customer), at)
    @fleet.customers.push(name)
    @events.push(Event { at, action: :join(customer) })
  }
}

fn Draft.declare(edit self, name: Str, node: Node, arrives: Duration) {
  check_name(name)
  if @names.has(name) { fail invalid("the name {name} is already taken") }
  @names[name] = Known { node, arrives }
}

fn Draft.node(self, name: Str, at: Duration) -> Node {
  known = @names.get(name) else fail invalid("no earlier line declares {name}")
  if at < known.arrives {
    fail invalid("{name} doesn't arrive until {time.format_duration(known.arrives)}")
  }

  known.node
}

fn Draft.server(self, name: Str, at: Duration) -> ServerId {
  :server(server) = @node(name, at) else fail invalid("{name} isn't a server")
  server
}

fn Draft.customer(self, name: Str, at: Duration) -> CustomerId {
  :client(customer) = @node(name, at) else fail invalid("{name} isn't a customer")
  customer
}

fn Draft.finish(self) -> Scenario {
  set_size = @set_size else fail invalid("set-size is missing")
  max_overlap = @max_overlap else fail invalid("max-overlap is missing")
  if max_overlap >= set_size {
    fail invalid(
      "max-overlap has to be less than set-size, or one customer could take down another"
    )
  }

  first_zones = Set.of(@events.filter_map(event => @zone_opened_by(event)))
  if first_zones.is_empty() { fail invalid("there has to be at least one zone line") }
  max_per_zone = @max_per_zone else set_size.ceil_div(first_zones.size)

  events = @events.sorted_by(event => event.at)
  last_event = events[events.size - 1].at
  until = @until else (last_event + time_to_settle)
  if last_event > until {
    fail invalid("the event at {time.format_duration(last_event)} comes after until")
  }

  policy = Policy { set_size, max_overlap, max_per_zone }
  start = @judge_start(policy)
  Scenario { fleet: @fleet, policy, start, conditions: @conditions, events, until }
}

// Judges each line with the earlier ones that passed.
fn Draft.judge_start(self, policy: Policy) -> Start {
  var start = Start(@fleet, policy, @dead), mistakes = List<Invalid>()
  for (customer, kind), line in @start_lines {
    breaches = match kind {
      :set => start.add_set(customer, line.servers)
      :leaving => start.add_leaving(customer, line.servers)
    }

    if breaches.is_empty() { continue }
    reasons = breaches.map(breach => @describe_breach(policy, customer, breach))
    mistakes.push(Invalid { message: reasons.join("; "), line: line.number })
  }

  if not mistakes.is_empty() { fail RefusedStart { mistakes } }
  start
}

fn Draft.describe_breach(self, policy: Policy, customer: CustomerId, breach: Breach) -> Text {
  name = @fleet.customers[customer]
  match breach {
    :set_size => "{name}'s set breaks the set size of {policy.set_size}"
    :zone_limit => "{name}'s set breaks the zone limit of {policy.max_per_zone}"
    :mixed_pools => "{name}'s set mixes pools, with both ordinary and quarantine servers"
    :overlap(other) =>
      "{name} breaks the overlap limit of {policy.max_overlap} with {@fleet.customers[other]}"
    :shared_quarantine(other) =>
      "{name} takes a quarantine server that {@fleet.customers[other]} holds"
    :no_set => "{name}'s set failed, so its leaving line does too"
  }
}

// The zone in which this event puts an ordinary server at the start of the run.
fn Draft.zone_opened_by(self, event: Event) -> ZoneId? {
  :add(server) = event.action else return none
  machine = @fleet.servers[server]
  if event.at == 0s and machine.pool is :ordinary { machine.zone } else { none }
}

fn check_name(name: Str) {
  for char in name.chars {
    if char.is_unsafe_to_print() { fail invalid("a name can't have a control character") }
  }
}

fn parse_count(word: Str, least: Size) -> Size {
  if word.to_int() is some(number) and number >= least {
    return Size.of(number) else fail invalid("{word} is too large")
  }

  fail invalid("expected a whole number of at least {least}, but found {word}")
}

fn parse_percent(word: Str) -> Percent {
  if word.strip_suffix("%") is some(digits)
      and digits.to_int() is some(number)
      and 0 <= number <= 100 {
    return number
  }

  fail invalid("expected a whole percentage from 0% to 100%, but found {word}")
}

fn parse_time(word: Str) -> Duration {
  if time.parse_duration(word) is some(duration) and duration >= 0s { return duration }
  fail invalid("expected a time such as 250ms, 10s or 2m, but found {word}")
}
