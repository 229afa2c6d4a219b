// Writes a scenario that starts where a run ended. NOTES.md gives the order of its lines.
import ./controller { Controller }
import ./fleet { CustomerId, ServerId }
import ./simulation { Simulation }

// A start can't describe these customers, since their clients may be on an older set, or on none.
pub data Unconfirmed { customers: List<CustomerId> }

pub fn state(run: Simulation) -> Text {
  // There's a state just if every client has confirmed its newest set.
  claim fails == any customer in run.controller.customers {
    run.controller.ledger.placement(customer).stage is not :steady
  }

  controller = run.controller
  unconfirmed = controller.customers.filter(customer => not controller.is_confirmed(customer))
  if not unconfirmed.is_empty() { fail Unconfirmed { customers: unconfirmed } }

  lines = declarations(controller) + sets(controller) + deaths(run) + retirements(controller)
  lines.join("\n") + "\n"
}

fn declarations(controller: Controller) -> List<Text> {
  fleet = controller.fleet
  policy = controller.ledger.policy
  var lines: List<Text> = [
    "set-size {policy.set_size}",
    "max-overlap {policy.max_overlap}",
    "max-per-zone {policy.max_per_zone}",
  ]

  for machine in fleet.servers {
    keyword = match machine.pool {
      :ordinary => "zone"
      :quarantine => "quarantine"
    }

    lines.push("{keyword} {fleet.zones[machine.zone]} {machine.name}")
  }

  names = controller.customers.map(customer => fleet.customers[customer])
  if not names.is_empty() { lines.push("customers {names.join(" ")}") }
  lines
}

fn sets(controller: Controller) -> List<Text> {
  fleet = controller.fleet
  var lines = List<Text>()
  for customer in controller.customers {
    name = fleet.customers[customer]
    placement = controller.ledger.placement(customer)
    set = placement.route
    leaving = placement.held.filter(server => not set.has(server))
    if not set.is_empty() { lines.push("set {name} {fleet.server_names(set.sorted())}") }
    if not leaving.is_empty() {
      lines.push("leaving {name} {fleet.server_names(leaving.sorted())}")
    }
  }

  lines
}

fn deaths(run: Simulation) -> List<Text> {
  var lines = List<Text>()
  for server: ServerId, machine in run.controller.fleet.servers {
    if run.servers[server].is_broken() { lines.push("dead {machine.name}") }
  }

  lines
}

// Every server has been added by the end of a run, so those that aren't in service are retired.
fn retirements(controller: Controller) -> List<Text> {
  var counted = Set<ServerId>(), lines = List<Text>()
  for placement in controller.ledger.placements { counted.extend(placement.held) }
  for server: ServerId, machine in controller.fleet.servers {
    if controller.in_service.has(server) { continue }
    remark = if counted.has(server) { "" } else { " # empty" }
    event = if controller.written_off.has(server) { "write-off" } else { "retire" }
    lines.push("at 0s {event} {machine.name}{remark}")
  }

  lines
}
