// Puts a finished run into words.
import unicode
import ./controller { Controller, Notice }
import ./fleet { CustomerId, Fleet, Node, ServerId }
import ./need { Need }
import ./refusals { Reason, max_give_ups }
import ./scenario { Action }
import ./search { max_tries }
import ./simulation { Simulation }
import ./suspicion { Tier }
import ./worst_day { Impact, worst_day }

pub fn report(run: Simulation) -> Text {
  sections = [
    section("Timeline", timeline(run)),
    section("Sets at {seconds(run.now)}", sets(run.controller)),
    section(
      "Still suspect",
      run.controller.suspects.map(tier => describe_tier(run.controller.fleet, tier)),
    ),
    section("Still refused", still_refused(run.controller)),
    section("Still moving", unfinished_moves(run.controller)),
    section("Worst days", worst_days(run.controller, run.now)),
    section("Summary", summary(run)),
  ]

  sections.filter(text => not text.is_empty()).join("\n")
}

// A section with no lines is left out.
fn section(title: Str, lines: [Text]) -> Text {
  if lines.is_empty() { return "" }
  var text = "{title}\n"
  for line in lines { text.add("  {line}\n") }
  text
}

fn columns(rows: [List<Text>], alignments: [unicode.Align] = []) -> List<Text> {
  unicode.format_table(rows, alignments).lines().map(line => "{line}")
}

fn seconds(time: Duration) -> Text { "{time.seconds()}.{(time.ms() % 1000 / 10).zero_pad(2)}s" }

fn customer_names(fleet: Fleet, customers: [CustomerId]) -> Text {
  customers.map(customer => fleet.customers[customer]).join(", ")
}

fn node_name(fleet: Fleet, node: Node) -> Str {
  match node {
    :controller => "the controller"
    :server(server) => fleet.servers[server].name
    :client(customer) => fleet.customers[customer]
  }
}

fn timeline(run: Simulation) -> List<Text> {
  fleet = run.controller.fleet
  var rows = List<List<Text>>()
  for entry in run.timeline {
    // The servers and customers that the scenario starts with aren't news.
    if entry.at == 0s and entry.what is :action(:add(_) | :join(_)) { continue }
    text = match entry.what {
      :action(action) => "* {describe_action(fleet, action)}"
      :notice(notice) => describe_notice(fleet, notice)
    }

    rows.push([seconds(entry.at), text])
  }

  columns(rows, [:right])
}

fn describe_action(fleet: Fleet, action: Action) -> Text {
  match action {
    :join(customer) => "{fleet.customers[customer]} joins"
    :add(server) => "{fleet.servers[server].name} is added"
    :retire(server) => "{fleet.servers[server].name} is retired"
    :write_off(server) => "{fleet.servers[server].name} is written off"
    :break_down(server) => "{fleet.servers[server].name} breaks"
    :repair(server) => "{fleet.servers[server].name} is repaired"
    :attack(customer) => "{fleet.customers[customer]} starts sending destructive traffic"
    :calm(customer) => "{fleet.customers[customer]} stops sending destructive traffic"
    :cut(node) => "{node_name(fleet, node)} is cut off"
    :reconnect(node) => "{node_name(fleet, node)} is reconnected"
  }
}

fn describe_notice(fleet: Fleet, notice: Notice) -> Text {
  match notice {
    :moving(need, customer, set) => {
      "{fleet.customers[customer]} {describe_move(fleet, need)} {fleet.server_names(set)}"
    }
    :called_off(customer, set) => {
      "{fleet.customers[customer]}'s move is called off, and it's going back to {fleet.server_names(set)}"
    }
    :refused(need, why) => describe_refusal(fleet, need, why)
    :suspects(tiers) => describe_suspects(fleet, tiers)
    :presumed_dead(server) => "{fleet.servers[server].name} is presumed dead"
    :back(server) => "{fleet.servers[server].name} is back"
    :switched(customer) => "{fleet.customers[customer]} has switched to its new set"
    :drained(customer, server) =>
      "{fleet.customers[customer]} has left {fleet.servers[server].name}"
  }
}

fn describe_suspects(fleet: Fleet, tiers: [Tier]) -> Text {
  if tiers.is_empty() { return "nobody is suspect" }
  tiers.map(tier => describe_tier(fleet, tier)).join("; less so, ")
}

fn describe_tier(fleet: Fleet, tier: Tier) -> Text {
  names = customer_names(fleet, tier.customers)
  failures = tier.failing.with_noun("failing server", "failing servers")
  if tier.customers.size == 1 { return "{names} is suspect, with {failures}" }
  "{names} are equally suspect, with {failures} each"
}

fn describe_move(fleet: Fleet, need: Need) -> Text {
  match need {
    :place(_) => "is assigned"
    :release(_) => "is cleared, and is leaving quarantine for"
    :isolate(_) => "is being isolated on"
    :replace(_, server) => "is replacing {fleet.servers[server].name}, by moving to"
  }
}

fn describe_refusal(fleet: Fleet, need: Need, why: Reason) -> Text {
  job = match need {
    :place(customer) => "place {fleet.customers[customer]}"
    :release(customer) => "release {fleet.customers[customer]}"
    :isolate(customers) => "isolate {customer_names(fleet, customers)}"
    :replace(customer, server) =>
      "replace {fleet.servers[server].name} for {fleet.customers[customer]}"
  }

  reason = match why {
    :none_exists => "there is no acceptable set"
    :gave_up => "no acceptable set was found in {max_tries.with_commas()} tries"
    :not_searched => "ten searches in a row found no acceptable set"
    :held_up => "its first set is held up"
  }

  "can't {job}: {reason}, so nothing changes"
}

// The line for :not_searched spells this number out.
claim max_give_ups == 10

fn sets(controller: Controller) -> List<Text> {
  columns(controller.customers.map(customer => set_row(controller, customer)))
}

fn set_row(controller: Controller, customer: CustomerId) -> List<Text> {
  fleet = controller.fleet
  placement = controller.ledger.placement(customer)
  var notes = List<Text>()
  if controller.isolated.has(customer) { notes.push("isolated") }
  match placement.stage {
    :admitting => notes.push("moving to {fleet.server_names(placement.target)}")
    :switching => notes.push("its client hasn't confirmed this set")
    :steady => {}
  }

  left_behind = placement.held.filter(server => {
    not placement.route.has(server) and not placement.target.has(server)
  })

  if not left_behind.is_empty() {
    notes.push("still counted on {fleet.server_names(left_behind)}")
  }

  servers = if placement.route.is_empty() { "(none)" } else { fleet.server_names(placement.route) }
  [fleet.customers[customer], servers, notes.join("; ")]
}

fn still_refused(controller: Controller) -> List<Text> {
  controller.refusals.latest.map(
    (need, refusal) => describe_refusal(controller.fleet, need, refusal.why)
  )
}

fn unfinished_moves(controller: Controller) -> List<Text> {
  controller.still_moving().map(customer => {
    name = controller.fleet.customers[customer]
    if controller.is_confirmed(customer) { return "{name} is waiting to move" }
    set = controller.fleet.server_names(controller.ledger.placement(customer).target)
    "{name} is moving to {set}"
  })
}

fn worst_days(controller: Controller, now: Duration) -> List<Text> {
  // Everyone who holds a server gets a worst day, at any stage of a move.
  claim every customer in controller.customers {
    controller.ledger.placement(customer).held.is_empty() or worst_day(culprit: customer) called
  }

  fleet = controller.fleet
  healthy = controller.monitor.evidence(now).healthy
  var lines = List<Text>()
  for culprit in controller.customers {
    held = controller.ledger.placement(culprit).held
    if held.is_empty() { continue }
    impacts = worst_day(controller.ledger, healthy, culprit)
    affected = if impacts.is_empty() {
      "nobody else"
    } else {
      impacts.size.with_noun("customer", "customers")
    }

    lines.push(
      "{fleet.customers[culprit]} would take down {fleet.server_names(held)}, affecting {affected}"
    )
    for left, group in impacts.sorted_by(impact => impact.left).group_by(impact => impact.left) {
      lines.push("  {describe_impacts(fleet, left, group)}")
    }
  }

  lines
}

fn describe_impacts(fleet: Fleet, left: Int, impacts: [Impact]) -> Text {
  losses = impacts.map(
    impact => "{fleet.customers[impact.customer]} (loses {fleet.server_names(impact.lost)})"
  )
  servers = if left == 0 {
    "NO healthy server"
  } else {
    left.with_noun("healthy server", "healthy servers")
  }

  "left with {servers}: {losses.join(", ")}"
}

fn summary(run: Simulation) -> List<Text> {
  limit = run.controller.ledger.policy.max_overlap
  messages = run.network.totals
  outages = run.controller.customers
    .filter(customer => run.audit.outages[customer] > 0s)
    .map(
      customer => "{run.controller.fleet.customers[customer]} for {seconds(run.audit.outages[customer])}"
    )
  [
    "Most servers that two customers ever shared: {run.audit.peak_overlap} (the limit is {limit})",
    "Lost every server: {if outages.is_empty() { "nobody" } else { outages.join(", ") }}",
    "Messages: {messages.sent} sent, {messages.lost} lost, {messages.duplicated} duplicated",
  ]
}
