// Runs the controller, the servers and the clients over the simulated network.
part operator

import random
import ./audit { Audit }
import ./client { Client }
import ./controller { Controller, Notice }
import ./fleet { CustomerId, ServerId }
import ./messages { Message }
import ./network { Network }
import ./placement { order_before_start }
import ./scenario { Action, Scenario }
import ./server { Server }
import ./start { Start }

// How often the nodes send what they have to repeat.
const tick = 250ms
const ticks_per_second = 4

pub type Happening = action(Action) | notice(Notice)
pub data Entry { at: Duration, what: Happening }

pub type Simulation {
  pub readonly controller: Controller,
  pub readonly servers: SideTable<ServerId, Server>,
  pub readonly clients: SideTable<CustomerId, Client>,
  pub readonly network: Network,
  pub readonly audit: Audit,
  pub readonly timeline: List<Entry> = [],
  pub readonly now: Duration = 0s,
  ticks: Int = 0,
}

// The same scenario and seed always give the same run.
pub fn run(scenario: Scenario, seed: Int) -> Simulation {
  watch(scenario, seed, _ => {})
}

// Runs the scenario, and looks at it just after each tick.
pub fn watch(scenario: Scenario, seed: Int, look: fn(Simulation)) -> Simulation {
  fleet = scenario.fleet
  var simulation = Simulation {
    controller: Controller(fleet, scenario.start, random.stream(seed, 0)),
    servers: SideTable.filled(fleet.servers, Server()),
    clients: SideTable.filled(fleet.customers, Client()),
    network: Network(scenario.conditions, random.stream(seed, 1)),
    audit: Audit(scenario.policy, fleet.customers.size),
  }

  simulation.set_up(scenario.start)
  for event in scenario.events {
    simulation.run_until(event.at, look)
    simulation.apply(event.action)
  }

  simulation.run_until(scenario.until, look)
  simulation
}

// Puts the servers and the clients where the start says that they are, without any messages.
fn Simulation.set_up(edit self, start: Start) {
  for index, placement in start.ledger.placements {
    if placement.held.is_empty() { continue }
    customer = CustomerId(index)
    for server in placement.held { _ = @servers[server].obey(order_before_start(customer)) }
    @audit.check_overlap(@servers.items, customer)
    @clients[customer].follow(placement.newest_route())
  }

  for server in start.dead { @servers[server].break_down(0s) }
}

// Operators talk to the controller directly, and not over the network.
fn Simulation.apply(edit self, action: Action) {
  @timeline.push(Entry { at: @now, what: :action(action) })
  match action {
    :join(customer) => @controller.join(customer)
    :add(server) => @controller.add(server)
    :retire(server) => @controller.retire(server)
    :write_off(server) => @operator_writes_off(server)
    :break_down(server) => {
      @servers[server].break_down(@now)
      @operator_watches(server)
    }
    :repair(server) => @servers[server].repair()
    :attack(customer) => @clients[customer].is_attacking = true
    :calm(customer) => @clients[customer].is_attacking = false
    :cut(node) => @network.cut(node)
    :reconnect(node) => @network.reconnect(node)
  }

  @pass_on_notices()
}

fn Simulation.run_until(edit self, time: Duration, look: fn(Simulation)) {
  while tick * @ticks < time {
    @deliver_until(tick * @ticks)
    @run_tick()
    @ticks += 1
    look(self)
  }

  @deliver_until(time)
}

fn Simulation.deliver_until(edit self, time: Duration) {
  while @network.next_by(time) is some(delivery) {
    @now = delivery.at
    @deliver(delivery.message)
  }

  @now = time
}

fn Simulation.deliver(edit self, message: Message) {
  // Whenever a server is told to accept a customer, that customer's overlap is audited.
  claim after Server.obey(_, obeyed) returned true {
    not obeyed.accept or Audit.check_overlap(customer: obeyed.customer) called
  }

  match message {
    :order(server, order) => {
      if not @servers[server].obey(order) { return }
      if order.accept { @audit.check_overlap(@servers.items, order.customer) }
      @network.send(@now, :order_confirmed(server, order.customer, order.version))
    }
    :route(customer, route) => {
      @clients[customer].follow(route)
      @network.send(@now, :route_confirmed(customer, route.version))
    }
    :destructive_request(customer, server) => {
      @servers[server].take_destructive_request(@now, customer)
      @operator_watches(server)
    }
    :order_confirmed(_, _, _) | :route_confirmed(_, _) | :heartbeat(_, _) => {
      @controller.receive(@now, message)
      @pass_on_notices()
    }
  }
}

fn Simulation.run_tick(edit self) {
  claim Simulation.audit_routes called

  if @ticks % ticks_per_second == 0 {
    @controller.review(@now)
    @pass_on_notices()
    for customer in @controller.customers {
      for request in @clients[customer].requests(customer) { @network.send(@now, request) }
    }
  }

  for message in @controller.unconfirmed() { @network.send(@now, message) }

  // What arrives at this very moment comes before any restart, even if it was only just sent.
  // Otherwise a server under attack could go down again in no time, and never hear an order.
  @deliver_until(@now)
  for server: ServerId, _ in @controller.fleet.servers {
    if @servers[server].tick(@now) is some(heartbeat) {
      @network.send(@now, :heartbeat(server, heartbeat))
    }

    @operator_watches(server)
  }

  @audit_routes()
}

fn Simulation.audit_routes(edit self) {
  claim every joined in @controller.customers { Audit.check_route(customer: joined) called }

  for customer in @controller.customers {
    @audit.check_route(@servers, customer, @clients[customer])
    route = @clients[customer].route.servers
    if not route.is_empty() and not route.any(server => @is_working(server)) {
      @audit.add_outage(customer, tick)
    }
  }
}

pub fn Simulation.is_working(self, server: ServerId) -> Bool {
  @servers[server].is_up() and not @network.is_cut_off(:server(server))
}

// Hands what the controller has said to the operator, and to the timeline.
fn Simulation.pass_on_notices(edit self) {
  for notice in @controller.take_notices() {
    @operator_strikes_off(notice)
    @timeline.push(Entry { at: @now, what: :notice(notice) })
  }
}
