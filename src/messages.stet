// What the nodes say to each other. Any message may be lost, repeated or overtaken by a later one.
import ./fleet { CustomerId, Node, ServerId }

// Counts one customer's moves, so that a node can tell a late message from a new one.
pub type Version = Int

// Tells a server to start or to stop accepting a customer's traffic.
pub data Order { customer: CustomerId, version: Version, accept: Bool }

// Tells a customer's client where to send its traffic.
pub data Route { version: Version, servers: List<ServerId> }

// Tells the controller that a server is running, and when it last crashed.
pub data Heartbeat { sent_at: Duration, last_crash: Duration? }

pub type Message =
  | order(ServerId, Order)
  | order_confirmed(ServerId, CustomerId, Version)
  | route(CustomerId, Route)
  | route_confirmed(CustomerId, Version)
  | heartbeat(ServerId, Heartbeat)
  | destructive_request(CustomerId, ServerId)

pub fn Message.sender_and_receiver(self) -> (Node, Node) {
  match self {
    :order(server, _) => (:controller, :server(server))
    :order_confirmed(server, _, _) | :heartbeat(server, _) => (:server(server), :controller)
    :route(customer, _) => (:controller, :client(customer))
    :route_confirmed(customer, _) => (:client(customer), :controller)
    :destructive_request(customer, server) => (:client(customer), :server(server))
  }
}
