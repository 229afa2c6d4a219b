// What the nodes say to each other. Any message may be lost, repeated or overtaken by a later one.
import ./fleet { CustomerId, ServerId }

// Counts one customer's moves, so that a node can tell a late message from a new one.
pub type Version = Int

// Tells a server to start or to stop accepting a customer's traffic.
pub data Order { customer: CustomerId, version: Version, accept: Bool }

// Tells a customer's client where to send its traffic.
pub data Route { version: Version, servers: List<ServerId> }
