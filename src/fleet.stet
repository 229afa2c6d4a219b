// Everything that has a name in a scenario. The other modules refer to these by id.

pub data Fleet { zones: List<Text> = [], servers: List<Machine> = [], customers: List<Text> = [] }

pub type ZoneId = index of Fleet.zones
pub type ServerId = index of Fleet.servers
pub type CustomerId = index of Fleet.customers

// Quarantine servers are kept for isolated customers.
pub type Pool = ordinary | quarantine

pub data Machine { name: Text, zone: ZoneId, pool: Pool }

pub fn Fleet.server_names(self, servers: [ServerId]) -> Text {
  servers.map(server => @servers[server].name).join(" ")
}

// A sender or receiver on the network. Each customer has one client.
pub type Node = controller | server(ServerId) | client(CustomerId)
