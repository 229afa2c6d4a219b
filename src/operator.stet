// The operator's part in a write-off. A written-off server may be running, or come back, and the
// controller never asks it to drop anyone. So the limits depend on two things that the operator
// does by hand, without the network:
//
// 1. Tell the controller which customer has the server down, so that it stays counted there.
// 2. Strike each customer who leaves off the server itself.
part of simulation

// The inspection comes first, or a customer who already has the server down could leave at once.
fn Simulation.operator_writes_off(edit self, server: ServerId) {
  @operator_inspects(server)
  @controller.write_off(@now, server)
}

// This has to be called whenever a server may have crashed, broken or come back up.
fn Simulation.operator_watches(edit self, server: ServerId) {
  if not @controller.written_off.has(server) { return }
  @operator_inspects(server)
  @pass_on_notices()
}

fn Simulation.operator_inspects(edit self, server: ServerId) {
  @controller.note_inspection(@now, server, @servers[server].crashed_by)
}

// A customer who has left a written-off server is struck off it, or would go on sharing that server
// without being counted.
fn Simulation.operator_strikes_off(edit self, notice: Notice) {
  if notice is :drained(customer, server) and @controller.written_off.has(server) {
    @servers[server].strike_off(customer, @controller.ledger.placement(customer).version)
  }
}
