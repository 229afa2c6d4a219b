// Lemmas about a review. What it has settled for one customer isn't undone as it goes on to others.
part of controller

proof fn stays_moving_or_refused(
  before: Controller,
  after: Controller,
  now: Duration,
  servers: Set<ServerId>,
) {
  require only_begins_moves(before, after),
    every server: ServerId {
      after.monitor.is_unheard_for(5s, now, server)
        == before.monitor.is_unheard_for(5s, now, server)
    }

  claim every customer: CustomerId {
    if is_moving_or_refused(before, now, customer, servers) {
      is_moving_or_refused(after, now, customer, servers)
    }
  }
}

proof fn stays_not_hanging(before: Controller, after: Controller) {
  require only_begins_moves(before, after),
    identical(after.defunct, before.defunct),
    identical(after.in_service, before.in_service)
  claim every customer: CustomerId {
    if is_not_hanging(before, customer) and not has_moved(before.ledger, after.ledger, customer) {
      is_not_hanging(after, customer)
    }
  }
}
