import ../helpers { fleet_of, ids }

test "the crashes of a customer who has left aren't held against one who stayed" {
  var controller = settled_on([0, 1], [1, 2])
  controller.hear_crash(10s, [0, 1])
  for second in 10..=13 { controller.review_hearing(second * 1s, quarantine_servers) }
  expect controller.isolated.keys() == [acme] and controller.suspects.size == 2

  // With server 1 still counted against it, this would be enough to isolate Globex.
  controller.confirm_all(13s)
  controller.hear_crash(14s, [2])
  for second in 14..=19 { controller.review_hearing(second * 1s, quarantine_servers) }
  expect controller.suspects == [Tier { failing: 1, customers: [globex] }]
  expect controller.isolated.keys() == [acme]
}

test "a new suspect joins the wait for evidence, and doesn't restart it" {
  var controller = settled_on([0, 1], [2, 3])
  controller.hear_crash(10s, [0, 1])
  for second in 10..=11 { controller.review_hearing(second * 1s, quarantine_servers) }
  controller.hear_crash(12s, [2, 3])
  controller.review_hearing(12s, quarantine_servers)
  controller.review_hearing(12999ms, quarantine_servers)
  expect controller.isolated.is_empty()

  controller.review_hearing(13s, quarantine_servers)
  expect controller.isolated.keys() == [acme, globex]
}

test "a suspect who is cleared neither lengthens nor shortens another's wait" {
  var controller = settled_on([0, 1], [2, 3])
  controller.hear_crash(1s, [0, 1])
  for second in 8..=9 { controller.review_hearing(second * 1s, quarantine_servers) }
  controller.hear_crash(10s, [2, 3])
  for second in 10..=12 { controller.review_hearing(second * 1s, quarantine_servers) }
  expect controller.isolated.is_empty()

  controller.review_hearing(13s, quarantine_servers)
  expect controller.isolated.keys() == [globex]
}

// Each customer has one server to itself, so it's a top suspect just while that one is failing.
// There's no quarantine, so an attempt to isolate shows as a refusal.
test "isolation is attempted just when someone has been a top suspect for 3 s" (seed: u32) {
  var rng = random.new(seed)
  fleet = fleet_of([6], 6)
  var controller = controller_for(fleet, set_size: 1, max_overlap: 0, in_service: 6, joined: 6)
  controller.review(0s)
  controller.confirm_all(0s)

  var history = List<List<CustomerId>>()
  for second in 1..=60 {
    crashed = [0, 1, 2, 3, 4, 5].filter(_ => rng.chance(0.05))
    controller.hear_crash(second * 1s, crashed)
    controller.review_hearing(second * 1s, [0, 1, 2, 3, 4, 5])
    top = controller.suspects.first()?.customers else []
    history.push(top)
    is_due = top.any(customer => history.last_items(4).count(earlier => earlier.has(customer)) == 4)
    expected: List<Need> = if is_due { [:isolate(top)] } else { [] }
    expect controller.refusals.needs() == expected
  }
}

test "probation is 20 s, from the last review that saw an unfinished move or a failure" {
  (switched, crash, released) = each((13, 0, 33), (40, 0, 60), (13, 25, 54))
  var controller = settled_on([0, 1], [2, 3])
  controller.hear_crash(10s, [0, 1])
  for second in 10..=released {
    if second == crash {
      controller.hear_crash(second * 1s, [Int(controller.ledger.placement(acme).route[0])])
    }

    controller.review_hearing(second * 1s, [0, 1, 2, 3, 4, 5, 6, 7])
    expect controller.isolated.has(acme) == (13 <= second < released)
    if second == switched { controller.confirm_all(second * 1s) }
  }
}

test "probation doesn't run while the client hasn't confirmed its move into quarantine" {
  var controller = settled_on([0, 1], [2, 3])
  controller.hear_crash(10s, [0, 1])
  for second in 10..=60 {
    controller.review_hearing(second * 1s, [0, 1, 4, 5, 6, 7])
    for server in ids(quarantine_servers) {
      controller.receive(second * 1s, :order_confirmed(server, acme, 2))
    }
  }

  expect controller.isolated.has(acme) and controller.ledger.placement(acme).stage is :switching
}
