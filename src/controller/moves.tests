import ../helpers { all_servers, fleet_of, ids }

// All but one customer have sets with nothing in common, which use up the fleet. The last could
// only have one server from each, which is one too few, and a search has to try the combinations.
fn one_set_short(set_size: Size) -> Controller {
  fleet = fleet_of([set_size * (set_size - 1)], set_size + 12)
  var controller = controller_for(
    fleet,
    set_size,
    max_overlap: 1,
    in_service: fleet.servers.size,
    joined: set_size - 1,
  )
  controller.review(0s)
  _ = controller.take_notices()
  controller.join(CustomerId(set_size - 1))
  controller
}

// Why each newcomer was refused in the latest review.
fn Controller.reasons(self) -> List<Reason> {
  @refusals.latest.filter_map((need, refusal) => if need is :place(_) { refusal.why } else { none })
}

test "a refusal is said once, changes nothing, and is tried again when there's room" {
  var controller = crowded()
  controller.review(0s)
  expect controller.take_notices() == [
    :moving(:place(acme), acme, ids([0, 1])),
    :refused(:place(globex), :none_exists),
    :refused(:place(initech), :none_exists),
  ]

  before = controller.ledger
  controller.add(ServerId(2))
  controller.review(0s)
  expect controller.take_notices().is_empty() and controller.ledger == before

  controller.add(ServerId(3))
  controller.review(0s)
  expect controller.take_notices() == [:moving(:place(globex), globex, ids([2, 3]))]
  expect controller.refusals.needs() == [:place(initech)]
}

// A search draws random numbers, so the generator shows whether there has been one.
test "a refused search isn't repeated while nothing has changed" {
  var controller = crowded()
  controller.review(0s)
  controller.confirm_all(0s)
  controller.add(ServerId(2))
  controller.add(ServerId(3))
  controller.review(0s)
  controller.retire(ServerId(0))
  controller.review(0s)
  expect controller.refusals.needs() == [:replace(acme, ServerId(0)), :place(initech)]

  before = controller.rng.stand_in()
  controller.review(0s)
  expect controller.rng.stand_in() == before and controller.refusals.latest.size == 2
}

test "a search that takes thousands of tries is finished" {
  var controller = one_set_short(6)
  controller.review(0s)
  expect controller.take_notices() == [:refused(:place(CustomerId(5)), :none_exists)]
}

test "giving up is never turned into saying that there's no set, until a search shows it" {
  (first, second) = (Need.place(CustomerId(7)), Need.place(CustomerId(8)))
  var controller = one_set_short(8)
  controller.review(0s)
  controller.join(CustomerId(8))
  controller.review(0s)
  expect controller.take_notices() == [:refused(first, :gave_up), :refused(second, :gave_up)]

  // With few servers left, the search that a returning one sets off can finish.
  for server in all_servers(controller.fleet)[8..] { controller.retire(server) }
  controller.review(0s)
  _ = controller.take_notices()
  controller.add(ServerId(8))
  controller.review(0s)
  expect controller.take_notices().filter(notice => notice is :refused(:place(_), _))
    == [:refused(first, :none_exists), :refused(second, :none_exists)]
}

test "after ten searches in a row give up, newcomers get none until there may be new room" {
  var controller = one_set_short(8)
  for index in 8..16 { controller.join(CustomerId(index)) }
  controller.review(0s)
  expect controller.reasons() == List.filled(9, Reason.gave_up)

  // The count carries on in a later review, and the first nine aren't searched for again.
  expected = List.filled(10, Reason.gave_up) + [Reason.not_searched]
  for index in 16..18 { controller.join(CustomerId(index)) }
  controller.review(0s)
  expect controller.reasons() == expected

  before = controller.rng.stand_in()
  controller.join(CustomerId(18))
  controller.review(0s)
  expect controller.rng.stand_in() == before
  expect controller.reasons() == expected + [Reason.not_searched]

  // A server that's heard again may be new room, so the count starts again.
  others = List.filled_by(55, index => index + 1)
  controller.confirm_all(0s)
  controller.review_hearing(5s, others)
  expect controller.rng.stand_in() == before
  controller.review_hearing(6s, [0])
  expect controller.rng.stand_in() != before
  expect controller.reasons() == expected + [Reason.not_searched]
}
