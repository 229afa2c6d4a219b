import ./fleet { CustomerId }

const newcomer = Need.place(CustomerId(0))
const release = Need.release(CustomerId(1))

test "a refusal is remembered for as long as each review repeats it, until there's an opening" {
  var refusals = Refusals()
  expect refusals.add(release, :gave_up)
  refusals.begin_review()
  expect refusals.is_empty()
  expect refusals.repeat(release)
  expect refusals.latest[release].why == :gave_up

  refusals.begin_review()
  refusals.note_opening()
  expect not refusals.repeat(release)
  expect not refusals.add(release, :gave_up)
  expect refusals.add(release, :none_exists)
}

test "only newcomers' searches count toward giving up, and only newcomers go without one" {
  var refusals = Refusals()
  for _ in 0..9 { _ = refusals.note_no_set(newcomer, :gave_up) }
  _ = refusals.note_no_set(release, each(NoSet.all))
  refusals.note_set_found(release)
  expect refusals.reason_not_to_search(newcomer) is none

  _ = refusals.note_no_set(newcomer, :gave_up)
  expect refusals.reason_not_to_search(newcomer) == :not_searched
    and refusals.reason_not_to_search(release) is none
}
