import ../helpers { ids }

// What a review says about which servers are dead, after these have been heard.
fn Controller.roll_call(edit self, now: Duration, heard: [Int]) -> List<Notice> {
  @review_hearing(now, heard)
  @take_notices().filter(notice => notice is :presumed_dead(_) | :back(_))
}

test "a server is presumed dead once, 30 s after it's heard or the start, and can be again" {
  server = ServerId(0)
  var controller = crowded()
  expect controller.roll_call(29999ms, [1]) == []
  expect controller.roll_call(30s, [1]) == [:presumed_dead(server)]
  expect controller.roll_call(31s, [1]) == []
  expect controller.roll_call(32s, [0, 1]) == [:back(server)]
  expect controller.roll_call(61999ms, [1]) == []
  expect controller.roll_call(62s, [1]) == [:presumed_dead(server)]
}

test "a server stays presumed dead while all are silent, and the others' counts start again" {
  var controller = crowded()
  controller.add(ServerId(2))
  expect controller.roll_call(30s, [1, 2]) == [:presumed_dead(ServerId(0))]

  // Server 3 isn't in service, so hearing it shows nothing.
  expect controller.roll_call(60s, [3]) == []
  expect controller.roll_call(89999ms, [2]) == []
  expect controller.roll_call(90s, [2]) == [:presumed_dead(ServerId(1))]
}

test "a retired server is neither presumed dead nor back, and stays retired" {
  var controller = settled_on([0, 1], [2, 3])
  controller.retire(ServerId(4))
  expect controller.roll_call(30s, [1, 2, 3, 5, 6, 7]) == [:presumed_dead(ServerId(0))]

  controller.retire(ServerId(0))
  expect controller.roll_call(31s, [0, 4]) == []
  expect not controller.usable.has_any(Set.of(ids([0, 4])))
}
