// Which servers are presumed dead, and which are defunct.
part of controller

// How long a server can go without a heartbeat before its customers are moved off it.
const presumed_dead_after = 30s

// Decides which servers are presumed dead, and which are back.
fn Controller.call_roll(edit self, now: Duration) {
  claim @all_silent_at
    == if every server in @in_service { @monitor.is_unheard_for(5s, now, server) } {
      now
    } else {
      old @all_silent_at
    }

  // A server is presumed dead once its count reaches 30 s, and stays so until it's heard.
  claim every server in @in_service {
    if Int(server) < @fleet.servers.size {
      @presumed_dead.has(server) == is_due_dead(old self, now, @all_silent_at, server)
    }
  }

  // If nobody can be heard, it's probably the controller that's cut off, so every count restarts.
  if @in_service.all(server => @monitor.is_silent(now, server)) { @all_silent_at = now }

  for server: ServerId, _ in @fleet.servers {
    invariant every other: ServerId {
      @presumed_dead.has(other)
        == if Int(other) < Int(server) and @in_service.has(other) {
          is_due_dead(old self, now, @all_silent_at, other)
        } else {
          (old @presumed_dead).has(other)
        }
    }

    if not @in_service.has(server) { continue }
    if now - @monitor.heard_at(server) < presumed_dead_after {
      if @presumed_dead.swap_remove(server) { @notices.push(:back(server)) }
    } else if now - @all_silent_at >= presumed_dead_after {
      if @presumed_dead.add(server) { @notices.push(:presumed_dead(server)) }
    }
  }
}

fn Controller.find_defunct(self, now: Duration) -> Set<ServerId> {
  claim every server: ServerId {
    result.has(server) == (Int(server) < @fleet.servers.size and is_due_defunct(self, now, server))
  }

  var defunct = Set<ServerId>()
  for server: ServerId, _ in @fleet.servers {
    is_defunct = if @in_service.has(server) {
      @presumed_dead.has(server)
    } else {
      @written_off.has(server) or @monitor.is_silent(now, server)
    }

    if is_defunct { defunct.add(server) }
  }

  defunct
}

// Whether a review should leave this server presumed dead, if every count began at `start` or
// later.
spec fn is_due_dead(before: Controller, now: Duration, start: Duration, server: ServerId) -> Bool {
  before.monitor.is_unheard_for(30s, now, server)
    and (before.presumed_dead.has(server) or now - start >= 30s)
}

// It's presumed dead, written off, or both retired and silent.
spec fn is_due_defunct(controller: Controller, now: Duration, server: ServerId) -> Bool {
  is_retired = not controller.in_service.has(server)
  (controller.presumed_dead.has(server) and not is_retired)
    or controller.written_off.has(server)
    or (is_retired and controller.monitor.is_unheard_for(5s, now, server))
}
