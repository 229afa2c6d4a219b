// What the controller can tell about each server from its heartbeats. Only a crash that a server
// reports counts as a failure. Silence doesn't, since that may be the network's fault.
import ./fleet { Fleet, ServerId }
import ./messages { Heartbeat }
import ./suspicion { Evidence }

const silent_after = 5s
const crash_remembered_for = 10s

pub type Health = healthy | failing | unknown

type Record {
  heard_at: Duration = 0s,
  last_crash: Duration? = none,
  crash_forgotten_at: Duration = 0s,
  customer_left_at: Duration? = none,
}

pub type Monitor { records: SideTable<ServerId, Record> }

pub fn Monitor.new(fleet: Fleet) -> Monitor {
  Monitor { records: SideTable.filled(fleet.servers, Record {}) }
}

// Has the server begin the run with this much silence behind it.
pub fn Monitor.start_unheard(edit self, server: ServerId, silence: Duration) {
  @records[server].heard_at = 0s - silence
}

pub fn Monitor.hear(edit self, now: Duration, server: ServerId, heartbeat: Heartbeat) {
  claim every other: ServerId { @left_at(other) == (old self).left_at(other) }

  edit record = @records[server]
  record.heard_at = now
  crash = heartbeat.last_crash else return
  if record.last_crash is some(known) and known >= crash { return }

  // The time in transit isn't added to the crash's age, so a slow network can't hide a crash.
  record.last_crash = crash
  record.crash_forgotten_at = now + crash_remembered_for - (heartbeat.sent_at - crash)
}

// When a customer last left the server.
pub spec fn Monitor.left_at(self, server: ServerId) -> Duration? {
  @records.items.get(Int(server))?.customer_left_at
}

// Whether the server has reported a crash that came after the last customer left it.
spec fn Monitor.has_crashed_since_departure(self, server: ServerId) -> Bool {
  some(crash) = @records.items.get(Int(server))?.last_crash else return false
  if @left_at(server) is some(left) { crash > left } else { true }
}

pub fn Monitor.note_departure(edit self, now: Duration, server: ServerId) {
  @records[server].customer_left_at = now
}

// When the server's last heartbeat arrived, or when its silence began if none has.
pub fn Monitor.heard_at(self, server: ServerId) -> Duration { @records[server].heard_at }

pub spec fn Monitor.is_unheard_for(
  self,
  length: Duration,
  now: Duration,
  server: ServerId,
) -> Bool {
  now - (@records.items.get(Int(server))?.heard_at else 0s) >= length
}

pub fn Monitor.is_silent(self, now: Duration, server: ServerId) -> Bool {
  now - @records[server].heard_at >= silent_after
}

pub fn Monitor.health(self, now: Duration, server: ServerId) -> Health {
  record = @records[server]
  if record.last_crash is some(crash) and now < record.crash_forgotten_at {
    // A crash that a departed customer may have caused isn't held against the ones who stayed.
    return if record.customer_left_at is some(left) and crash <= left { :unknown } else { :failing }
  }

  if @is_silent(now, server) { :unknown } else { :healthy }
}

pub fn Monitor.evidence(self, now: Duration) -> Evidence {
  // Neither silence nor a crash from before a departure is held against anyone.
  claim every server in result.failing { @has_crashed_since_departure(server) }

  claim every server in result.healthy { not @is_unheard_for(5s, now, server) }

  claim every index in 0..@records.items.size {
    result.failing.has(ServerId(index)) == (@health(now, ServerId(index)) is :failing)
      and result.healthy.has(ServerId(index)) == (@health(now, ServerId(index)) is :healthy)
  }

  var evidence = Evidence { failing: Set(), healthy: Set() }
  for index in 0..@records.items.size {
    invariant every server in evidence.failing {
      Int(server) < index and @health(now, server) is :failing
    }

    invariant every server in evidence.healthy {
      Int(server) < index and @health(now, server) is :healthy
    }

    invariant every done in 0..index {
      evidence.failing.has(ServerId(done)) == (@health(now, ServerId(done)) is :failing)
        and evidence.healthy.has(ServerId(done)) == (@health(now, ServerId(done)) is :healthy)
    }

    server = ServerId(index)
    match @health(now, server) {
      :failing => evidence.failing.add(server)
      :healthy => evidence.healthy.add(server)
      :unknown => {}
    }
  }

  evidence
}
