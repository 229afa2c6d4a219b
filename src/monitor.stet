// What the controller can tell about each server from its heartbeats. Only a crash that a server
// reports counts as a failure. Silence doesn't, since that may be the network's fault.
import ./fleet { Fleet, ServerId }
import ./messages { Heartbeat }

const silent_after = 5s
const crash_remembered_for = 10s

pub type Health = healthy | failing | unknown

type Record {
  heard_at: Duration = 0s,
  last_crash: Duration? = none,
  crash_forgotten_at: Duration = 0s,
}

pub type Monitor { records: SideTable<ServerId, Record> }

pub fn Monitor.new(fleet: Fleet) -> Monitor {
  Monitor { records: SideTable.filled(fleet.servers, Record {}) }
}

pub fn Monitor.hear(edit self, now: Duration, server: ServerId, heartbeat: Heartbeat) {
  edit record = @records[server]
  record.heard_at = now
  crash = heartbeat.last_crash else return
  if record.last_crash is some(known) and known >= crash { return }

  // The time in transit isn't added to the crash's age, so a slow network can't hide a crash.
  record.last_crash = crash
  record.crash_forgotten_at = now + crash_remembered_for - (heartbeat.sent_at - crash)
}

pub fn Monitor.is_silent(self, now: Duration, server: ServerId) -> Bool {
  now - @records[server].heard_at >= silent_after
}

pub fn Monitor.health(self, now: Duration, server: ServerId) -> Health {
  if now < @records[server].crash_forgotten_at { return :failing }
  if @is_silent(now, server) { :unknown } else { :healthy }
}
