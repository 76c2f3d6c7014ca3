// Gets suspended spare machines running in whatever room is left. Nothing else is moved for them.
import ./lab { HostId, Lab, MachineEntry }
import ./schedule { Schedule, run_on }

// Adds the steps that fit in the time that's left.
pub fn wake(lab: Lab, edit schedule: Schedule, time_left: Duration?) {
  claim schedule.start == old schedule.start

  schedule.reopen(lab, time_left)
  suspended =
    lab.machines.filter(entry => entry.is_spare and schedule.places[entry.machine.id].is_suspended)

  // Resuming is quickest, so a machine that fits where it is has that room held for it.
  var room = copy schedule.free, held = List<MachineEntry>(), others = List<MachineEntry>()
  for entry in suspended.sorted_by(entry => entry.machine.size) {
    host = schedule.places[entry.machine.id].host
    if entry.machine.size <= room[host] and schedule.start.can_reach(entry.machine, host) {
      room[host] -= entry.machine.size
      held.push(entry)
    } else {
      others.push(entry)
    }
  }

  hosts = List.filled_by(lab.hosts.size, host => HostId(host))
  for at, entry in others + held {
    machine = entry.machine
    source = schedule.places[machine.id].host
    if at >= others.size { room[source] += machine.size }
    options = hosts
      .filter(host => machine.size <= room[host] and schedule.start.can_reach(machine, host))
      .sorted_by(host => (host != entry.desired, host != source, room[host]))
    for host in options {
      if not schedule.add_in_time(run_on(machine, host)) { continue }
      room[host] -= machine.size
      break
    }
  }
}
