// Chooses where a plan should leave each machine. That's its desired host if possible, but a host
// may be silent, or be asked to hold too much, and a machine that has to stay behind takes room
// that was meant for others.
import ./lab { HostId, Lab, Machine, MachineEntry }
import ./snapshot { Snapshot }

// By machine, the host to run it on, or none to leave it as it is.
pub type Targets = List<HostId?>

pub fn running_hosts(places: [snapshot.Place]) -> Targets {
  places.map(place => if place.is_suspended { none } else { place.host })
}

type Draft {
  targets: Targets,
  room: List<Int>,  // By host, the memory that would be left. It's negative if that's overfull.
}

// The targets fit in the hosts' memory all at once.
pub fn choose(lab: Lab, start: Snapshot) -> Targets {
  var draft = Draft { targets: List<HostId?>.filled(lab.machines.size, none), room: start.free }
  for MachineEntry { machine, desired, .. } in lab.machines {
    if start.freedom[machine.id] is :frozen { continue }
    place = start.places[machine.id]
    if not place.is_suspended { draft.room[place.host] += machine.size }
    draft.assign(machine, if start.can_reach(machine, desired) { desired } else { place.host })
  }

  draft.relieve_overfull_hosts(lab, start)
  draft.use_leftover_room(lab, start)
  draft.targets
}

fn Draft.assign(edit self, machine: Machine, target: HostId?) {
  if @targets[machine.id] is some(host) { @room[host] += machine.size }
  if target is some(host) { @room[host] -= machine.size }
  @targets[machine.id] = target
}

fn Draft.relieve_overfull_hosts(edit self, lab: Lab, start: Snapshot) {
  var diverted = Set<Machine>()
  while @room.find_where(room => room < 0) is some(host) {
    guests = lab.machines.filter(entry => @targets[entry.machine.id] == host)

    // A machine that won't reach its desired host anyway may as well wait on one that has room.
    strays = guests.filter(entry => entry.desired != host)
    if @divert_one(start, strays, edit diverted) { continue }
    @turn_one_away(start, host, guests.map(entry => entry.machine))
  }
}

// Sends the first candidate that fits to a host with room. No machine is diverted twice, so that
// the callers' loops end.
fn Draft.divert_one(
  edit self,
  start: Snapshot,
  candidates: [MachineEntry],
  edit diverted: Set<Machine>,
) -> Bool {
  for MachineEntry { machine, .. } in candidates {
    if diverted.has(machine) { continue }
    for host in 0..@room.size {
      if machine.size > @room[host] or not start.can_reach(machine, host) { continue }
      diverted.add(machine)
      @assign(machine, host)
      return true
    }
  }

  false
}

// Suspended machines are turned away last, since they might then have nowhere to run.
fn Draft.turn_one_away(edit self, start: Snapshot, host: HostId, guests: [Machine]) {
  excess = -@room[host]
  arrivals = guests.filter(machine => start.places[machine.id] != snapshot.Place { host })
  chosen = arrivals.min_by(machine => {
    place = start.places[machine.id]
    overfills_own_host = machine.size > @room[place.host]
    (place.is_suspended, overfills_own_host, start.is_in_use(machine), misfit(machine, excess))
  }) else panic("the machines that are running on a host fit there")

  source = start.places[chosen.id].host
  @assign(chosen, if source == host { none } else { source })
}

// A sort key that prefers the smallest machine that frees enough memory, or else the largest.
pub fn misfit(machine: Machine, needed: Int) -> (Bool, Int) {
  (machine.size < needed, (machine.size - needed).abs())
}

// Turning a large machine away can leave room for a smaller one that was turned away before it.
fn Draft.use_leftover_room(edit self, lab: Lab, start: Snapshot) {
  loop {
    before = copy @targets
    for MachineEntry { machine, desired, .. } in lab.machines {
      for host in [desired, start.places[machine.id].host] {
        if @targets[machine.id] == host { break }
        if start.can_reach(machine, host) and machine.size <= @room[host] {
          @assign(machine, host)
          break
        }
      }
    }

    if @targets == before { return }
  }
}

// Targets that get the suspended machines running, and move no others unless that takes it.
pub fn choose_for_rescue(lab: Lab, start: Snapshot) -> Targets {
  var draft = Draft { targets: List<HostId?>.filled(lab.machines.size, none), room: start.free }
  for id, place in start.places {
    if not place.is_suspended { draft.targets[id] = place.host }
  }

  for entry in lab.machines.sorted_by(entry => -entry.machine.size) {
    MachineEntry { machine, desired, .. } = entry
    place = start.places[machine.id]
    if not place.is_suspended or not start.can_reach(machine, place.host) { continue }
    can_finish = start.can_reach(machine, desired) and machine.size <= draft.room[desired]
    var trial = copy draft
    trial.assign(machine, if can_finish { desired } else { place.host })
    if trial.retreat(lab, start) { draft = trial }
  }

  draft.targets
}

// Free memory may be scattered, with no host that has enough. The placement that the lab began with
// did fit, so this sends machines back toward it until no host is overfull. That can only fail if
// some of them can't be moved.
fn Draft.retreat(edit self, lab: Lab, start: Snapshot) -> Bool {
  var diverted = Set<Machine>()
  while @room.find_where(room => room < 0) is some(host) {
    guests = lab.machines
      .filter(entry => @targets[entry.machine.id] == host)
      .sorted_by(
        entry => (
          not start.places[entry.machine.id].is_suspended,
          misfit(entry.machine, -@room[host]),
        )
      )
    if @divert_one(start, guests, edit diverted) { continue }
    newcomer = guests.first_where(
      entry => entry.current != host and start.can_reach(entry.machine, entry.current)
    ) else return false
    @assign(newcomer.machine, newcomer.current)
  }

  true
}
