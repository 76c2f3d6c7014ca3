// Keeps a plan from giving away the room that a suspended, needed machine could go straight into.
import ./lab { HostId, Lab }
import ./routes { needed_running, shorten }
import ./schedule { Schedule, Step, Wave, orders_in, run_on }
import ./snapshot { Snapshot }
import ./transfers { wave_fits }

// A step into such room for each machine that the plan takes some from, and leaves suspended.
pub fn reservations(lab: Lab, start: Snapshot, waves: [Wave]) -> List<Step> {
  outcome = start.after(waves)
  left = outcome.awaiting_rescue(lab)
  if reservations_within(lab, start, outcome, start.free).is_empty() { return [] }

  // The room that gets other needed machines running is theirs, even if they only pass through it.
  var known = copy start, room = copy start.free
  known.freeze(lab, (entry, _) => left.has(entry.machine.id))
  rescuing = shorten(lab, known, orders_in(waves), needed_running(lab, known))
  for order in rescuing {
    known.apply(order)
    room[order.destination] = min(room[order.destination], known.free[order.destination])
  }

  reservations_within(lab, start, outcome, room)
}

fn reservations_within(
  lab: Lab,
  start: Snapshot,
  outcome: Snapshot,
  take room: List<Int>,
) -> List<Step> {
  hosts = List.filled_by(lab.hosts.size, host => HostId(host))
  var steps = List<Step>()
  for id in outcome.awaiting_rescue(lab) {
    entry = lab.machines[id]
    machine = entry.machine
    options = hosts.filter(host => start.can_reach(machine, host) and machine.size <= room[host])
    if options.all(host => machine.size <= outcome.free[host]) { continue }
    source = start.places[id].host
    host = options.min_by(host => (host != source, host != entry.desired, room[host]))
      else panic("one of them was given away")
    room[host] -= machine.size
    steps.push(run_on(machine, host))
  }

  steps
}

// The steps that there's time for.
pub fn take_up(lab: Lab, start: Snapshot, steps: [Step], time_left: Duration?) -> List<Wave> {
  claim every wave in result { wave_fits(wave, start) }

  var taken = Schedule.new(lab, start)
  taken.reopen(lab, time_left)
  for step in steps { _ = taken.add_in_time(step) }
  taken.waves
}

// Keeps a plan away from the steps' machines, and the room that they'll need.
pub fn holding(start: Snapshot, steps: [Step]) -> Snapshot {
  var free = copy start.free, freedom = copy start.freedom
  for Step { machine, to } in steps {
    free[to.host] -= machine.size
    freedom[machine.id] = :frozen
  }

  Snapshot { ..start, free, freedom }
}
