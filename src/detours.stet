// Gets one waiting machine onto its full target, by parking or suspending machines that are there.
import ./lab { HostId, Machine }
import ./schedule { Schedule, Step, run_on }
import ./snapshot { Place, Snapshot }
import ./targets { Targets, misfit }

pub type Detour {
  pub readonly steps: List<Step> = [],
  free: List<Int>,  // By host, after these steps.
}

// The last step runs `waiting` on `target`. Returns none if no way to make room was found.
pub fn find(schedule: Schedule, targets: Targets, waiting: Machine, target: HostId) -> Detour? {
  start = schedule.start

  // Memory that other hosts are about to free isn't for parking, since it's being freed for
  // someone.
  var detour = Detour { free: List.filled_by(schedule.free.size, host => schedule.free_now(host)) }
  detour.free[target] = schedule.free[target]
  while detour.free[target] < waiting.size {
    needed = waiting.size - detour.free[target]
    blockers = detour.movable_on(schedule, target)
      .filter(other => targets[other.id] != target or may_displace(start, waiting, other))
    spare = roomiest_host(schedule, target, host => detour.free[host])
    parking_room = spare.map(host => detour.free[host]) else 0
    blocker = try blockers.min_by(other => {
      cannot_park = other.size > parking_room
      is_placed = targets[other.id] == target
      (cannot_park and start.is_in_use(other), is_placed, cannot_park, misfit(other, needed))
    })

    if spare is some(host) and blocker.size <= parking_room {
      detour.park(blocker, target, host)
    } else if not start.is_in_use(blocker) {
      detour.suspend(start, blocker, target)
    } else if start.is_in_use(waiting) {
      detour.park(blocker, target, try detour.clear_parking_space(schedule, blocker, target))
    } else {
      return none
    }
  }

  detour.steps.push(run_on(waiting, target))
  detour
}

// A machine that's in use can't step aside by being suspended, so it may displace one that's
// already on its target. The order is strict, so two machines never take turns displacing each
// other.
fn may_displace(start: Snapshot, waiting: Machine, placed: Machine) -> Bool {
  start.is_in_use(waiting) and (not start.is_in_use(placed) or placed.size < waiting.size)
}

// A sort key that prefers parking to suspending, and then disturbs as little memory as it can.
pub fn Detour.cost(self) -> (Int, Int) {
  asides = @steps[..@steps.size - 1]
  (asides.count(step => step.to.is_suspended), asides.sum(step => Int(step.machine.size)))
}

// Suspends idle machines on another host until `blocker` can be parked there.
fn Detour.clear_parking_space(
  edit self,
  schedule: Schedule,
  blocker: Machine,
  source: HostId,
) -> HostId? {
  spare = try roomiest_host(schedule, source, host => {
    @free[host] + @idle_on(schedule, host).sum(machine => Int(machine.size))
  })

  while @free[spare] < blocker.size {
    needed = blocker.size - @free[spare]
    idle = try @idle_on(schedule, spare).min_by(machine => misfit(machine, needed))
    @suspend(schedule.start, idle, spare)
  }

  spare
}

fn roomiest_host(schedule: Schedule, source: HostId, room_on: fn(HostId) -> Int) -> HostId? {
  List
    .filled_by(schedule.free.size, host => HostId(host))
    .filter(
      host => host != source
        and schedule.start.can_transfer(source)
        and schedule.start.can_transfer(host)
    )
    .max_by(room_on)
}

fn Detour.movable_on(self, schedule: Schedule, host: HostId) -> List<Machine> {
  schedule.running[host].filter(machine => {
    schedule.start.freedom[machine.id] is :movable and @steps.all(step => step.machine != machine)
  })
}

fn Detour.idle_on(self, schedule: Schedule, host: HostId) -> List<Machine> {
  @movable_on(schedule, host).filter(machine => not schedule.start.is_in_use(machine))
}

fn Detour.park(edit self, machine: Machine, source: HostId, spare: HostId) {
  @steps.push(run_on(machine, spare))
  @free[source] += machine.size
  @free[spare] -= machine.size
}

fn Detour.suspend(edit self, start: Snapshot, machine: Machine, host: HostId) {
  proved require not start.is_in_use(machine)

  @steps.push(Step { machine, to: Place { host, is_suspended: true } })
  @free[host] += machine.size
}
