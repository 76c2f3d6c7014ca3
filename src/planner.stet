// Orders the moves that take a lab from a snapshot toward its desired placement.
import ./detours { Detour }
import ./lab { HostId, Lab, Machine, MachineEntry }
import ./schedule {
  Schedule, Step, Wave, has_time_to_move, is_in_time, run_on, until_running, waves_within,
}
import ./snapshot { Place, Snapshot }
import ./targets { Targets }
import ./transfers { wave_fits }

// How readily a plan takes detours. Each pace disturbs more machines than the one before it, so
// it's only tried if that one ran short of time.
pub type Pace =
  | patient  // Only when nothing else can move.
  | brisk    // In every wave, once for each of some separate circles.
  | hurried  // In every wave, for as long as a circle has transfer slots to spare.

// A plan that's being worked out.
type Attempt {
  schedule: Schedule,
  targets: Targets,
  goals: List<Step>,  // The step that puts each machine on its target, most urgent first.
}

// A plan fits in the time that's left, if there's a limit, and never ends partway through a detour.
// It has no waves unless it improves on the snapshot, so planning again and again comes to an end.
pub fn plan(lab: Lab, start: Snapshot, time_left: Duration?) -> List<Wave> {
  claim every wave in result { wave_fits(wave, start) }

  complete(lab, Schedule.new(lab, start), time_left)
}

// The same, but around some steps that are already scheduled, and sharing their waves if it can.
pub fn complete(lab: Lab, so_far: Schedule, time_left: Duration?) -> List<Wave> {
  claim every wave in result { wave_fits(wave, so_far.start) }

  var base = so_far.continued(so_far.start.freedom)
  base.reopen(lab, time_left)
  start = base.start
  var best = direct_moves(lab, base, lab.machines, time_left)
  for pace in Pace.all {
    (candidate, was_short_of_time) = complete_schedule(lab, base, copy start, pace, time_left)
    if score(lab, candidate.places) > score(lab, best.places) { best = candidate }
    if not was_short_of_time { return best.waves }
  }

  // There isn't time for everything. Leaving out the latecomers may have taken a machine from every
  // circle, so this searches for how many of the smallest machines there is time for.
  movers = movers_by_size(lab, start)
  var fitting = 0, too_many = movers.size
  while too_many - fitting > 1 {
    count = (fitting + too_many) / 2
    var limited = copy start
    for machine in movers[count..] { limited.hold_back(machine) }
    (candidate, was_short_of_time) = complete_schedule(lab, base, limited, :hurried, time_left)
    if score(lab, candidate.places) > score(lab, best.places) { best = candidate }
    if was_short_of_time { too_many = count } else { fitting = count }
  }

  best.waves
}

// The running machines that a plan could take to their desired hosts, smallest first.
fn movers_by_size(lab: Lab, start: Snapshot) -> List<Machine> {
  movers = lab.machines.filter(entry => {
    place = start.places[entry.machine.id]
    not place.is_suspended
      and place.host != entry.desired
      and start.can_reach(entry.machine, entry.desired)
  })

  movers.map(entry => entry.machine).sorted_by(machine => machine.size)
}

// A plan whose only aim is to get the suspended machines running, spare or not. It may move any
// other, but leaves none suspended. It has no waves unless it gets one running, so one such plan
// never just undoes another.
pub fn rescue_all_alike(take lab: Lab, take start: Snapshot, time_left: Duration?) -> List<Wave> {
  claim every wave in result { wave_fits(wave, old start) }

  for id, target in targets.choose_for_rescue(lab, start) {
    if target is some(host) { lab.machines[id].desired = host } else { start.freedom[id] = :frozen }
  }

  until_running(start, plan(lab, start, time_left))
}

// Suspends `aside`, and then takes every machine to its target, favoring those that are early in
// the queue. Returns none if that gets stuck or runs late. The targets have to fit in memory.
pub fn reach(
  lab: Lab,
  start: Snapshot,
  chosen: Targets,
  aside: [Machine],
  queue: [Machine],
  pace: Pace,
  time_left: Duration?,
) -> Schedule? {
  claim if result is some(found) { found.start == start }

  goals = queue.filter_map(machine => chosen[machine.id].map(host => run_on(machine, host)))
  var attempt = Attempt { schedule: Schedule.new(lab, start), targets: chosen, goals }
  for machine in aside {
    host = start.places[machine.id].host
    attempt.schedule.add(Step { machine, to: Place { host, is_suspended: true } })
  }

  attempt.fill_waves(pace)
  is_done = attempt.waiting().is_empty() and is_in_time(lab, attempt.schedule.waves, time_left)
  if is_done { attempt.schedule } else { none }
}

// One wave of the moves that need nothing to happen first. A full attempt can miss one of these,
// if it gave up on that machine while others still competed for the room.
pub fn direct_moves(
  lab: Lab,
  base: Schedule,
  candidates: [MachineEntry],
  time_left: Duration?,
) -> Schedule {
  start = base.start
  var schedule = copy base
  for MachineEntry { machine, desired, .. } in candidates {
    is_possible = start.places[machine.id] != Place { host: desired }
      and start.can_reach(machine, desired)
      and has_time_to_move(lab, machine, time_left)
      and schedule.can_run_now(machine, desired)
    if is_possible { schedule.add(run_on(machine, desired)) }
  }

  schedule
}

// How many machines are running, and how many of them are on their desired hosts.
fn score(lab: Lab, places: [Place]) -> (Int, Int) {
  (
    places.count(place => not place.is_suspended),
    lab.machines.count(entry => places[entry.machine.id] == Place { host: entry.desired }),
  )
}

// An attempt that gets stuck or runs late may have machines at temporary stops. So it's thrown
// away, and the next one leaves out some of the machines that held it up. Also returns whether any
// attempt ran late.
fn complete_schedule(
  lab: Lab,
  base: Schedule,
  take start: Snapshot,
  pace: Pace,
  time_left: Duration?,
) -> (Schedule, Bool) {
  claim every wave in result.0.waves { wave_fits(wave, base.start) }

  for entry in lab.machines {
    if not has_time_to_move(lab, entry.machine, time_left) { start.hold_back(entry.machine) }
  }

  var was_short_of_time = false
  loop {
    var attempt = Attempt.new(lab, base.continued(start.freedom))
    attempt.fill_waves(pace)
    var left_out = worst_obstacles(start, attempt.waiting())
    if left_out.is_empty() and time_left is some(time) {
      left_out = latecomers(lab, attempt.schedule, time)
      if not left_out.is_empty() { was_short_of_time = true }
    }

    if left_out.is_empty() { return (attempt.schedule, was_short_of_time) }
    for machine in left_out { start.hold_back(machine) }
  }
}

// The machines that have orders after the time is up. One that was already suspended needs its
// order in order to run at all, so it's only given up when no other is late.
fn latecomers(lab: Lab, schedule: Schedule, time: Duration) -> List<Machine> {
  late_waves = schedule.waves[waves_within(lab, schedule.waves, time)..]
  late = Set.of(late_waves.flat_map(wave => wave.map(order => order.machine))).keys()
  running = late.filter(machine => not schedule.start.places[machine.id].is_suspended)
  if running.is_empty() { late } else { running }
}

fn Attempt.new(lab: Lab, take schedule: Schedule) -> Attempt {
  start = schedule.start
  chosen = targets.choose(lab, start)
  goals = lab.machines
    .filter_map(entry => chosen[entry.machine.id].map(host => run_on(entry.machine, host)))
    .sorted_by(goal => urgency(start, goal.machine))
  Attempt { schedule, targets: chosen, goals }
}

// Machines that an earlier plan left suspended come first, and then those that are hardest to fit.
fn urgency(start: Snapshot, machine: Machine) -> (Bool, Bool, Int) {
  (not start.places[machine.id].is_suspended, not start.is_in_use(machine), -machine.size)
}

// Adds waves until every machine is on its target, or none of the rest can get there.
fn Attempt.fill_waves(edit self, pace: Pace) {
  loop {
    for goal in @waiting() {
      if @schedule.can_run_now(goal.machine, goal.to.host) { @schedule.add(goal) }
    }

    match pace {
      :patient => if @schedule.is_idle() { _ = @break_circles() }
      :brisk => _ = @break_circles()
      :hurried => while @break_circles() {}
    }

    if @schedule.is_idle() { @take_any_detour() }
    if @schedule.is_idle() { return }
    @schedule.close_wave()
  }
}

// Machines at temporary stops come last, so that the room they made serves as many others as it
// can.
fn Attempt.waiting(self) -> List<Step> {
  var unmoved = List<Step>(), at_stops = List<Step>()
  for goal in @goals {
    place = @schedule.places[goal.machine.id]
    if place == goal.to { continue }
    if place == @schedule.start.places[goal.machine.id] {
      unmoved.push(goal)
    } else {
      at_stops.push(goal)
    }
  }

  unmoved + at_stops
}

// The larger half of the waiting machines that are in use.
fn worst_obstacles(start: Snapshot, waiting: [Step]) -> List<Machine> {
  in_use = waiting.map(goal => goal.machine).filter(machine => start.is_in_use(machine))
  if in_use.is_empty() and not waiting.is_empty() {
    panic("idle machines can always be suspended to make room")
  }

  in_use.sorted_by(machine => -machine.size).first_items(in_use.size.ceil_div(2))
}

// Takes the cheapest detour in each circle of hosts that are waiting on each other, and returns
// whether it took any.
fn Attempt.break_circles(edit self) -> Bool {
  has_slot = List.filled_by(@schedule.free.size, host => @schedule.has_slot_next(host))
  var departures = Map<HostId, Step>()
  for goal in @waiting() {
    place = @schedule.places[goal.machine.id]
    if place.is_suspended or departures.has(place.host) { continue }
    if has_slot[place.host] and has_slot[goal.to.host] { departures[place.host] = goal }
  }

  var took_any = false
  for circle in circles(departures) {
    blocked = circle.filter(goal => goal.machine.size > @schedule.free[goal.to.host])
    options = blocked.filter_map(goal => @find_detour(goal))
    cheapest = options.min_by(detour => detour.cost()) else continue
    @take_detour(cheapest)
    took_any = true
  }

  took_any
}

// Follows one departure from each host, and returns those that lead back to where they began.
fn circles(take departures: Map<HostId, Step>) -> List<List<Step>> {
  var found = List<List<Step>>()
  for first in departures.keys() {
    var host = first, visited = List<HostId>(), path = List<Step>()
    while departures.swap_remove(host) is some(goal) {
      visited.push(host)
      path.push(goal)
      host = goal.to.host
    }

    if visited.find(host) is some(entry) { found.push(path[entry..]) }
  }

  found
}

fn Attempt.take_any_detour(edit self) {
  for goal in @waiting() {
    detour = @find_detour(goal) else continue
    @take_detour(detour)
    return
  }
}

fn Attempt.find_detour(self, goal: Step) -> Detour? {
  detours.find(@schedule, @targets, goal.machine, goal.to.host)
}

fn Attempt.take_detour(edit self, detour: Detour) {
  for step in detour.steps { @schedule.add(step) }
}
