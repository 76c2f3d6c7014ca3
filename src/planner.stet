// Orders the moves that take a lab from a snapshot toward its desired placement.
import ./detours { Detour }
import ./lab { HostId, Lab, Machine }
import ./schedule { Schedule, Step, Wave, run_on }
import ./snapshot { Place, Snapshot }
import ./targets { Targets }

// A plan that's being worked out.
type Attempt {
  schedule: Schedule,
  targets: Targets,
  goals: List<Step>,  // The step that puts each machine on its target, most urgent first.
}

// A plan never leaves a machine at a temporary stop. It has no waves unless it improves on the
// snapshot, so planning again and again comes to an end.
pub fn plan(lab: Lab, start: Snapshot) -> List<Wave> {
  schedule = complete_schedule(lab, start)
  if score(lab, schedule.places) > score(lab, start.places) { schedule.waves } else { [] }
}

// How many machines are running, and how many of them are on their desired hosts.
fn score(lab: Lab, places: [Place]) -> (Int, Int) {
  (
    places.count(place => not place.is_suspended),
    lab.machines.count(entry => places[entry.machine.id] == Place { host: entry.desired }),
  )
}

// An attempt that gets stuck may have machines at temporary stops. So it's thrown away, and the
// next one leaves out some of the machines that held it up.
fn complete_schedule(lab: Lab, take start: Snapshot) -> Schedule {
  loop {
    var attempt = Attempt.new(lab, start)
    obstacles = attempt.fill_waves()
    if obstacles.is_empty() { return attempt.schedule }
    for machine in obstacles { start.freedom[machine.id] = :frozen }
  }
}

fn Attempt.new(lab: Lab, start: Snapshot) -> Attempt {
  chosen = targets.choose(lab, start)
  goals = lab.machines
    .filter_map(entry => chosen[entry.machine.id].map(host => run_on(entry.machine, host)))
    .sorted_by(goal => urgency(goal.machine, start.places[goal.machine.id]))
  Attempt { schedule: Schedule.new(lab, start), targets: chosen, goals }
}

// Machines that an earlier plan left suspended come first, and then those that are hardest to fit.
fn urgency(machine: Machine, place: Place) -> (Bool, Bool, Int) {
  (not place.is_suspended, not machine.is_in_use, -machine.size)
}

// Returns the machines to leave out of the next attempt, which are none if this one is complete.
fn Attempt.fill_waves(edit self) -> List<Machine> {
  loop {
    waiting = @waiting()
    for goal in waiting {
      if @schedule.can_run_now(goal.machine, goal.to.host) { @schedule.add(goal) }
    }

    if @schedule.is_idle() { @break_circles(waiting) }
    if @schedule.is_idle() { @take_any_detour(waiting) }
    if @schedule.is_idle() { return worst_obstacles(waiting) }
    @schedule.close_wave()
  }
}

// Machines at temporary stops come last, so that the room they made serves as many others as it
// can.
fn Attempt.waiting(self) -> List<Step> {
  var unmoved = List<Step>(), at_stops = List<Step>()
  for goal in @goals {
    place = @schedule.places[goal.machine.id]
    if place == goal.to { continue }
    if place == @schedule.start.places[goal.machine.id] {
      unmoved.push(goal)
    } else {
      at_stops.push(goal)
    }
  }

  unmoved + at_stops
}

// The larger half of the waiting machines that are in use.
fn worst_obstacles(waiting: [Step]) -> List<Machine> {
  in_use = waiting.map(goal => goal.machine).filter(machine => machine.is_in_use)
  if in_use.is_empty() and not waiting.is_empty() {
    panic("idle machines can always be suspended to make room")
  }

  in_use.sorted_by(machine => -machine.size).first_items(in_use.size.ceil_div(2))
}

// Takes the cheapest detour in each circle of hosts that are waiting on each other.
fn Attempt.break_circles(edit self, waiting: [Step]) {
  var departures = Map<HostId, Step>()
  for goal in waiting {
    place = @schedule.places[goal.machine.id]
    if not place.is_suspended and not departures.has(place.host) { departures[place.host] = goal }
  }

  for circle in circles(departures) {
    options = circle.filter_map(goal => @find_detour(goal))
    if options.min_by(detour => detour.cost()) is some(detour) { @take_detour(detour) }
  }
}

// Follows one departure from each host, and returns those that lead back to where they began.
fn circles(take departures: Map<HostId, Step>) -> List<List<Step>> {
  var found = List<List<Step>>()
  for first in departures.keys() {
    var host = first, visited = List<HostId>(), path = List<Step>()
    while departures.swap_remove(host) is some(goal) {
      visited.push(host)
      path.push(goal)
      host = goal.to.host
    }

    if visited.find(host) is some(entry) { found.push(path[entry..]) }
  }

  found
}

fn Attempt.take_any_detour(edit self, waiting: [Step]) {
  for goal in waiting {
    detour = @find_detour(goal) else continue
    @take_detour(detour)
    return
  }
}

fn Attempt.find_detour(self, goal: Step) -> Detour? {
  detours.find(@schedule, @targets, goal.machine, goal.to.host)
}

fn Attempt.take_detour(edit self, detour: Detour) {
  for step in detour.steps { @schedule.add(step) }
}
