// What the technician reads: the waves as they happened, and whatever wasn't placed before class.
import ./controller
import ./lab { Lab, MachineEntry, MachineId, Team, size_text }
import ./protocol { Order }
import ./simulation { Incident, Simulation }
import ./snapshot { Place, Snapshot, in_use_at_start }
import ./strategy { Course }

pub data Report { lines: List<Text>, is_success: Bool }

pub fn Report.text(self) -> Text { @lines.join("\n") + "\n" }

spec fn was_placed(ended: Simulation, entry: MachineEntry) -> Bool {
  ended.is_ready(entry) and not ended.missed_class.has(entry.machine)
}

spec fn is_listed(entry: MachineEntry, lines: [Text]) -> Bool {
  any line in lines { line.starts_with("  {entry.name} (") }
}

spec fn is_verdict_on(ended: Simulation, team: Team, line: Str) -> Bool {
  if every id in team.members { was_placed(ended, ended.lab.machines[id]) } {
    line == "Team {team.name} is ready."
  } else {
    line.starts_with("Team {team.name} isn't ready: ")
  }
}

pub fn of(ended: Simulation) -> Report {
  claim result.is_success
    == every entry in ended.lab.machines { entry.is_spare or was_placed(ended, entry) }

  // Every machine that wasn't placed has a line of its own, spare or not.
  claim every entry in ended.lab.machines {
    was_placed(ended, entry) or is_listed(entry, result.lines)
  }

  // Each team has a line, which calls it ready exactly when all its machines were placed.
  claim every team in ended.lab.teams {
    any line in result.lines { is_verdict_on(ended, team, line) }
  }

  // Each line shows the machines that were in use at its time.
  var lines = List<Text>(), in_use = in_use_at_start(ended.lab)
  for (time, entry) in ended.log {
    if entry is :incident(:login(id)) { in_use[id] = true }
    description = match entry {
      :incident(incident) => incident_text(ended.lab, incident)
      :failed_login(id) => "a student can't log in to {ended.lab.machines[id].name}"
      :controller(event) => event_text(ended.lab, event, in_use) else continue
    }

    lines.push("{clock_text(time).pad_start(5)}  {description}")
  }

  if not lines.is_empty() { lines.push("") }
  missing = unplaced(ended)
  lines.push(summary(ended, missing.size))
  lines.append(ended.lab.teams.map(team => team_line(ended, team)))
  lines.append(unplaced_lines(ended, missing, in_use))
  lines.append(unconfirmed_lines(ended, in_use))
  Report { lines, is_success: missing.all(entry => entry.is_spare) }
}

fn unplaced(ended: Simulation) -> List<MachineEntry> {
  claim result == ended.lab.machines.filter(entry => not was_placed(ended, entry))

  ended.lab.machines.filter(entry => is_missing(ended, entry))
}

fn is_missing(ended: Simulation, entry: MachineEntry) -> Bool {
  not ended.is_placed(entry) or ended.missed_class.has(entry.machine)
}

fn clock_text(time: Duration) -> Text {
  "{time.seconds() / 60}:{(time.seconds() % 60).zero_pad(2)}"
}

fn incident_text(lab: Lab, incident: Incident) -> Text {
  match incident {
    :crash(host) => "{lab.hosts[host].name} crashes"
    :restart(host) => "{lab.hosts[host].name} restarts"
    :stop => "the technician stops the plan"
    :class_begins => "class begins"
    :login(id) => "a student logs in to {lab.machines[id].name}"
  }
}

fn event_text(lab: Lab, event: controller.Event, in_use: [Bool]) -> Text? {
  match event {
    :wave_started(wave) => "wave {wave[0].wave}"
      + wave.map(order => "\n         {order_text(lab, order, in_use)}").join("")
    :confirmed(_, :done) => none
    :confirmed(order, :aborted) => "aborted: {order_text(lab, order, in_use)}"
    :overdue(order) => "overdue: {order_text(lab, order, in_use)}"
    :went_silent(host) => "{lab.hosts[host].name} isn't answering"
    :came_back(host) => "{lab.hosts[host].name} is answering again"
    :replanned => "new plan"
  }
}

fn order_text(lab: Lab, order: Order, in_use: [Bool]) -> Text {
  entry = lab.machines[order.machine.id]
  source = lab.hosts[order.source].name
  if order.action is not :move {
    return "{order.action} {machine_text(entry, in_use)} on {source}"
  }

  verb = if order.destination == entry.desired { "move" } else { "park" }
  "{verb} {machine_text(entry, in_use)} {source} -> {lab.hosts[order.destination].name}"
}

fn machine_text(entry: MachineEntry, in_use: [Bool]) -> Text {
  mark = if in_use[entry.machine.id] { ", in use" } else if entry.is_spare { ", spare" } else { "" }
  "{entry.name} ({size_text(entry.machine.size)}{mark})"
}

fn summary(ended: Simulation, missing: Size) -> Text {
  total = ended.lab.machines.size
  placed = "{(total - missing).with_commas()} of {total.with_noun("machine", "machines")}"
  losses = "{ended.network.lost.with_commas()} of {ended.network.sent.with_commas()} messages lost"
  "Placed {placed} before class. Ended at {clock_text(ended.now)}, with {losses}."
}

fn team_line(ended: Simulation, team: Team) -> Text {
  claim is_verdict_on(ended, team, result)

  total = team.members.size
  missing = team.members.count(id => is_missing(ended, ended.lab.machines[id]))
  if missing == 0 { return "Team {team.name} is ready." }
  placed = "{(total - missing).with_commas()} of {total.with_commas()}"
  "Team {team.name} isn't ready: {placed} placed."
}

fn unplaced_lines(ended: Simulation, missing: [MachineEntry], in_use: [Bool]) -> List<Text> {
  claim every entry in missing { is_listed(entry, result) }

  if missing.is_empty() { return [] }
  stuck = stuck_moves(ended)
  placeable = placeable_given_time(ended, stuck, in_use)
  held_up = if stuck.is_empty() {
    Set<MachineId>()
  } else {
    placeable_given_time(ended, [], in_use).difference(placeable)
  }

  lines = missing.map(entry => {
    why = reason(ended, entry, placeable, held_up)
    "  {machine_text(entry, in_use)} is {whereabouts(ended, entry)}: {why}"
  })

  ["Not placed:"] + lines
}

// The moves that can't end until their destinations are back.
fn stuck_moves(ended: Simulation) -> List<Order> {
  ended.controller.unconfirmed_orders().filter(order => {
    if order.action is not :move or ended.is_up(order.destination) { return false }
    if not ended.is_up(order.source) { return ended.controller.is_in_doubt(order) }
    ended.cluster.hosts[order.source].phase(order.machine) == :handed_over(order)
  })
}

// The machines that the planner would still place, with the hosts that are up and no deadline, if
// these moves never ended.
fn placeable_given_time(ended: Simulation, stuck: [Order], in_use: [Bool]) -> Set<MachineId> {
  places = ended.lab.machines.map(entry => {
    (host, replica) = ended.locate(entry.machine)
    Place { host, is_suspended: replica.is_suspended }
  })

  var start = Snapshot.at_rest(ended.lab, places, in_use)
  for move in stuck {
    machine = move.machine
    start.freedom[machine.id] = :frozen
    if ended.controller.is_in_doubt(move) { start.take_slots(move) }

    // The source keeps its copy even if the machine has arrived.
    is_in_memory = ended.cluster.hosts[move.source].replicas.get(machine)?.is_suspended == false
    if is_in_memory and places[machine.id].host != move.source {
      start.free[move.source] -= machine.size
    }
  }

  for host in 0..ended.lab.hosts.size {
    if not ended.is_up(host) { start.leave_out(host) }
  }

  outcome = start.after(Course.as_written.plan(ended.lab, start, none))
  placed = ended.lab.machines.filter(entry => outcome.is_placed(entry))
  Set.of(placed.map(entry => entry.machine.id))
}

fn whereabouts(ended: Simulation, entry: MachineEntry) -> Text {
  (host, replica) = ended.locate(entry.machine)
  name = ended.lab.hosts[host].name
  if not ended.is_up(host) { return "unavailable on {name}" }
  if replica.is_suspended { return "suspended on {name}" }
  if replica.is_running() { "running on {name}" } else { "paused on {name}" }
}

fn reason(
  ended: Simulation,
  entry: MachineEntry,
  placeable: Set<MachineId>,
  held_up: Set<MachineId>,
) -> Text {
  hosts = ended.lab.hosts
  (host, replica) = ended.locate(entry.machine)
  desired = hosts[entry.desired]
  if ended.is_placed(entry) { return "it wasn't ready until after class began" }
  if not ended.is_up(host) { return "{hosts[host].name} is down" }
  if replica.phase is :handed_over(move) {
    return "{hosts[move.destination].name} hasn't answered its handover"
  }

  if not ended.is_up(entry.desired) { return "{desired.name} is down" }
  if placeable.has(entry.machine.id) {
    return "{interruption(ended)} before it was placed on {desired.name}"
  }

  if held_up.has(entry.machine.id) { return "it's held up by a move to a host that's down" }

  guests = ended.lab.machines.filter(other => other.desired == entry.desired)
  excess = guests.sum(guest => Int(guest.machine.size)) - desired.memory
  if excess > 0 { return "{desired.name} is overbooked by {size_text(excess)}" }
  "no way was found to make room on {desired.name}"
}

// What ended the plan early.
fn interruption(ended: Simulation) -> Str {
  for (_, entry) in ended.log {
    if entry is :incident(:stop) { return "the plan was stopped" }
    if entry is :incident(:class_begins) { break }
  }

  if ended.were_answers_missing { "answers went missing" } else { "time ran short" }
}

fn unconfirmed_lines(ended: Simulation, in_use: [Bool]) -> List<Text> {
  orders = ended.controller.unconfirmed_orders().sorted_by(order => (order.wave, order.machine.id))
  if orders.is_empty() { return [] }
  lines = orders.map(order => "  wave {order.wave}: {order_text(ended.lab, order, in_use)}")
  ["Not confirmed by every host, so memory may still be held:"] + lines
}
