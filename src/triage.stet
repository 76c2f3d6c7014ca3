// Goes through the wants in order of importance, and grants each one that can be scheduled along
// with all those that were granted before it.
import ./evictions
import ./lab { Lab, Machine }
import ./planner { Pace }
import ./protocol { tick_interval }
import ./schedule { Schedule, Wave, is_in_time, move_time, until_running }
import ./snapshot { Place, Snapshot }
import ./spares
import ./targets { Targets, misfit, running_hosts }
import ./transfers { wave_fits }
import ./wants { Want }

// In a large lab that's short of time, hundreds of spare machines may be out of luck, and each one
// takes a whole attempt to find that out. So only this many are refused before the rest are too.
const spare_refusals = 20

type Triage {
  lab: Lab,
  start: Snapshot,
  time_left: Duration?,
  queue: List<Machine>,
  granted: List<Want> = [],
  best: Schedule,  // It meets every want that was granted.
}
  claim @best.start == @start
  claim every method { @start == old @start }

// The waves that get the needed machines running, make teams ready, and keep spare ones running.
pub fn schedule(lab: Lab, start: Snapshot, time_left: Duration?) -> Schedule {
  claim result.start == start

  var triage = Triage.of(lab, start, needs(lab, start), time_left)
  triage.look_after_spares()
  spares.wake(lab, edit triage.best, time_left)
  triage.best
}

// A plan that only gets the needed machines running, and may leave spare ones suspended for that.
pub fn rescue_spending_spares(lab: Lab, start: Snapshot, time_left: Duration?) -> List<Wave> {
  claim every wave in result { wave_fits(wave, start) }

  triage = Triage.of(lab, start, needed_to_run(lab, start), time_left)
  until_running(start, unhurried(lab, start, triage.best.waves, time_left))
}

// Triage suspends machines freely, to find out how much can be done. This looks for a gentler way
// to the same end, with the most important machines first in case the plan is cut short.
pub fn unhurried(
  lab: Lab,
  start: Snapshot,
  take waves: List<Wave>,
  time_left: Duration?,
) -> List<Wave> {
  proved require every wave in waves { wave_fits(wave, start) }
  claim every wave in result { wave_fits(wave, start) }

  outcome = start.after(waves)
  targets = running_hosts(outcome.places)
  aside = given_up(lab, start, targets)
  ranked = ranking(lab, start, outcome)
  for queue in [ranked, by_size(ranked)] {
    for pace in Pace.all {
      found = planner.reach(lab, start, targets, aside, queue, pace, time_left) else continue
      return found.waves
    }
  }

  waves
}

// The running machines that are to end up suspended.
fn given_up(lab: Lab, start: Snapshot, targets: Targets) -> List<Machine> {
  lab.machines
    .map(entry => entry.machine)
    .filter(machine => targets[machine.id] is none and not start.places[machine.id].is_suspended)
}

// What the class needs, most important first.
fn needs(lab: Lab, start: Snapshot) -> List<Want> {
  needed_to_run(lab, start)
    + put_backs_before_teams(lab, start)
    + lab.teams.map(team => Want.place(team.members))
}

fn needed_to_run(lab: Lab, start: Snapshot) -> List<Want> {
  start.needed_suspended(lab).map(id => Want.run(id))
}

// A needed machine that should stay may have stepped aside in a plan that was cut short. It's put
// back before any team gets its room or its time.
pub fn put_backs_before_teams(lab: Lab, start: Snapshot) -> List<Want> {
  // With no team to outrank, it's left to the planner and to way_back. As a want, it would also
  // outrank keeping the spare machines running, and could cost one its room.
  if lab.teams.is_empty() { return [] }
  lab.machines
    .filter(entry => entry.is_needed_stayer() and not start.is_placed(entry))
    .map(entry => Want.place([entry.machine.id]))
}

// A wave lasts as long as its longest move, so it saves time to group the machines by size.
fn by_size(queue: [Machine]) -> List<Machine> { queue.sorted_by(machine => -machine.size) }

// Every machine, most important first. A team only counts if it's ready in the outcome.
pub fn ranking(lab: Lab, start: Snapshot, outcome: Snapshot) -> List<Machine> {
  by_importance(lab, needs(lab, start).filter(want => want.is_met(lab, outcome)))
}

// Every machine, beginning with those that are wanted.
fn by_importance(lab: Lab, wanted: [Want]) -> List<Machine> {
  ids = wanted.flat_map(want => want.machines()) + lab.machines.map(entry => entry.machine.id)
  Set.of(ids).map(id => lab.machines[id].machine)
}

fn Triage.of(lab: Lab, start: Snapshot, wanted: [Want], time_left: Duration?) -> Triage {
  claim result.start == start

  queue = by_size(by_importance(lab, wanted))
  var triage = Triage { lab, start, time_left, queue, best: Schedule.new(lab, start) }
  triage.grant_each(wanted, refusals: wanted.size)
  triage
}

// So far, any spare machine that was in the way has been suspended. This keeps them running where
// there's time and room, and then keeps those that should stay on their hosts.
fn Triage.look_after_spares(edit self) {
  entries = @lab.machines.filter(entry => entry.is_spare)
  stayers = entries.filter(entry => entry.should_stay())

  // One may give up its room in place of another, but isn't displaced just to house it.
  places = entries.map(entry => @best.places[entry.machine.id])
  contested = Set.of(places.filter(place => place.is_suspended).map(place => place.host))
  bystanders = stayers.filter(entry => not contested.has(entry.desired))
  _ = @grant_met(bystanders.map(entry => Want.place([entry.machine.id])))

  running = entries.sorted_by(entry => entry.machine.size).map(entry => Want.run(entry.machine.id))
  for wanted in [running, stayers.map(entry => Want.place([entry.machine.id]))] {
    spares.wake(@lab, edit @best, @time_left)
    unmet = @grant_met(wanted)
    @grant_each(unmet, spare_refusals)
  }
}

// Grants the wants that the best schedule happens to meet, and returns the others.
fn Triage.grant_met(edit self, wanted: [Want]) -> List<Want> {
  outcome = @start.after(@best.waves)
  @granted += wanted.filter(want => want.is_met(@lab, outcome))
  wanted.filter(want => not want.is_met(@lab, outcome))
}

// To save on attempts, this asks for more at a time for as long as they're all granted.
fn Triage.grant_each(edit self, wanted: [Want], refusals: Int) {
  var at = 0, count = 1, refused = 0
  while at < wanted.size and refused < refusals {
    batch = wanted[at..].first_items(count)
    is_granted = @grant(batch)
    if is_granted or batch.size == 1 { at += batch.size }
    if not is_granted and batch.size == 1 { refused += 1 }
    count = if is_granted { count * 2 } else { 1 }
  }
}

fn Triage.grant(edit self, more: [Want]) -> Bool {
  wanted = @granted + more
  targets = evictions.choose(@lab, @start, wanted, @time_left) else return false
  @best = @quickest(targets, wanted) else return false
  @granted = wanted
  true
}

fn Triage.quickest(self, targets: Targets, wanted: [Want]) -> Schedule? {
  if @exceeds_transfer_limits(targets) { return none }
  rushed = try @rush(targets, wanted, @time_left.map(time => time + tick_interval))
  if is_in_time(@lab, rushed.waves, @time_left) { return rushed }

  // It's only late by the time that the suspending takes, which may have gained nothing.
  aside = given_up(@lab, @start, targets)
  planner.reach(@lab, @start, targets, aside, @queue, :patient, @time_left)
}

// Whether the moves would be late even if no slot were ever idle. That's far quicker to work out
// than a schedule with hundreds of waves.
fn Triage.exceeds_transfer_limits(self, targets: Targets) -> Bool {
  time = @time_left else return false
  var total = 0s, by_host = List.filled(@lab.hosts.size, 0s)
  for id, place in @start.places {
    host = targets[id] else continue
    if host == place.host { continue }
    length = move_time(@lab, @lab.machines[id].machine)
    total += length
    if @start.lab_slots is some(slots) and total > time * slots { return true }
    for end in [place.host, host] {
      by_host[end] += length
      if by_host[end] > time * @start.slots[end] { return true }
    }
  }

  false
}

// Begins by suspending enough machines that no move has to wait for room, if it can. Those are the
// idle ones that are leaving anyway, and then spare ones that nothing wants.
fn Triage.rush(self, take targets: Targets, wanted: [Want], time: Duration?) -> Schedule? {
  named = Set.of(wanted.flat_map(want => want.machines()))
  var room = copy @start.free, aside = List<Machine>()
  var candidates = List.filled(room.size, List<Machine>())
  for id, entry in @lab.machines {
    (machine, place) = (entry.machine, @start.places[id])
    if targets[id] is some(host) and place != Place { host } { room[host] -= machine.size }
    if place.is_suspended or @start.is_in_use(machine) or @start.freedom[id] is not :movable {
      continue
    }

    if targets[id] is none {
      aside.push(machine)
      room[place.host] += machine.size
    } else if targets[id] != place.host or (entry.is_spare and not named.has(id)) {
      candidates[place.host].push(machine)
    }
  }

  for host, edit idle in candidates {
    while room[host] < 0 {
      at = idle.find_min_by(other => (targets[other.id] == host, misfit(other, -room[host])))
        else break
      machine = idle.remove(at)
      aside.push(machine)
      room[host] += machine.size

      // No want has to wait for a spare machine to be resumed.
      if targets[machine.id] == host { targets[machine.id] = none }
    }
  }

  planner.reach(@lab, @start, targets, aside, @queue, :patient, time)
}
