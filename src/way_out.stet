// Keeps a needed machine from being left suspended with nowhere to run.
//
// The usual rescue goes back toward the placement that the lab began with. It can miss the way
// there, and a login can close it, since a machine that was suspended to get where it is can't be
// suspended again. So the controller remembers one way that's known to work.
import ./lab { Lab, MachineId }
import ./planner
import ./priorities
import ./protocol { Order }
import ./schedule { Schedule, Step, Wave, is_in_time, until_running }
import ./snapshot { Snapshot, place_after }
import ./transfers { wave_fits }
import ./triage

// Orders that, one after another, get every needed machine running.
pub type WayOut = List<Order>

// A way out that begins with these waves. What's left of an earlier one is tried first.
pub fn find(lab: Lab, start: Snapshot, waves: [Wave], earlier: [Order]) -> WayOut? {
  ahead = start.after(waves)

  // Only the latest wave can have had an order aborted, or there would have been a new plan.
  rest = follow(lab, ahead, earlier.filter(order => order.wave >= ahead.next_wave - 1))
    else follow(lab, ahead, orders_in(priorities.rescue(lab, ahead, none)))
    else follow(lab, ahead, orders_in(planner.plan(lab, ahead, none)))
    else follow(lab, ahead, orders_in(triage.rescue(lab, ahead, none)))
  orders_in(waves) + try rest
}

pub fn orders_in(waves: [Wave]) -> List<Order> { waves.flat_map(wave => wave) }

// Returns the plan to carry out, and its way out. If the usual plan leaves a needed machine
// suspended, a way out takes its place. If there's no time for that, it's left until after the
// stop, and the usual plan is only followed if it leaves one open.
pub fn keep_open(
  lab: Lab,
  start: Snapshot,
  take usual: List<Wave>,
  earlier: [Order],
  time_left: Duration?,
) -> (List<Wave>, WayOut) {
  proved require every wave in usual { wave_fits(wave, start) }
  claim every wave in result.0 { wave_fits(wave, start) }

  if left_suspended(lab, start.after(usual)).is_empty() { return (usual, orders_in(usual)) }
  way = find(lab, start, [], earlier)
    else find(lab, start, usual, earlier)
    else return (usual, orders_in(usual))

  waves = until_running(start, packed(lab, start, shorten(lab, start, way)).waves)
  if is_in_time(lab, waves, time_left) { return (waves, orders_in(waves)) }
  if not usual.is_empty() and find(lab, start, usual, earlier) is some(later) {
    return (usual, later)
  }

  ([], orders_in(waves))
}

// Puts each order in the earliest wave that it can have.
pub fn packed(lab: Lab, start: Snapshot, orders: [Order]) -> Schedule {
  claim result.start == start

  var taken = Schedule.new(lab, start)
  for order in orders {
    taken.add(Step { machine: order.machine, to: place_after(order) })
  }

  taken
}

// Leaves out the orders that a way out can do without, such as those that only place a machine.
pub fn shorten(
  lab: Lab,
  start: Snapshot,
  take way: WayOut,
  homes: Set<MachineId> = Set(),
) -> WayOut {
  var at = 0
  while at < way.size {
    if follow(lab, start, way[..at] + way[at + 1..], homes) is some(shorter) {
      way = shorter
    } else {
      at += 1
    }
  }

  way
}

// Takes each order that's possible in its turn, until no needed machine is left to rescue, and the
// ones in `homes` are on their desired hosts. Returns none if that never happens.
pub fn follow(
  lab: Lab,
  start: Snapshot,
  orders: [Order],
  homes: Set<MachineId> = Set(),
) -> WayOut? {
  var known = copy start, way = List<Order>()
  var waiting = left_suspended(lab, start)
  waiting.add_all(homes.filter(id => not start.is_placed(lab.machines[id])))
  for order in orders {
    if waiting.is_empty() { break }
    machine = order.machine
    (from, to) = (known.places[machine.id], place_after(order))
    is_possible = from != to
      and from.host == order.source
      and start.can_reach(machine, to.host)
      and if to.is_suspended {
        not start.is_in_use(machine)
      } else {
        machine.size <= known.free[to.host]
      }

    if not is_possible { continue }

    known.apply(order)
    _ = waiting.swap_remove(machine.id)
    entry = lab.machines[machine.id]
    is_astray = homes.has(machine.id) and to.host != entry.desired
    if is_astray or (to.is_suspended and not entry.is_spare) { waiting.add(machine.id) }
    way.push(order)
  }

  if waiting.is_empty() { way } else { none }
}

// The needed machines that are suspended, apart from those that no plan may touch for now.
pub fn left_suspended(lab: Lab, known: Snapshot) -> Set<MachineId> {
  ids = triage.rescues(lab, known).flat_map(want => want.machines())
  Set.of(ids.filter(id => known.freedom[id] is not :frozen))
}
