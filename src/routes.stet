// A route is a list of orders that, one after another, reach a goal. These functions pick one out
// of some orders, shorten it, and pack it into waves.
import ./lab { Lab, MachineEntry, MachineId }
import ./protocol { Order }
import ./schedule { Schedule, Step, Wave }
import ./snapshot { Snapshot, place_after }
import ./transfers { wave_fits }

pub type Route = List<Order>

// How a route has to leave the machines. A goal is only for the start that it was made from.
pub type Goal {
  to_place: Set<MachineId> = Set(),
  unmet: Set<MachineId>,  // The machines that aren't yet as it asks, at the start.
}

// Every needed machine is running, apart from those that no plan may touch for now.
pub fn needed_running(lab: Lab, start: Snapshot) -> Goal {
  Goal { unmet: start.awaiting_rescue(lab) }
}

// Asks for this machine to be on its desired host as well.
pub fn Goal.place(edit self, start: Snapshot, entry: MachineEntry) {
  @to_place.add(entry.machine.id)
  if not start.is_placed(entry) { @unmet.add(entry.machine.id) }
}

fn Goal.is_met_for(self, known: Snapshot, entry: MachineEntry) -> Bool {
  if @to_place.has(entry.machine.id) { return known.is_placed(entry) }
  entry.is_spare or not known.places[entry.machine.id].is_suspended
}

// Takes each order that's possible in its turn, until the goal is reached. Returns none if that
// never happens.
pub fn follow(lab: Lab, start: Snapshot, orders: [Order], goal: Goal) -> Route? {
  var known = copy start, route = List<Order>(), waiting = copy goal.unmet
  for order in orders {
    if waiting.is_empty() { break }
    machine = order.machine
    (from, to) = (known.places[machine.id], place_after(order))
    has_room = machine.size <= known.free[to.host]
    is_possible = from != to
      and from.host == order.source
      and start.can_reach(machine, to.host)
      and if to.is_suspended { not start.is_in_use(machine) } else { has_room }
    if not is_possible { continue }

    known.apply(order)
    route.push(order)
    _ = waiting.swap_remove(machine.id)
    if not goal.is_met_for(known, lab.machines[machine.id]) { waiting.add(machine.id) }
  }

  if waiting.is_empty() { route } else { none }
}

// Leaves out the orders that the goal can be reached without.
pub fn shorten(lab: Lab, start: Snapshot, take route: Route, goal: Goal) -> Route {
  var at = 0
  while at < route.size {
    if follow(lab, start, route[..at] + route[at + 1..], goal) is some(shorter) {
      route = shorter
    } else {
      at += 1
    }
  }

  route
}

pub type Packing =
  | tight         // Each order goes in the earliest wave that it can have.
  | wave_by_wave  // None goes earlier than its own wave's turn.

pub fn pack(lab: Lab, start: Snapshot, route: [Order], packing: Packing) -> List<Wave> {
  claim every wave in result { wave_fits(wave, start) }

  var taken = Schedule.new(lab, start)
  for wave in route.chunks_by(order => order.wave) {
    for order in wave {
      taken.add(Step { machine: order.machine, to: place_after(order) })
    }

    if packing is :wave_by_wave { taken.close_wave() }
  }

  taken.waves
}
