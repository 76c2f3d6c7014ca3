// Puts back a needed machine that should stay, when it has stepped aside for a plan that can no
// longer be finished. The planner may not find a way, but the moves since it left can be undone.
import ./lab { Lab, MachineId }
import ./planner
import ./priorities
import ./protocol { Order }
import ./routes { follow, needed_running, pack, shorten }
import ./schedule { Wave, action_between, is_in_time, orders_in }
import ./snapshot { Place, Snapshot }
import ./transfers { wave_fits }

// An order that was carried out, and where its machine was before that.
pub data Done { order: Order, from: Place }

// A plan that puts back a machine which the usual plan would strand. It also gets every needed
// machine running in time, and leaves in place the others that should stay.
pub fn find(
  lab: Lab,
  start: Snapshot,
  usual: [Wave],
  history: [Done],
  time_left: Duration?,
) -> List<Wave>? {
  claim if result is some(waves) {
    every wave in waves { wave_fits(wave, start) }
  }

  entries = lab.machines.filter(entry => entry.is_needed_stayer())
  stayers = Set.of(entries.map(entry => entry.machine.id))
  var homes = stayers.filter(id => start.is_placed(lab.machines[id]))
  var stranded = stayers.difference(homes)

  // A plan that leaves a machine suspended is followed by a rescue, which may move any other.
  outcome = start.after(usual)
  if outcome.awaiting_rescue(lab).is_empty() {
    stranded.retain(id => not outcome.is_placed(lab.machines[id]))
  }

  // Going back to when one machine left also puts back those that left after it.
  var found: List<Wave>? = none
  for Done { order, from } in reverse history {
    id = order.machine.id
    has_left = stayers.has(id) and from == Place { host: lab.machines[id].desired }
    if not has_left or homes.has(id) { continue }
    homes.add(id)
    if not homes.has_any(stranded) { continue }
    waves = retrace(lab, start, history, order.wave, homes, time_left)
    if waves is none { _ = homes.swap_remove(id) } else { found = waves }
  }

  found
}

// Gets the machines in `homes` back on their hosts, by undoing the moves since this wave.
fn retrace(
  lab: Lab,
  start: Snapshot,
  history: [Done],
  wave: Size,
  homes: Set<MachineId>,
  time_left: Duration?,
) -> List<Wave>? {
  claim if result is some(waves) {
    every planned in waves { wave_fits(planned, start) }
  }

  since = history.filter(done => {
    done.order.wave > wave or (done.order.wave == wave and homes.has(done.order.machine.id))
  })

  // Other machines may have been suspended at that time. To get them running, it goes further back,
  // or on from there.
  undone = undoing(start, since)
  var ways: List<List<Order>> = [undone, undoing(start, history)]
  if can_plan_after(start, undone) {
    var then = start.after([undone])
    then.freeze(
      lab,
      (entry, place) => homes.has(entry.machine.id) and place == Place { host: entry.desired },
    )
    ways.push(undone + orders_in(priorities.rescue_needed_first(lab, then, none)))
    ways.push(undone + orders_in(planner.plan(lab, then, none)))
  }

  var goal = needed_running(lab, start)
  for id in homes { goal.place(start, lab.machines[id]) }
  for orders in ways {
    way = follow(lab, start, orders, goal) else continue
    short = pack(lab, start, shorten(lab, start, way, goal), :tight)
    if is_in_time(lab, short, time_left) { return short }

    // Packing may spread the long moves over more waves than they first took.
    whole = pack(lab, start, way, :wave_by_wave)
    if is_in_time(lab, whole, time_left) { return whole }
  }

  none
}

// Whether the lab could be as these orders would leave it. What fitted before needn't now, since a
// host that hasn't confirmed an order may still hold memory for it.
fn can_plan_after(start: Snapshot, undone: List<Order>) -> Bool {
  undone.all(order => order.action is not :suspend or not start.is_in_use(order.machine))
    and start.after([undone]).free.all(room => room >= 0)
}

// The orders that take each machine back, latest first. One that was suspended is suspended again
// where it is now, since that takes no memory anywhere.
fn undoing(start: Snapshot, history: [Done]) -> List<Order> {
  var known = copy start, orders = List<Order>()
  for Done { order, from } in reverse history {
    now = known.places[order.machine.id]
    to = if from.is_suspended { Place { ..now, is_suspended: true } } else { from }
    action = action_between(now, to)
    reversed = Order { ..order, action, source: now.host, destination: to.host }
    known.apply(reversed)
    orders.push(reversed)
  }

  orders
}
