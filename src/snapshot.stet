// What the controller knows about the lab when it makes a plan.
import ./lab { HostId, Lab, Machine, MachineEntry, MachineId }
import ./protocol { Order }

pub data Place { host: HostId, is_suspended: Bool = false }

pub fn place_after(order: Order) -> Place {
  Place { host: order.destination, is_suspended: order.action is :suspend }
}

// What a plan may do with a machine.
pub type Freedom = movable | resume_only | frozen

pub data Snapshot {
  places: List<Place>,     // By machine.
  freedom: List<Freedom>,  // By machine.
  in_use: List<Bool>,      // By machine.
  free: List<Int>,         // By host, the megabytes that are certainly free.
  slots: List<Int>,        // By host, how many moves it can join at once. That's 0 if it's silent.
  lab_slots: Int?,
  silent: Set<HostId> = Set(),
  next_wave: Size = 1,
}

// The lab when every host is answering and no order is open.
pub fn Snapshot.at_rest(lab: Lab, places: [Place], in_use: [Bool]) -> Snapshot {
  var free = lab.hosts.map(host => Int(host.memory))
  for id, place in places {
    if not place.is_suspended { free[place.host] -= lab.machines[id].machine.size }
  }

  Snapshot {
    places,
    freedom: List.filled(places.size, Freedom.movable),
    in_use,
    free,
    slots: lab.hosts.map(host => Int(host.transfers)),
    lab_slots: lab.transfers,
  }
}

pub fn Snapshot.at_start(lab: Lab) -> Snapshot {
  Snapshot.at_rest(lab, starting_places(lab), in_use_at_start(lab))
}

pub fn starting_places(lab: Lab) -> List<Place> {
  lab.machines.map(entry => Place { host: entry.current })
}

// By machine, whether the file marks it as in use.
pub fn in_use_at_start(lab: Lab) -> List<Bool> { lab.machines.map(entry => entry.starts_in_use) }

pub fn Snapshot.is_in_use(self, machine: Machine) -> Bool { @in_use[machine.id] }

// Takes the order as done.
pub fn Snapshot.apply(edit self, order: Order) {
  machine = order.machine
  if not @places[machine.id].is_suspended { @free[order.source] += machine.size }
  if order.action is not :suspend { @free[order.destination] -= machine.size }
  @places[machine.id] = place_after(order)
}

// What will be known once these waves are done.
pub fn Snapshot.after(self, waves: [List<Order>]) -> Snapshot {
  var known = Snapshot { ..self, next_wave: @next_wave + waves.size }
  for wave in waves {
    for order in wave { known.apply(order) }
  }

  known
}

// A machine on a silent host doesn't count, since the host may be down.
pub fn Snapshot.is_placed(self, entry: MachineEntry) -> Bool {
  @places[entry.machine.id] == Place { host: entry.desired } and not @silent.has(entry.desired)
}

// The machines that are suspended, and aren't spare.
pub fn Snapshot.needed_suspended(self, lab: Lab) -> List<MachineId> {
  lab.machines
    .filter(entry => not entry.is_spare and @places[entry.machine.id].is_suspended)
    .map(entry => entry.machine.id)
}

// The same, apart from those that no plan may touch for now.
pub fn Snapshot.awaiting_rescue(self, lab: Lab) -> Set<MachineId> {
  Set.of(@needed_suspended(lab).filter(id => @freedom[id] is not :frozen))
}

pub fn Snapshot.can_transfer(self, host: HostId) -> Bool {
  @slots[host] > 0 and @has_lab_slot(taken: 0)
}

pub fn Snapshot.has_lab_slot(self, taken: Int) -> Bool {
  if @lab_slots is some(slots) { taken < slots } else { true }
}

// Whether a plan may have the machine run on this host, given enough memory.
pub fn Snapshot.can_reach(self, machine: Machine, host: HostId) -> Bool {
  source = @places[machine.id].host
  match @freedom[machine.id] {
    :movable => host == source or (@can_transfer(source) and @can_transfer(host))
    :resume_only => host == source
    :frozen => false
  }
}

// Takes away some of a plan's freedom with the machine, and all of it if it's called twice.
pub fn Snapshot.hold_back(edit self, machine: Machine) {
  may_resume = @freedom[machine.id] is :movable and @places[machine.id].is_suspended
  @freedom[machine.id] = if may_resume { :resume_only } else { :frozen }
}

pub fn Snapshot.freeze(edit self, lab: Lab, should_freeze: fn(MachineEntry, Place) -> Bool) {
  for id, place in @places {
    if should_freeze(lab.machines[id], place) { @freedom[id] = :frozen }
  }
}

// Keeps a plan from using the transfer slots of a move that may still be running.
pub fn Snapshot.take_slots(edit self, move: Order) {
  @slots[move.source] -= 1
  @slots[move.destination] -= 1
  @lab_slots = @lab_slots.map(slots => slots - 1)
}

// Keeps a plan away from a host and its machines.
pub fn Snapshot.leave_out(edit self, host: HostId) {
  @silent.add(host)
  @slots[host] = 0
  for id, place in @places {
    if place.host == host { @freedom[id] = :frozen }
  }
}
