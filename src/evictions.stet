// Chooses targets that meet some wants, and that move or suspend as few other machines as it can.
import ./lab { HostId, Lab, Machine, MachineEntry, MachineId }
import ./schedule { has_time_to_move }
import ./snapshot { Place, Snapshot }
import ./targets { Targets, misfit, running_hosts }
import ./wants { Want }

// How many evictions in a row may fail to lessen the overflow before the search gives up.
const patience = 30

// What may be done with a machine to make room.
type Role =
  | fixed
  | mover       // It has to run, but may do so on any host.
  | expendable  // It's spare, and nothing wants it.

type Search {
  targets: Targets,
  roles: List<Role>,            // By machine.
  room: List<Int>,              // By host. It's negative if the host is overfull.
  guests: List<List<Machine>>,  // By host, the machines that it's to run and that aren't fixed.
  expendable: List<Int>,        // By host, the memory that its expendable guests take.
  moves: List<Int>,             // By host, how many enter or leave it.
  tried: Set<(MachineId, HostId)> = Set(),
}

// The targets fit in the hosts' memory all at once. A spare machine that has none is to be
// suspended. Returns none if no way was found.
pub fn choose(lab: Lab, start: Snapshot, wanted: [Want], time_left: Duration?) -> Targets? {
  var search = try Search.new(lab, start, wanted, time_left)
  var least = search.overflow(), fruitless = 0
  while search.room.find_where(room => room < 0) is some(host) {
    if fruitless == patience or not search.evict_one(lab, start, host) { return none }
    fruitless = if search.overflow() < least { 0 } else { fruitless + 1 }
    least = min(least, search.overflow())
  }

  search.undo_needless_evictions(lab, start)
  search.targets
}

// Begins with the wants met, and every other machine where it is, whether or not they fit.
fn Search.new(lab: Lab, start: Snapshot, wanted: [Want], time_left: Duration?) -> Search? {
  var hosts = running_hosts(start.places)
  var roles = lab.machines.map(entry => usual_role(entry, start.places[entry.machine.id]))
  for want in wanted {
    :run(id) = want else continue
    hosts[id] = start.places[id].host
    if roles[id] is :expendable { roles[id] = :mover }
  }

  for want in wanted {
    :place(ids) = want else continue
    for id in ids {
      if start.silent.has(lab.machines[id].desired) { return none }
      hosts[id] = lab.machines[id].desired
      roles[id] = :fixed
    }
  }

  var search = Search {
    targets: List<HostId?>.filled(lab.machines.size, none),
    roles,
    room: start.free,
    guests: List.filled(lab.hosts.size, List<Machine>()),
    expendable: List.filled(lab.hosts.size, 0),
    moves: List.filled(lab.hosts.size, 0),
  }

  for MachineEntry { machine, .. } in lab.machines {
    host = hosts[machine.id] else continue
    place = start.places[machine.id]
    is_too_slow = not has_time_to_move(lab, machine, time_left)
    if place != Place { host } and not start.can_reach(machine, host) { return none }
    if place.host != host and is_too_slow { return none }
    is_stuck = is_too_slow and search.roles[machine.id] is :mover
    if is_stuck or start.freedom[machine.id] is not :movable { search.roles[machine.id] = :fixed }
    if not place.is_suspended { search.room[place.host] += machine.size }
    search.assign(start, machine, host)
  }

  search
}

fn usual_role(entry: MachineEntry, place: Place) -> Role {
  if entry.is_spare { return :expendable }
  if entry.should_stay() and place == Place { host: entry.desired } { :fixed } else { :mover }
}

fn Search.overflow(self) -> Int { @room.sum(room => max(-room, 0)) }

fn Search.assign(edit self, start: Snapshot, machine: Machine, target: HostId?) {
  source = start.places[machine.id].host
  if @targets[machine.id] is some(host) {
    @guests[host].retain(guest => guest != machine)
    @tally(machine, source, host, -1)
  }

  if target is some(host) {
    if @roles[machine.id] is not :fixed { @guests[host].push(machine) }
    @tally(machine, source, host, 1)
  }

  @targets[machine.id] = target
}

fn Search.tally(edit self, machine: Machine, source: HostId, target: HostId, sign: Int) {
  @room[target] -= sign * machine.size
  if @roles[machine.id] is :expendable { @expendable[target] += sign * machine.size }
  if source != target {
    @moves[source] += sign
    @moves[target] += sign
  }
}

// Suspending a spare machine takes no transfer, so that comes first. A move may overfill another
// host, but no machine goes back to one that it was evicted from.
fn Search.evict_one(edit self, lab: Lab, start: Snapshot, host: HostId) -> Bool {
  spares = @guests[host].filter(guest => @roles[guest.id] is :expendable)
  if spares.min_by(spare => misfit(spare, -@room[host])) is some(spare) {
    @assign(start, spare, none)
    return true
  }

  var best: (Machine, HostId, Cost)? = none
  for guest in @guests[host] {
    for other in 0..@room.size {
      if other == host or not start.can_reach(guest, other) { continue }
      cost = @cost(lab.machines[guest.id], start, host, other)
      if best is some((_, _, least)) and least <= cost { continue }
      if not @tried.has((guest.id, other)) { best = (guest, other, cost) }
    }
  }

  (guest, other, _) = best else return false
  @tried.add((guest.id, host))
  @assign(start, guest, other)
  true
}

// What's wrong with sending a machine to another host, worst first.
data Cost {
  overflow: Int,
  displaces_spare: Bool,
  is_in_use: Bool,
  unplaces: Bool,
  shortfall: Int,  // What's still to be freed on the host that it's taken from.
  added_moves: Int,
  surplus: Int,
  parks: Bool,
  traffic: Int,
}

Cost is Ordered

fn Search.cost(self, entry: MachineEntry, start: Snapshot, from: HostId, to: HostId) -> Cost {
  size = entry.machine.size
  source = start.places[entry.machine.id].host
  Cost {
    overflow: max(size - max(@room[to] + @expendable[to], 0), 0),
    displaces_spare: size > @room[to],
    is_in_use: start.is_in_use(entry.machine) and to != source,
    unplaces: from == entry.desired,
    shortfall: max(-@room[from] - size, 0),
    added_moves: if from == source { 1 } else if to == source { -1 } else { 0 },
    surplus: max(size + @room[from], 0),
    parks: to != entry.desired,
    traffic: @moves[to],
  }
}

// A later eviction can free enough for a machine that was evicted before it.
fn Search.undo_needless_evictions(edit self, lab: Lab, start: Snapshot) {
  evicted = lab.machines
    .filter_map(entry => {
      (id, place) = (entry.machine.id, start.places[entry.machine.id])
      is_evicted =
        @roles[id] is not :fixed and not place.is_suspended and @targets[id] != place.host
      if is_evicted { (entry.machine, place.host) } else { none }
    })
    .sorted_by(((machine, _)) => machine.size)
  for (machine, host) in evicted {
    if machine.size <= @room[host] { @assign(start, machine, host) }
  }
}
