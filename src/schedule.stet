// Packs steps into waves. The orders of a wave run at the same time, so none of them may count on
// memory that another one frees.
import ./lab { HostId, Lab, Machine, Megabytes, copy_time }
import ./protocol { Action, Order, tick_interval }
import ./snapshot { Freedom, Place, Snapshot }
import ./transfers { wave_fits }

pub type Wave = List<Order>

pub fn orders_in(waves: [Wave]) -> List<Order> { waves.flat_map(wave => wave) }

// The longest a move takes on a good network.
pub fn move_time(lab: Lab, machine: Machine) -> Duration { move_time_at(lab.speed, machine) }

// The handover and its confirmation take a tick each.
fn move_time_at(speed: Megabytes, machine: Machine) -> Duration {
  copy_time(machine, speed) + tick_interval * 2
}

pub fn has_time_to_move(lab: Lab, machine: Machine, time_left: Duration?) -> Bool {
  if time_left is some(time) { move_time(lab, machine) <= time } else { true }
}

pub fn wave_time(lab: Lab, wave: Wave) -> Duration {
  moves = wave.filter(order => order.action is :move)
  moves.map(order => move_time(lab, order.machine)).max() else tick_interval
}

pub fn time_after(lab: Lab, waves: [Wave], time_left: Duration?) -> Duration? {
  var time = try time_left
  for wave in waves { time -= wave_time(lab, wave) }
  time
}

pub fn is_in_time(lab: Lab, waves: [Wave], time_left: Duration?) -> Bool {
  if time_after(lab, waves, time_left) is some(time) { time >= 0s } else { true }
}

// How many of the first waves can be finished in this time.
pub fn waves_within(lab: Lab, waves: [Wave], time: Duration) -> Size {
  var elapsed = 0s
  for index, wave in waves {
    elapsed += wave_time(lab, wave)
    if elapsed > time { return index }
  }

  waves.size
}

// Cuts a plan short as soon as every machine is running that would be at its end.
pub fn until_running(start: Snapshot, waves: [Wave]) -> List<Wave> {
  claim every wave in result { waves.has(wave) }

  outcome = start.after(waves).places
  var known = copy start, count = 0
  while any id, place in known.places { place.is_suspended and not outcome[id].is_suspended } {
    for order in waves[count] { known.apply(order) }
    count += 1
  }

  waves[..count]
}

// Changes a machine's place, by moving, suspending or resuming it.
pub data Step { machine: Machine, to: Place }

pub fn run_on(machine: Machine, host: HostId) -> Step { Step { machine, to: Place { host } } }

// The public fields describe the lab after every step that has been added.
pub type Schedule {
  pub readonly start: Snapshot,
  pub readonly places: List<Place>,
  pub readonly free: List<Int>,
  pub readonly running: List<List<Machine>>,  // By host.
  pub readonly waves: List<Wave> = [],

  // The wave that's being filled. Steps are never added to earlier ones.
  current: Size = 0,

  // By host, the part of `free` that isn't free yet in the current wave, and the first wave in
  // which all of it is.
  releasing: List<Int>,
  released_by: List<Size>,

  // By wave, the memory that it frees.
  releases: Map<Size, List<(HostId, Int)>> = Map(),

  // By machine, the first wave after its last step.
  idle_from: List<Size>,

  // The lengths of the first waves, which have to end in time, and how much they may grow in all.
  reserved: List<Duration> = [],
  slack: Duration? = none,
  speed: Megabytes,
}
  // No wave has more moves than there are transfer slots, on any host or in the whole lab.
  claim every wave in @waves { wave_fits(wave, @start) }
  claim every method { @start == old @start }

pub fn Schedule.new(lab: Lab, start: Snapshot) -> Schedule {
  var running = List.filled(lab.hosts.size, List<Machine>())
  for id, place in start.places {
    if not place.is_suspended { running[place.host].push(lab.machines[id].machine) }
  }

  Schedule {
    start,
    places: start.places,
    free: start.free,
    running,
    releasing: List.filled(lab.hosts.size, 0),
    released_by: List.filled(lab.hosts.size, Size(0)),
    idle_from: List.filled(lab.machines.size, Size(0)),
    speed: lab.speed,
  }
}

// A copy that has the same waves, but whose start is the lab as they leave it.
pub fn Schedule.continued(self, freedom: [Freedom]) -> Schedule {
  Schedule { ..self, start: Snapshot { ..@start, places: @places, free: @free, freedom } }
}

// Lets later steps join the waves so far, as long as those still end in the time that's left.
pub fn Schedule.reopen(edit self, lab: Lab, time_left: Duration?) {
  for wave in 0..@current {
    for (host, size) in @releases.get(wave) else [] { @releasing[host] += size }
  }

  @current = 0
  @reserved = @waves.map(wave => wave_time(lab, wave))
  @slack = time_after(lab, @waves, time_left)
}

// Adds the step if it can be done in the time that `reopen` gave, and returns whether it did.
pub fn Schedule.add_in_time(edit self, step: Step) -> Bool {
  wave = @earliest_wave(step)
  if not @has_slack(wave, step) { return false }
  @reserved.grow_to(wave + 1, 0s)
  @add(step)
  true
}

// How much the step would add to the reserved time.
fn Schedule.stretch(self, wave: Size, step: Step) -> Duration {
  is_move = @places[step.machine.id].host != step.to.host
  length = if is_move { move_time_at(@speed, step.machine) } else { tick_interval }
  if wave < @reserved.size { max(length - @reserved[wave], 0s) } else { length }
}

fn Schedule.has_slack(self, wave: Size, step: Step) -> Bool {
  if @slack is some(slack) { @stretch(wave, step) <= slack } else { true }
}

inline fn Schedule.can_join(self, wave: Size, step: Step) -> Bool {
  (wave >= @reserved.size or @has_slack(wave, step))
    and @has_slots(wave, @places[step.machine.id].host, step.to.host)
}

pub fn Schedule.is_idle(self) -> Bool { @current >= @waves.size }

// Whether the machine could be told to run on this host in the current wave.
pub fn Schedule.can_run_now(self, machine: Machine, host: HostId) -> Bool {
  machine.size <= @free_now(host)
    and @idle_from[machine.id] <= @current
    and @can_join(@current, run_on(machine, host))
}

// The memory that a step can take without waiting for another one to free it.
pub fn Schedule.free_now(self, host: HostId) -> Int { @free[host] - @releasing[host] }

// Whether the host could join another move in the wave after the current one.
pub fn Schedule.has_slot_next(self, host: HostId) -> Bool { @has_slot(@current + 1, host) }

fn Schedule.has_slots(self, wave: Size, source: HostId, destination: HostId) -> Bool {
  source == destination or (@has_slot(wave, source) and @has_slot(wave, destination))
}

fn Schedule.has_slot(self, wave: Size, host: HostId) -> Bool {
  orders = @waves.get(wave) else return @start.can_transfer(host)
  orders.count(order => order.action is :move and order.involves(host)) < @start.slots[host]
    and @start.has_lab_slot(taken: orders.count(order => order.action is :move))
}

// Puts the step in the earliest wave that's sure to have memory and transfer slots for it.
pub fn Schedule.add(edit self, step: Step) {
  require @start.can_reach(step.machine, step.to.host)
  require step.to.is_suspended or step.machine.size <= @free[step.to.host]

  Step { machine, to } = step
  from = @places[machine.id]
  wave = @earliest_wave(step)
  if wave < @reserved.size {
    stretch = @stretch(wave, step)
    @reserved[wave] += stretch
    @slack = @slack.map(slack => slack - stretch)
  }

  @waves.grow_to(wave + 1, [])
  @waves[wave].push(Order {
    wave: @start.next_wave + wave,
    action: action_between(from, to),
    machine,
    source: from.host,
    destination: to.host,
  })

  @places[machine.id] = to
  @idle_from[machine.id] = wave + 1
  if not from.is_suspended {
    @running[from.host].retain(other => other != machine)
    @free[from.host] += machine.size
    @releasing[from.host] += machine.size
    @released_by[from.host] = max(@released_by[from.host], wave + 1)
    @releases.get_or_insert(wave, []).push((from.host, machine.size))
  }

  if not to.is_suspended {
    @running[to.host].push(machine)
    @free[to.host] -= machine.size
  }
}

fn Schedule.earliest_wave(self, step: Step) -> Size {
  Step { machine, to } = step
  var wave = max(@current, @idle_from[machine.id])
  if not to.is_suspended and machine.size > @free_now(to.host) {
    wave = max(wave, @released_by[to.host])
  }

  while not @can_join(wave, step) { wave += 1 }
  wave
}

pub fn action_between(from: Place, to: Place) -> Action {
  if from.host != to.host { :move } else if to.is_suspended { :suspend } else { :resume }
}

pub fn Schedule.close_wave(edit self) {
  for (host, size) in @releases.get(@current) else [] { @releasing[host] -= size }
  @current += 1
}
