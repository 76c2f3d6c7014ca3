// Runs the controller and the hosts in simulated time, joined only by the network.
part simulation_proof

import ./cluster { Cluster, has_ended, is_under_way }
import ./controller { Controller }
import ./host { Host, Replica }
import ./lab { HostId, Lab, Machine, MachineEntry, MachineId }
import ./network { Conditions, Network }
import ./protocol { Order, Packet, tick_interval }
import ./strategy { Strategy }
import ./transfers { Scope, is_allowed, takes_slot }

// A host crashes, and is back after `length`, or never if that's none.
pub data Outage { host: HostId, at: Duration, length: Duration? = none }

// A student tries to log in to a machine that isn't spare.
pub data Login { machine: MachineId, at: Duration }

pub data Scenario {
  seed: Int = 1,
  conditions: Conditions = Conditions {},
  outages: List<Outage> = [],
  stop_at: Duration? = none,
  logins: List<Login> = [],
}

// Something that happens to the lab from outside.
pub type Incident = crash(HostId) | restart(HostId) | stop | class_begins | login(MachineId)

pub type Entry = incident(Incident) | failed_login(MachineId) | controller(controller.Event)

type Event = tick | arrival(Packet) | incident(Incident)

data Pending { time: Duration, sequence: Int, event: Event }

// An incident comes last in its instant, so a plan that ends just as class begins is on time.
fn is_earlier(a: Pending, b: Pending) -> Bool {
  (a.time, a.event is :incident(_), a.sequence) < (b.time, b.event is :incident(_), b.sequence)
}

pub type Simulation {
  pub readonly lab: Lab,
  pub readonly cluster: Cluster,
  pub readonly controller: Controller,
  pub readonly network: Network,
  pub readonly now: Duration = 0s,
  pub readonly log: List<(Duration, Entry)> = [],
  pub readonly missed_class: Set<Machine> = Set(),

  // When class began, a host that was up wasn't answering, or an overdue order was unconfirmed.
  pub readonly were_answers_missing: Bool = false,

  outages: List<Int>,     // By host, how many are under way. They may overlap.
  last_upset: Duration?,  // The time of the last crash or restart before class.
  queue: Heap<Pending> = Heap(),
  next_sequence: Int = 0,
}
  // At every moment, each machine has an authoritative copy. Cluster's claims say it has only one.
  claim every entry in @lab.machines { cluster.has_authority(@cluster.hosts, entry.machine) }

  // A machine is in use if the file marks it, and from the moment that a login to it succeeds.
  claim every entry in @lab.machines {
    if entry.starts_in_use { cluster.is_in_use(@cluster.hosts, entry.machine) }
  }

  claim every line in @log {
    if line.1 is :incident(:login(id)) {
      id < @lab.machines.size and cluster.is_in_use(@cluster.hosts, @lab.machines[id].machine)
    }
  }

  // No host holds more than the memory that the technician gave for it.
  claim cluster.has_memory_of(@cluster.hosts, @lab)
  claim every id, entry in @lab.hosts {
    host.memory_used(@cluster.hosts[id].replicas) <= entry.memory
  }

  // A machine that missed the start of class isn't forgotten.
  claim every method {
    every machine in old @missed_class { @missed_class.has(machine) }
  }

  // The controller is in doubt about every move that's under way, or that a late order could begin.
  claim tracks_every_move(@controller, @cluster.hosts, @queue.items())
  claim @controller.lab == @lab
  claim every method { @lab == old @lab }

// At every moment, no more moves are under way than the limits allow, on a host or in the whole
// lab.
pub proof fn moves_are_within_limits(simulation: Simulation, moves: [Order], scope: Scope) {
  require moves.all_distinct(move => move)
  require every move in moves {
    is_under_way(simulation.cluster.hosts, move) and takes_slot(move, scope)
  }

  claim is_allowed(simulation.lab, scope, moves.size)

  controller.doubts_are_within_limits(simulation.controller, moves, scope)
}

// At every moment, a machine that the file marks, or that a student has logged in to, isn't
// suspended.
pub proof fn in_use_is_never_suspended(
  simulation: Simulation,
  id: MachineId,
  entry: MachineEntry,
  owner: HostId,
) {
  require simulation.lab.machines.get(id) == entry
  require entry.starts_in_use or any line in simulation.log { line.1 == :incident(:login(id)) }
  require cluster.is_authoritative(simulation.cluster.hosts, owner, entry.machine)
  claim not simulation.cluster.hosts[owner].replicas[entry.machine].is_suspended
}

pub fn run(lab: Lab, scenario: Scenario) -> Simulation {
  claim result.lab == lab

  var simulation = Simulation.new(lab, scenario)
  while not simulation.is_over() { simulation.step() }
  simulation
}

// Hosts may crash or restart after the controller has finished, and that decides who can use their
// machines in class.
fn Simulation.is_over(self) -> Bool {
  if not @controller.is_finished() { return false }
  last = @last_upset else return true
  next = @queue.peek() else panic("each tick schedules the next")
  next.time > last
}

pub fn Simulation.new(lab: Lab, scenario: Scenario) -> Simulation {
  claim result.lab == lab

  strategy = Strategy.new(lab, trial => places_all_in_dry_run(lab, scenario, trial))
  Simulation.with_strategy(lab, scenario, strategy)
}

// Whether every machine would be placed on the scenario's network, with no crash, stop or login.
fn places_all_in_dry_run(lab: Lab, scenario: Scenario, strategy: Strategy) -> Bool {
  quiet = Scenario { seed: scenario.seed, conditions: scenario.conditions }
  var dry_run = Simulation.with_strategy(lab, quiet, strategy)
  while not dry_run.controller.is_finished() {
    if dry_run.queue.peek()?.event is some(:incident(:class_begins)) { break }
    dry_run.step()
  }

  lab.machines.all(entry => dry_run.is_placed(entry))
}

fn Simulation.with_strategy(lab: Lab, scenario: Scenario, take strategy: Strategy) -> Simulation {
  claim result.lab == lab

  upsets = scenario.outages.flat_map(outage => [outage.at, outage.at + (outage.length else 0s)])
  var simulation = Simulation {
    lab,
    cluster: Cluster.new(lab),
    controller: Controller.new(lab, strategy),
    network: Network.new(scenario.conditions, scenario.seed),
    outages: List.filled(lab.hosts.size, 0),
    last_upset: upsets.filter(time => time < lab.class_in).max(),
  }

  simulation.after(0s, :tick)
  simulation.after(lab.class_in, :incident(:class_begins))
  if scenario.stop_at is some(time) { simulation.after(time, :incident(:stop)) }
  for outage in scenario.outages {
    simulation.after(outage.at, :incident(:crash(outage.host)))
    if outage.length is some(length) {
      simulation.after(outage.at + length, :incident(:restart(outage.host)))
    }
  }

  // These are scheduled last, so they follow the other incidents of their instants.
  for login in scenario.logins { simulation.after(login.at, :incident(:login(login.machine))) }
  simulation
}

fn Simulation.after(edit self, delay: Duration, event: Event) {
  proved require if event is :arrival(packet) { is_justified(@controller, @cluster.hosts, packet) }

  @queue.push(Pending { time: @now + delay, sequence: @next_sequence, event }, is_earlier)
  @next_sequence += 1
}

fn Simulation.step(edit self) {
  next = @queue.pop(is_earlier) else panic("each tick schedules the next")
  @now = next.time
  match next.event {
    :tick => @tick()
    :arrival(:to_controller(report)) => @controller.receive(report, @now)
    :arrival(:to_host(message)) => if @is_up(message.to) { @send(@cluster.deliver(message, @now)) }
    :incident(incident) => @undergo(incident)
  }

  for event in @controller.take_events() { @log.push((@now, :controller(event))) }
}

fn Simulation.tick(edit self) {
  @send(@controller.tick(@now).map(message => Packet.to_host(message)))
  for id in 0..@lab.hosts.size {
    if @is_up(id) { @send(@cluster.tick(id)) }
  }

  @after(tick_interval, :tick)
}

fn Simulation.send(edit self, packets: [Packet]) {
  proved require every packet in packets { is_justified(@controller, @cluster.hosts, packet) }

  for packet in packets {
    for delay in @network.send(packet) { @after(delay, :arrival(packet)) }
  }
}

fn Simulation.undergo(edit self, incident: Incident) {
  // Every machine that isn't ready when class begins is noted.
  claim if incident is :class_begins {
    every entry in @lab.machines {
      (old self).is_ready(entry) or @missed_class.has(entry.machine)
    }
  }

  // A login that's tried gets exactly one line.
  claim if incident is :login(id) {
    @log == old @log + [(@now, :incident(incident))]
      or @log == old @log + [(@now, :failed_login(id))]
  }

  match incident {
    :crash(id) => {
      @outages[id] += 1
      if @outages[id] > 1 { return }
      @cluster.crash(id, @now)
    }
    :restart(id) => {
      @outages[id] -= 1
      if @outages[id] > 0 { return }
    }
    :stop => {
      if @controller.is_finished() { return }
      @controller.stop(@now)
    }
    :class_begins => {
      unplaced = @lab.machines.filter(entry => not @is_placed(entry))
      @missed_class.extend(unplaced.map(entry => entry.machine))
      @were_answers_missing =
        @controller.silent_hosts().any(id => @is_up(id)) or @controller.has_overdue_order()
      @controller.stop(@now)
    }
    :login(id) => if not @log_in(@lab.machines[id].machine) {
      @log.push((@now, :failed_login(id)))
      return
    }
  }

  @log.push((@now, :incident(incident)))
}

// Returns whether the student got in.
fn Simulation.log_in(edit self, machine: Machine) -> Bool {
  claim if result { cluster.is_in_use(@cluster.hosts, machine) } else { identical(self, old self) }

  (owner, replica) = @locate(machine)
  if not @is_up(owner) or not replica.is_running() { return false }
  if not @controller.admit_login(machine) { return false }
  @cluster.log_in(owner, machine)
  true
}

pub fn Simulation.is_up(self, id: HostId) -> Bool { @outages[id] == 0 }

// Where the machine really is, whatever the controller believes.
pub fn Simulation.locate(self, machine: Machine) -> (HostId, Replica) {
  owner = @cluster.owner(machine) else panic("every machine has an authoritative copy")
  (owner, @cluster.hosts[owner].replicas[machine])
}

// A student could use the machine on its desired host. That host is up, and has a copy that's
// complete, and is neither suspended nor paused.
pub spec fn Simulation.is_ready(self, entry: MachineEntry) -> Bool {
  @outages.get(entry.desired) == 0
    and entry.desired < @cluster.hosts.size
    and @cluster.hosts[entry.desired].replicas.get(entry.machine) is some(replica)
    and not replica.is_suspended
    and replica.phase is not :receiving(_) | :handed_over(_)
}

pub fn Simulation.is_placed(self, entry: MachineEntry) -> Bool {
  claim result == @is_ready(entry)

  (owner, replica) = @locate(entry.machine)
  owner == entry.desired and @is_up(owner) and replica.is_running()
}
