import random
import ./fixtures {
  idle_swap, in_use_swap, lab_of, lab_that_parks_a_stayer, not_placed_lines, one_move, outline,
  random_lab, random_lab_with_teams, timed_waves, waves_of,
}
import ./network { Percent }
import ./protocol { Order }
import ./report

// Checks the spec's rules against what the hosts hold.
fn Simulation.audit(self) {
  hosts = @cluster.hosts
  var transfers = List<Order>()
  for holder in hosts {
    in_memory = holder.replicas.filter_map((machine, replica) => if replica.is_suspended {
      none
    } else {
      machine
    })

    expect in_memory.sum(machine => machine.size) <= @lab.hosts[holder.id].memory
    expect holder.replicas.all(
      (machine, replica) => not (@lab.machines[machine.id].starts_in_use and replica.is_suspended)
    )
    for move in holder.open_orders() {
      if move.source == holder.id and hosts[move.destination].open_orders().has(move) {
        transfers.push(move)
      }
    }
  }

  if @lab.transfers is some(limit) { expect transfers.size <= limit }
  for id, entry in @lab.hosts {
    expect transfers.count(move => move.involves(id)) <= entry.transfers
  }

  for entry in @lab.machines {
    copies = hosts.filter_map(holder => holder.replicas.get(entry.machine)?.is_running())
    expect not copies.is_empty() and copies.count(is_running => is_running) <= 1
  }

  for (_, entry) in @log {
    if entry is :incident(:login(id)) {
      expect not @locate(@lab.machines[id].machine).1.is_suspended
    }
  }
}

// The machines that a student couldn't use on their desired hosts. This goes by the scenario and
// the hosts' copies, and not by the simulation's own view of them.
fn Simulation.unready_names(self, scenario: Scenario, time: Duration) -> Set<Text> {
  unready = @lab.machines.filter(entry => {
    is_down = scenario.outages.any(outage => {
      is_over = outage.length is some(length) and outage.at + length < time
      outage.host == entry.desired and outage.at < time and not is_over
    })

    replica = @cluster.hosts[entry.desired].replicas.get(entry.machine) else return true
    is_down or replica.is_suspended or replica.phase is :receiving(_) | :handed_over(_)
  })

  Set.of(unready.map(entry => entry.name))
}

fn Simulation.check_report_lists(self, names: Set<Text>) {
  printed = report.of(self)
  expect not_placed_lines(printed).map(line => "{line.cut(' ').0}").sorted()
    == names.keys().sorted()
  expect printed.text()
    .contains("Placed {@lab.machines.size - names.size} of {@lab.machines.size} ")
  expect printed.is_success
    == @lab.machines.all(entry => entry.is_spare or not names.has(entry.name))
  expect printed.lines.filter(line => line.starts_with("Team ")) == @lab.teams.map(team => {
    placed = team.members.count(id => not names.has(@lab.machines[id].name))
    if placed == team.members.size { return "Team {team.name} is ready." }
    "Team {team.name} isn't ready: {placed} of {team.members.size} placed."
  })
}

// Runs a simulation, audits it after every event, and checks its report.
fn audited(lab: Lab, scenario: Scenario) -> Simulation {
  var simulation = Simulation.new(lab, scenario), late: Set<Text>? = none
  while not simulation.is_over() {
    next = simulation.queue.peek() else panic("each tick schedules the next")
    is_in_class = (next.time, next.event is :incident(_)) > (lab.class_in, false)
    if is_in_class and late is none { late = simulation.unready_names(scenario, lab.class_in) }
    simulation.step()
    simulation.audit()
  }

  // A run that ends early still has to be right about the hosts when class begins.
  unready = simulation.unready_names(scenario, max(simulation.now, lab.class_in))
  simulation.check_report_lists(unready.union(late else Set<Text>()))
  simulation
}

fn Simulation.outline(self) -> Text { outline(@lab, waves_of(self)) }

fn Simulation.is_all_placed(self) -> Bool { @lab.machines.all(entry => @is_placed(entry)) }

// Each machine is running, and has no other copy.
fn Simulation.is_tidy(self) -> Bool {
  copies = @cluster.hosts.flat_map(holder => holder.replicas.values())
  copies == List.filled(@lab.machines.size, Replica {})
}

// Every packet takes 1 ms, so a move is handed over just as its 8 seconds of copying end. The
// planner allows one more tick, for uneven delays.
const steady = Conditions { max_delay: 1ms }

test "a swap finishes within the least time that the planner accepts" {
  ended = audited(lab_of(in_use_swap, class_in: 21s), Scenario { conditions: steady })
  expect ended.now == 19s and ended.is_all_placed() and ended.missed_class.is_empty()
}

test "without faults, no host refuses an order and the plan ends before class" (
  seed: u64,
  may_overbook: Bool,
) {
  var rng = random.new(seed)
  lab = random_lab(edit rng, rng.float(), may_overbook, 1s * rng.between(0, 300))
  ended = audited(lab, Scenario {})
  expect ended.now <= lab.class_in and ended.is_tidy()
  expect ended.cluster.hosts.all(holder => not holder.outcomes.values().has(:aborted))
}

fn check_no_easy_move_is_left(seed: u64, may_overbook: Bool) {
  var rng = random.new(seed)
  lab = random_lab(edit rng, rng.float(), may_overbook)
  ended = run(lab, Scenario {})
  for entry in lab.machines {
    used = ended.cluster.hosts[entry.desired].replicas.keys().sum(machine => machine.size)
    expect ended.is_placed(entry) or used + entry.machine.size > lab.hosts[entry.desired].memory
  }
}

test "no machine is left out that could simply be moved" (seed: u64, may_overbook: Bool) {
  check_no_easy_move_is_left(seed, may_overbook)
}

test "a machine that an attempt gave up on is moved if there's room after all" {
  check_no_easy_move_is_left(2233816631994703457, may_overbook: false)
}

fn stopped_at_random(seed: u64, conditions: Conditions = Conditions {}) -> Simulation {
  var rng = random.new(seed)
  lab = random_lab(edit rng, in_use_share: 0.3, may_overbook: false)
  stop_at = 1s * rng.between(0, 120) + 1ms * rng.between(0, 60)
  audited(lab, Scenario { conditions, stop_at })
}

test "a stop at any moment leaves every machine running, with one copy" (seed: u64) {
  expect stopped_at_random(seed).is_tidy()
}

test "a stop that leaves the free memory scattered still gets every machine running" {
  expect stopped_at_random(866148410024545284).is_tidy()
}

test "a stop on a slow network leaves every machine running, with one copy" (seed: u64) {
  conditions = Conditions { confirmation_loss: 30, duplicates: 20, max_delay: 5s }
  expect stopped_at_random(seed, conditions).is_tidy()
}

test "every machine gets running, however many waves that takes after class has begun" {
  machines = List.filled_by(6, id => "machine y{id} 1G b -> a").join(";")
  lab = lab_of("host a 6G; host b 6G; machine x 6G a -> b in-use; {machines}", class_in: 2m)
  ended = audited(lab, Scenario { outages: [Outage { host: 0, at: 55s, length: 1m }] })
  expect ended.missed_class.size == 6 and ended.is_tidy()
}

test "a stop waits for a slow confirmation, and then resumes the machine that made way" {
  scenario = Scenario { seed: each(1..=10), conditions: Conditions { max_delay: 5s }, stop_at: 8s }
  expect audited(lab_of(in_use_swap), scenario).is_tidy()
}

test "a swap is finished after a crash at any point in a handover" {
  outage = Outage { host: each(0, 1), at: 9s + 1ms * each(-1..6), length: each(1ms, 3s, 1m) }
  ended = audited(lab_of(in_use_swap), Scenario { conditions: steady, outages: [outage] })
  expect ended.is_all_placed() and ended.is_tidy()
}

test "a source that crashes after the last handover is waited for, and drops its copy" {
  lab = lab_of(one_move)
  outage = Outage { host: 0, at: 8003ms, length: 1m }
  ended = audited(lab, Scenario { conditions: steady, outages: [outage] })
  expect ended.is_tidy() and ended.cluster.hosts[0].outcomes.values() == [:done]
}

test "a machine keeps running if its destination dies while it's being copied" {
  lab = lab_of("host a 1G; host b 1G; machine x 1G a -> b in-use", class_in: 1m)
  var simulation = Simulation.new(lab, Scenario { outages: [Outage { host: 1, at: 5s }] })
  while not simulation.is_over() {
    simulation.step()
    expect simulation.locate(lab.machines[0].machine).1.is_running()
  }
}

test "a suspended machine is resumed if the host it made way for dies" {
  lab = lab_of(in_use_swap, class_in: 1m)
  ended = audited(lab, Scenario { outages: [Outage { host: 0, at: 5s }] })
  expect ended.locate(lab.machines[1].machine) == (1, Replica {})
}

test "a host whose crashes overlap is down until the last of them ends" {
  (length, back_at) = each((10s, 20s), (2s, 15s), (5s, 15s), (0s, 15s))
  var outages: List<Outage> = [
    Outage { host: 1, at: 5s, length: 10s },
    Outage { host: 1, at: 10s, length },
  ]
  if each(false, true) { outages.reverse() }
  ended = audited(lab_of(in_use_swap), Scenario { outages })
  expect ended.log.filter(((_, entry)) => entry is :incident(_))
    == [(5s, :incident(:crash(1))), (back_at, :incident(:restart(1)))]
}

test "the end of one crash doesn't bring back a host that has crashed for good" {
  for_good = Outage { host: 1, at: each(2s, 10s) }
  scenario = Scenario { outages: [Outage { host: 1, at: 5s, length: 10s }, for_good] }
  expect not audited(lab_of(in_use_swap, class_in: 1m), scenario).is_up(1)
}

test "even the shortest crash loses the copying that's under way" {
  outage = Outage { host: each(0, 1), at: 5500ms, length: 0s }
  ended = audited(lab_of(one_move), Scenario { outages: [outage] })
  expect ended.cluster.hosts.all(holder => holder.outcomes.values() == [:aborted, :done])
}

test "a host that's down neither hears nor sends anything" {
  scenario = Scenario { outages: [Outage { host: 1, at: 0s }] }
  ended = audited(lab_of(one_move, class_in: 1m), scenario)
  expect ended.cluster.hosts[1].replicas.is_empty() and ended.cluster.hosts[1].outcomes.is_empty()
  expect ended.log.has((11s, :controller(:went_silent(1))))
}

test "both copies of a repeated packet are on their way" {
  conditions = Conditions { duplicates: 100 }
  var simulation = Simulation.new(lab_of(one_move), Scenario { conditions })
  simulation.step()  // That sends the order, and a heartbeat from each host.
  expect simulation.queue.unordered().count(pending => pending.event is :arrival(_)) == 6
}

fn random_faults(edit rng: random.Rng, lab: Lab, worst_loss: Int, max_delay: Duration) -> Scenario {
  conditions = Conditions {
    loss: rng.between(0, worst_loss),
    confirmation_loss: rng.between(0, worst_loss),
    duplicates: rng.between(0, 50),
    max_delay,
  }

  outages = List.filled_by(rng.below(4), _ => Outage {
    host: rng.below(lab.hosts.size),
    at: 1ms * rng.below(90_000),
    length: 1ms * rng.below(60_000),
  })

  Scenario { seed: rng.below(1_000_000), conditions, outages }
}

test "idle machines all arrive if the hosts come back and some messages get through" (seed: u64) {
  set_time_limit(120s)
  var rng = random.new(seed)
  lab = random_lab(edit rng, in_use_share: 0.0, may_overbook: false)
  ended = audited(lab, random_faults(edit rng, lab, worst_loss: 40, max_delay: 2s))
  expect ended.is_tidy()
  expect lab.machines.all(entry => ended.locate(entry.machine).0 == entry.desired)
}

test "the rules hold, and the run ends, however bad things get" (seed: u64, may_overbook: Bool) {
  set_time_limit(120s)
  var rng = random.new(seed)
  lab = random_lab(edit rng, rng.float(), may_overbook, 1s * rng.between(0, 240))
  check_under_any_faults(edit rng, lab)
}

test "the rules hold, and the run ends, with teams and spare machines too" (seed: u64) {
  set_time_limit(120s)
  var rng = random.new(seed)
  lab = random_lab_with_teams(edit rng)
  check_under_any_faults(edit rng, lab)
}

fn check_under_any_faults(edit rng: random.Rng, lab: Lab) {
  max_delay = if rng.chance(0.3) { 30s } else { 1s }
  var scenario = random_faults(edit rng, lab, worst_loss: 100, max_delay)
  for edit outage in scenario.outages {
    if rng.chance(0.3) { outage.length = none }
  }

  if rng.chance(0.3) { scenario.stop_at = 1ms * rng.below(120_000) }
  ended = audited(lab, scenario)

  // The controller is right about every machine whose orders were all confirmed.
  doubtful = ended.controller.unconfirmed_orders().map(order => order.machine)
  for id, entry in lab.machines {
    if doubtful.has(entry.machine) { continue }
    believed = ended.controller.places[id]
    expect ended.locate(entry.machine)
      == (believed.host, Replica { is_suspended: believed.is_suspended })
  }
}

// Draws labs until one's plan suspends a machine, and returns it with the time of such an order.
fn lab_with_suspension(edit rng: random.Rng, class_in: Duration) -> (Lab, Duration) {
  loop {
    lab = random_lab(edit rng, in_use_share: 0.3, may_overbook: false, class_in)
    times = timed_waves(run(lab, Scenario {})).filter_map(((time, wave)) => {
      if wave.any(order => order.action is :suspend) { time } else { none }
    })

    if rng.choice(times) is some(time) { return (lab, time) }
  }
}

// A stop soon after this time, and some crashes around it. Each host is back within minutes.
fn stop_among_crashes(edit rng: random.Rng, lab: Lab, time: Duration) -> Scenario {
  outages = List.filled_by(rng.below(4), _ => Outage {
    host: rng.below(lab.hosts.size),
    at: time + 1ms * rng.below(40_000),
    length: 1ms * rng.below(180_000),
  })

  Scenario { seed: rng.below(1_000_000), outages, stop_at: time + 1ms * rng.below(20_000) }
}

test "a stop leaves nothing suspended if the hosts come back and some messages get through" (
  seed: u64,
  is_lossy: Bool,
) {
  set_time_limit(120s)
  var rng = random.new(seed)
  (lab, time) = lab_with_suspension(edit rng, class_in: 30m)
  var scenario = stop_among_crashes(edit rng, lab, time)
  if is_lossy {
    scenario.conditions = Conditions {
      loss: rng.between(0, 60),
      confirmation_loss: rng.between(0, 95),
    }
  }

  ended = audited(lab, scenario)
  expect lab.machines.filter(entry => ended.locate(entry.machine).1.is_suspended) == []
}

test "a stop only plans for suspended machines, and ends, however long its wait" (seed: u64) {
  set_time_limit(120s)
  var rng = random.new(seed)
  (lab, time) = lab_with_suspension(edit rng, class_in: 4m)
  var scenario = stop_among_crashes(edit rng, lab, time)
  losses = List.filled_by(2, _ => Percent(if rng.chance(0.5) { rng.between(0, 100) } else { 0 }))
  scenario.conditions = Conditions { loss: losses[0], confirmation_loss: losses[1] }
  for edit outage in scenario.outages {
    if rng.chance(0.5) { outage.length = none }
  }

  var suspended = Set<Machine>(), is_stopped = false, plans_in_class = 0
  for (now, entry) in audited(lab, scenario).log {
    match entry {
      :incident(:stop) => is_stopped = true
      :controller(:confirmed(order, :done)) => {
        _ = suspended.swap_remove(order.machine)
        if order.action is :suspend { suspended.add(order.machine) }
      }
      :controller(:replanned) if is_stopped => {
        expect not suspended.is_empty()
        if now > lab.class_in { plans_in_class += 1 }
      }
      else => {}
    }
  }

  expect plans_in_class <= 3
}

fn Simulation.has_just_begun_class(self) -> Bool {
  @log.last() is some((_, :incident(:class_begins)))
}

// The reason for a machine that more time would have placed, going by what has been printed when
// class begins, or by the end if that's sooner.
fn Simulation.expected_reason(self) -> Str {
  var down = Set<HostId>(), silent = Set<HostId>(), overdue = Set<Order>()
  for (_, entry) in @log {
    match entry {
      :incident(:stop) => return "the plan was stopped"
      :incident(:crash(host)) => down.add(host)
      :incident(:restart(host)) => _ = down.swap_remove(host)
      :controller(:went_silent(host)) => silent.add(host)
      :controller(:came_back(host)) => _ = silent.swap_remove(host)
      :controller(:overdue(order)) => overdue.add(order)
      else => {}
    }
  }

  is_missing = not silent.difference(down).is_empty()
    or @controller.unconfirmed_orders().any(order => overdue.has(order))
  if is_missing and @has_just_begun_class() { "answers went missing" } else { "time ran short" }
}

test "missing answers are blamed just if they're missing when class begins" (seed: u64) {
  set_time_limit(120s)
  var rng = random.new(seed)
  lab = random_lab(edit rng, rng.float(), may_overbook: false, 1s * rng.between(20, 180))
  var scenario = random_faults(edit rng, lab, worst_loss: 0, max_delay: 1s)
  scenario.conditions.loss = if rng.chance(0.5) { rng.between(70, 100) } else { 0 }
  scenario.conditions.confirmation_loss = if rng.chance(0.5) { rng.between(95, 100) } else { 0 }
  if rng.chance(0.2) { scenario.stop_at = 1ms * rng.below(180_000) }

  var simulation = Simulation.new(lab, scenario)
  while not simulation.is_over() and not simulation.has_just_begun_class() { simulation.step() }
  expected = simulation.expected_reason()
  for line in report.of(run(lab, scenario)).lines {
    if line.contains(" before it was placed on ") { expect line.contains(": {expected} before") }
  }
}

test "hosts that keep falling silent and coming back don't keep the run going" {
  pairs = List.filled_by(20, id => {
    "host a{id} 1G; host b{id} 1G; machine x{id} 1G a{id} -> b{id}"
  })

  conditions = Conditions { loss: 80, confirmation_loss: 100 }
  var simulation = Simulation.new(lab_of(pairs.join(";"), class_in: 30s), Scenario { conditions })
  while not simulation.is_over() {
    simulation.step()
    expect simulation.now <= 90s
  }
}

test "the same seed gives the same run" {
  conditions = Conditions { loss: 30, duplicates: 30, max_delay: 3s }
  logs = [1, 1, 2].map(seed => run(lab_of(in_use_swap), Scenario { seed, conditions }).log)
  expect logs[0] == logs[1] and logs[0] != logs[2]
}

test "a run lasts until the last crash or restart before class, and a stop in that time is idle" {
  (outage, incidents, end) = each(
    (Outage { host: 0, at: 1m, length: 1m }, 2, 2m),
    (Outage { host: 0, at: 1m, length: 4m }, 1, 1m),
    (Outage { host: 0, at: 5m }, 0, 9s),
  )

  scenario = Scenario { conditions: steady, outages: [outage], stop_at: 30s }
  ended = audited(lab_of(one_move, class_in: 5m), scenario)
  expect ended.now == end and ended.log.count(((_, entry)) => entry is :incident(_)) == incidents
}

// Each login that was tried, and whether it succeeded.
fn Simulation.logins(self) -> List<(Login, Bool)> {
  @log.filter_map(((at, entry)) => match entry {
    :incident(:login(machine)) => (Login { machine, at }, true)
    :failed_login(machine) => (Login { machine, at }, false)
    else => none
  })
}

// Without logins, y is suspended at 1 ms, x moves from 1 s, and y moves from 10 s.
test "a login fails while its machine is suspended or paused" {
  (login, is_let_in) = each(
    (Login { machine: 1, at: 1ms }, false),
    (Login { machine: 0, at: 9001ms }, true),
    (Login { machine: 0, at: 9002ms }, false),
    (Login { machine: 0, at: 9003ms }, true),
    (Login { machine: 1, at: 15s }, false),
    (Login { machine: 1, at: 18002ms }, false),
    (Login { machine: 1, at: 18003ms }, true),
  )

  ended = audited(lab_of(idle_swap), Scenario { conditions: steady, logins: [login] })
  expect ended.logins() == [(login, is_let_in)]
  expect ended.outline() == "suspend y | x>b | y>a" and ended.now == 19s
}

test "a login that overtakes an order to suspend its machine has that order refused" {
  ended = audited(lab_of(idle_swap), Scenario { logins: [Login { machine: 1, at: 0s }] })
  expect ended.outline() == "suspend y | suspend x | y>a | x>b" and ended.is_all_placed()
  expect report.of(ended).lines.has(" 0:00  aborted: suspend y (1G, in use) on b")
}

test "a plan that would suspend the machine later is replaced before it does" {
  lab = lab_of("{idle_swap}; host c 1M; host d 1M; machine z 1M c -> d")
  expect run(lab, Scenario {}).outline() == "z>d | suspend y | x>b | y>a"
  ended = audited(lab, Scenario { logins: [Login { machine: 1, at: 1s }] })
  expect ended.outline() == "z>d | suspend x | y>a | x>b"
}

test "the reason for a machine that wasn't placed goes by the logins" {
  logins: List<Login> = [Login { machine: 0, at: 0s }, Login { machine: 1, at: 0s }]
  expect report.of(audited(lab_of(idle_swap), Scenario { logins })).lines
    .has("  x (1G, in use) is running on a: no way was found to make room on b")
}

test "a login is tried for as long as the run lasts, and doesn't lengthen it" {
  (crash_at, at, tries, end) = each(
    (1h, 8999ms, 1, 9s),
    (1h, 9s, 0, 9s),
    (1m, 30s, 1, 1m),
    (1m, 1m, 1, 1m),
    (1m, 60001ms, 0, 1m),
  )

  ended = audited(lab_of(one_move), Scenario {
    conditions: steady,
    outages: [Outage { host: 0, at: crash_at }],
    logins: [Login { machine: 0, at }],
  })

  expect ended.logins().size == tries and ended.now == end
}

// Half of them are on a whole second, where they tie with ticks and with each other.
fn random_logins(edit rng: random.Rng, lab: Lab) -> List<Login> {
  needed = lab.machines.filter(entry => not entry.is_spare).map(entry => entry.machine.id)
  seconds = rng.between(1, 120)
  List.filled_by(rng.between(0, needed.size * 2), _ => Login {
    machine: needed[rng.below(needed.size)],
    at: 1s * rng.below(seconds) + if rng.chance(0.5) { 0s } else { 1ms * rng.below(60) },
  })
}

test "under any faults, the rules hold and each login is tried once, in order" (seed: u64) {
  set_time_limit(120s)
  var rng = random.new(seed)
  lab = random_lab_with_teams(edit rng)
  max_delay = if rng.chance(0.3) { 10s } else { 50ms }
  var scenario = random_faults(edit rng, lab, worst_loss: 70, max_delay)
  scenario.logins = random_logins(edit rng, lab)
  if rng.chance(0.3) { scenario.stop_at = 1s * rng.below(120) }
  ended = audited(lab, scenario)
  expect ended.logins().map(((login, _)) => login).filter(login => login.at != ended.now)
    == scenario.logins.filter(login => login.at < ended.now).sorted_by(login => login.at)
}

test "logins to machines that the plan has no more need to suspend change nothing" (seed: u64) {
  var rng = random.new(seed)
  lab = random_lab(edit rng, in_use_share: 0.0, may_overbook: false)
  usual = run(lab, Scenario {})
  logins = random_logins(edit rng, lab).filter(login => usual.log.all(((time, entry)) => {
    :controller(:confirmed(order, _)) = entry else return true
    order.action is not :suspend or order.machine.id != login.machine or time <= login.at
  }))

  ended = run(lab, Scenario { logins })
  expect ended.log.filter(((_, entry)) => entry is :controller(_)) == usual.log
  expect ended.now == usual.now and ended.network.sent == usual.network.sent
}

// The first moment when a machine that should stay is on another host, and the host that it left.
fn first_displacement(lab: Lab, scenario: Scenario) -> (Duration, HostId)? {
  stayers = lab.machines.filter(entry => entry.should_stay())
  var simulation = Simulation.new(lab, scenario)
  while not simulation.is_over() {
    simulation.step()
    for entry in stayers {
      if simulation.locate(entry.machine).0 != entry.current {
        return (simulation.now, entry.current)
      }
    }
  }

  none
}

test "a run ends with its report, whatever goes wrong as a machine that should stay is parked" (
  seed: u64,
) {
  set_time_limit(120s)
  var rng = random.new(seed), lab = lab_that_parks_a_stayer(edit rng)
  lab.class_in = 1s * rng.between(60, 240)
  bad_networks = [
    Conditions { loss: 70 },
    Conditions { confirmation_loss: 90, duplicates: 20 },
    Conditions { max_delay: 30s },
  ]

  for conditions in bad_networks {
    var scenario = Scenario { seed: rng.below(1_000_000), conditions }
    (time, home) = first_displacement(lab, scenario) else continue
    length = if rng.chance(0.5) { 1s * rng.below(60) } else { none }
    host = if rng.chance(0.7) { home } else { rng.below(lab.hosts.size) }
    if rng.chance(0.7) {
      scenario.outages = [Outage { host, at: time + 1ms * rng.below(2000), length }]
    }

    if rng.chance(0.3) { scenario.logins = random_logins(edit rng, lab) }
    if rng.chance(0.2) { scenario.stop_at = time + 1s * rng.below(60) }
    _ = audited(lab, scenario)
  }
}
