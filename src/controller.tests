import random
import ./lab { MachineEntry }
import ./fixtures {
  chain, idle_swap, lab_of, lab_that_parks_a_stayer, outline, packed_lab, random_lab,
  random_lab_with_teams, snapshot_of,
}
import ./priorities
import ./schedule { orders_in }
import ./simulation { Scenario, Simulation }

// A controller as a user's run starts it.
fn controller_for(lab: Lab) -> Controller { Simulation.new(lab, Scenario {}).controller }

// Ticks after a heartbeat from each host but the quiet one, and returns the orders that it starts.
fn Controller.starts(edit self, now: Duration, quiet: HostId? = none) -> List<Order> {
  for host in 0..@lab.hosts.size {
    if host != quiet { @receive(Report { host }, now) }
  }

  @tick(now).filter(message => message.signal is :start).map(message => message.order)
}

fn Controller.hear(edit self, hosts: [HostId], order: Order, outcome: Outcome) {
  for host in hosts {
    @receive(Report { host, confirmation: (order, outcome) }, @last_heard[host])
  }
}

test "memory isn't reused until the host that frees it has confirmed" {
  var controller = controller_for(lab_of(chain))
  first = controller.starts(0s)[0]
  expect controller.starts(1m) == [first]
  expect controller.snapshot().free == [0, 0, 0]

  controller.hear([2], first, :done)
  expect controller.starts(2m).is_empty() and controller.snapshot().free == [0, 0, 0]

  controller.hear([1], first, :done)
  second = controller.starts(3m)
  expect outline(controller.lab, [second]) == "x>b"

  controller.hear([0, 1], second[0], :done)
  expect controller.starts(4m).is_empty() and controller.is_finished()
}

test "a repeated confirmation doesn't undo a later move" {
  var controller = controller_for(lab_of(idle_swap))
  var orders = List<Order>()
  for wave in 0..3 {
    order = controller.starts(1m * wave)[0]
    controller.hear(order.hosts(), order, :done)
    orders.push(order)
  }

  controller.hear(orders[0].hosts(), orders[0], :done)
  expect controller.places == [Place { host: 1 }, Place { host: 0 }]
}

test "when a parking host falls silent, the machine is suspended instead" {
  var controller = controller_for(lab_of("{idle_swap}; host c 1G"))
  parking = controller.starts(0s)[0]
  expect controller.starts(10s, quiet: 2).is_empty()

  controller.hear([1], parking, :aborted)
  next = controller.starts(11s, quiet: 2)
  expect outline(controller.lab, [[parking], next]) == "y>c | suspend y"
  expect controller.snapshot().free[2] == 0
}

test "a move that's in doubt keeps its memory and its transfer slots" {
  var controller = controller_for(lab_of("transfers 2; {chain}"))
  _ = controller.starts(0s)
  for now in [10s, 20s] { expect controller.starts(now, quiet: 2).is_empty() }
  known = controller.snapshot()
  expect known.free == [0, 0, 0] and known.slots == [1, 0, 0] and known.lab_slots == 1
  expect not controller.is_finished()
}

test "a stop cancels the moves, and resumes what was suspended" {
  var controller = controller_for(lab_of(idle_swap))
  controller.hear([1], controller.starts(0s)[0], :done)
  move = controller.starts(1s)[0]
  controller.stop(2s)
  expect controller.tick(2s).map(message => (message.to, message.signal))
    == [(0, :cancel), (1, :cancel)]

  controller.hear([0, 1], move, :aborted)
  rescue = controller.starts(3s)
  expect outline(controller.lab, [rescue]) == "resume y"
}

test "a stop gives up on a confirmation after a minute, if it's of a move or class has begun" {
  var controller = controller_for(each(lab_of(chain), lab_of(idle_swap, class_in: 30s)))
  _ = controller.starts(0s)
  controller.stop(1s)
  expect controller.starts(60s).is_empty() and not controller.is_finished()
  expect controller.starts(61s).is_empty() and controller.is_finished()
}

test "a stop waits for the late confirmation of a suspension, and acts on it" {
  (outcome, expected) = each((Outcome.done, "resume y"), (Outcome.aborted, ""))
  var controller = controller_for(lab_of(idle_swap))
  suspension = controller.starts(0s)[0]
  controller.stop(1s)
  expect controller.starts(5m).is_empty() and not controller.is_finished()

  controller.hear([1], suspension, outcome)
  rescue = controller.starts(6m)
  expect outline(controller.lab, [rescue]) == expected
  expect controller.is_finished() == rescue.is_empty()
}

test "a stop waits for the late confirmation that frees a suspended machine's room" {
  var controller = controller_for(lab_of(idle_swap))
  controller.hear([1], controller.starts(0s)[0], :done)
  move = controller.starts(1s)[0]
  controller.stop(2s)
  controller.hear([0], move, :aborted)
  expect controller.starts(5m).is_empty() and not controller.is_finished()

  controller.hear([1], move, :aborted)
  rescue = controller.starts(6m)
  expect outline(controller.lab, [rescue]) == "resume y"
}

test "a stop doesn't wait for a machine that has nowhere to run, if there's nothing more to hear" {
  machines = "machine p 2G a in-use; machine q 3G b in-use; machine y 2G a"
  var controller = controller_for(lab_of("host a 4G; host b 3G; {machines}"))
  controller.places = [Place { host: 1 }, Place { host: 0 }, Place { host: 0, is_suspended: true }]
  controller.stop(0s)
  expect controller.starts(1s).is_empty() and controller.is_finished()
}

test "while a stop waits, nothing is moved merely to place it" {
  lab = lab_of("{idle_swap}; host c 1M; host d 1M; machine z 1M c -> d")
  var controller = controller_for(lab)
  controller.hear([1], controller.starts(10s, quiet: 2)[0], :done)
  controller.stop(11s)
  expect controller.starts(20s, quiet: 1).is_empty()  // c is back, so z could go.
  expect outline(lab, [controller.starts(21s)]) == "resume y"
}

test "a canceled move keeps the last transfer slot until a host confirms it" {
  (limit, other_move) = each(("transfers 1", "c -> d"), ("", "a -> d"), ("", "c -> b"))
  hosts = "host a 3G; host b 3G; host c 1G; host d 1G"
  var controller =
    controller_for(lab_of("{limit}; {hosts}; machine x 2G a -> b; machine y 1G {other_move}"))
  first = controller.starts(0s)[0]
  expect controller.starts(10s, quiet: 1).is_empty()
  for now in [11s, 20s] { expect controller.starts(now).is_empty() }

  controller.hear([0], first, :aborted)
  expect controller.starts(21s).map(order => order.machine.id) == [1]
}

test "a machine gets no new order until each host that's answering has confirmed its last" {
  var controller = controller_for(lab_of("host a 2G; host b 2G; machine x 1G a -> b"))
  first = controller.starts(0s)[0]
  _ = controller.starts(10s, quiet: 1)
  (prompt, slow) = each((0, 1), (1, 0))
  _ = controller.starts(11s)
  controller.hear([prompt], first, :aborted)
  expect controller.starts(20s).is_empty()

  controller.hear([slow], first, :aborted)
  retry = controller.starts(21s)
  expect outline(controller.lab, [retry]) == "x>b"
}

test "a plan that has fallen behind is only followed if the rest still fits before class" {
  (now, expected) = each((40s, "x>b"), (41s, "resume y"))
  lab = lab_of(idle_swap, class_in: 1m)
  var controller = controller_for(lab)
  controller.hear([1], controller.starts(0s)[0], :done)
  expect outline(lab, [controller.starts(now)]) == expected
}

test "a stop lets the move of a suspended machine carry on" {
  var controller = controller_for(lab_of(idle_swap))
  controller.hear([1], controller.starts(0s)[0], :done)
  controller.hear([0, 1], controller.starts(1s)[0], :done)
  last = controller.starts(11s)
  controller.stop(12s)
  expect outline(controller.lab, [last]) == "y>a" and controller.starts(13s) == last
}

test "a stop lets a resume carry on" {
  var controller = controller_for(lab_of(idle_swap, class_in: 1m))
  controller.hear([1], controller.starts(0s)[0], :done)
  last = controller.starts(50s)
  controller.stop(51s)
  expect outline(controller.lab, [last]) == "resume y" and controller.starts(52s) == last
}

test "after a stop, a suspended machine gets any number of tries before class, and three in it" {
  var controller = controller_for(lab_of(idle_swap, class_in: 1m))
  controller.hear([1], controller.starts(0s)[0], :done)
  for second in each(1, 60, 61)..=63 {
    now = 1s * second
    controller.stop(now)  // Only the first stop counts.
    rescue = controller.starts(now)
    expect outline(controller.lab, [rescue]) == "resume y"
    controller.hear([1], rescue[0], :aborted)
  }

  expect controller.starts(64s).is_empty() and controller.is_finished()
}

const two_pairs =
  "host a 1G; host b 1G; host c 1G; host d 1G;" + "machine x 1G a -> b; machine y 1G c -> d"

test "a host that falls silent has its own orders canceled, and no others" {
  var controller = controller_for(lab_of(two_pairs))
  wave = controller.starts(0s)
  expect controller.starts(9s, quiet: 1) == wave
  expect controller.starts(10s, quiet: 1) == [wave[1]]
}

test "a canceled order holds up the next wave for 5 seconds, and again if its host comes back" {
  lab = lab_of("{two_pairs}; host e 1G; machine z 1G e -> c")
  var controller = controller_for(lab)
  controller.hear([2, 3], controller.starts(0s)[1], :done)
  _ = controller.starts(10s, quiet: 1)
  quiet: HostId? = each(1, none)
  due = if quiet is none { 17s } else { 15s }
  for now in [12s, due - 1s] { expect controller.starts(now, quiet).is_empty() }
  expect outline(lab, [controller.starts(due, quiet)]) == "z>c"
}

test "an order that was aborted is tried again before the waves that depend on it" {
  lab = lab_of(chain)
  var controller = controller_for(lab)
  controller.hear([1, 2], controller.starts(0s)[0], :aborted)
  expect outline(lab, [controller.starts(1s)]) == "y>c"
}

test "a canceled move that turns out to be done frees its room for the next" {
  lab = lab_of(chain)
  var controller = controller_for(lab)
  first = controller.starts(0s)[0]
  expect controller.starts(10s, quiet: 2).is_empty()
  for now in [11s, 20s] { expect controller.starts(now).is_empty() }
  controller.hear([1, 2], first, :done)
  expect outline(lab, [controller.starts(21s)]) == "x>b"
}

test "a suspended machine's move takes memory at its destination alone" {
  var controller = controller_for(lab_of(idle_swap))
  controller.hear([1], controller.starts(0s)[0], :done)
  controller.hear([0, 1], controller.starts(1s)[0], :done)
  expect controller.snapshot().free == [1024, 0]
  _ = controller.starts(11s)
  expect controller.snapshot().free == [0, 0]
}

test "a silent host gets no orders, even to resume a machine" {
  var controller = controller_for(lab_of(idle_swap))
  controller.hear([1], controller.starts(0s)[0], :done)
  expect controller.starts(10s, quiet: 1).is_empty()
}

test "a silent host is waited for if a machine belongs on it" {
  (resident, is_finished) = each(("", true), ("machine z 1G c", false))
  var controller =
    controller_for(lab_of("host a 1G; host b 1G; host c 1G; machine x 1G a -> b; {resident}"))
  controller.hear([0, 1], controller.starts(0s)[0], :done)
  expect controller.starts(10s, quiet: 2).is_empty() and controller.is_finished() == is_finished
}

test "after a stop, a rescue whose host falls silent is only given up once class has begun" {
  var controller = controller_for(lab_of(idle_swap, class_in: 1m))
  controller.hear([1], controller.starts(0s)[0], :done)
  stop_at = each(1s, 50s, 51s, 1m)
  controller.stop(stop_at)
  expect controller.starts(stop_at).size == 1
  expect controller.starts(stop_at + 10s, quiet: 1).is_empty()
  expect controller.is_finished() == (stop_at > 50s)
}

test "a rescue that will run into class waits for a silent host, though nobody stopped the plan" {
  lab = lab_of(idle_swap.replace("1G", "4G"), class_in: 70s)
  var controller = controller_for(lab)
  controller.hear([1], controller.starts(0s)[0], :done)
  controller.hear([0, 1], controller.starts(1s)[0], :done)
  rescue = controller.starts(40s)[0]
  controller.hear([1], rescue, :aborted)
  expect controller.starts(50s, quiet: 0).is_empty() and not controller.is_finished()

  controller.hear([0], rescue, :aborted)
  expect outline(lab, [[rescue], controller.starts(55s)]) == "y>a | y>a"
}

test "a confirmation that vanishes doesn't hold up the moves that don't depend on it" {
  lab = lab_of("{two_pairs}; host e 1G; machine z 1G e -> c")
  var controller = controller_for(lab)
  wave = controller.starts(0s)
  controller.hear([2, 3], wave[1], :done)
  expect outline(lab, [controller.starts(69s)]) == "x>b"
  expect outline(lab, [controller.starts(70s)]) == "x>b, z>c"
}

test "an overdue order isn't canceled, and no detour is begun until it's confirmed" {
  lab = lab_of("{idle_swap}; host c 1G; host d 1G; machine z 1G c -> d")
  var controller = controller_for(lab)
  wave = controller.starts(0s)
  expect outline(lab, [wave]) == "z>d"
  for now in [70s, 5m] { expect controller.starts(now) == wave }
  expect controller.take_events() == [:wave_started(wave), :overdue(wave[0])]

  controller.hear([2, 3], wave[0], :done)
  expect outline(lab, [controller.starts(6m)]) == "y>c"
}

test "detours go on once an overdue order is canceled, though it's never confirmed" {
  lab = lab_of("{idle_swap}; host c 1G; host d 1G; machine z 1G c -> d")
  var controller = controller_for(lab)
  wave = controller.starts(0s)
  expect controller.starts(70s) == wave

  quiet = each(2, 3)
  expect controller.starts(80s, quiet).is_empty()
  expect outline(lab, [controller.starts(85s, quiet)]) == "suspend y"
}

test "a stop waits for the overdue move of a suspended machine" {
  var controller = controller_for(lab_of(idle_swap))
  controller.hear([1], controller.starts(0s)[0], :done)
  controller.hear([0, 1], controller.starts(1s)[0], :done)
  last = controller.starts(11s)
  expect controller.starts(2m) == last
  controller.stop(2m)
  expect controller.starts(5m) == last and not controller.is_finished()
}

test "whichever confirmation vanishes, no machine on other hosts waits if it has room" (seed: u64) {
  var rng = random.new(seed), lost: Order? = none
  lab = random_lab(edit rng, rng.float(), may_overbook: false)
  var controller = controller_for(lab)
  for step in 0..100 {
    for order in controller.starts(10s * step) {
      if lost is none and rng.chance(0.4) {
        lost = order
        controller.hear(order.hosts()[rng.between(1, order.hosts().size)..], order, :done)
      }

      if order != lost { controller.hear(order.hosts(), order, :done) }
    }
  }

  vanished = lost else return
  if lab.transfers == 1 and controller.is_in_doubt(vanished) { return }  // It has the only slot.
  free = controller.snapshot().free
  for entry in lab.machines {
    place = controller.places[entry.machine.id]
    if vanished.involves(place.host) or vanished.involves(entry.desired) { continue }
    expect place == Place { host: entry.desired } or free[entry.desired] < entry.machine.size
  }
}

test "while a silent host is waited for, no rescue is begun that would run into class" {
  lab = lab_of("{idle_swap}; host c 1M; machine z 1M c", class_in: 1m)
  var controller = controller_for(lab)
  controller.hear([1], controller.starts(0s)[0], :done)
  controller.hear([0, 1], controller.starts(1s)[0], :done)
  expect controller.starts(55s, quiet: 2).is_empty()

  controller.stop(1m)
  expect outline(lab, [controller.starts(61s, quiet: 2)]) == "y>a"
}

test "while an order is overdue, a team still comes first, unless it can't be ready" {
  (members, expected) = each(("x", "z>d, x>b"), ("z x", "z>d, x>b"), ("x p", "z>d, p>b"))
  hosts = "host a 4G; host b 2G; host c 1G; host d 1G"
  machines = "machine z 1G c -> d; machine p 1G a -> b; machine q 1G a -> b; machine x 2G a -> b"
  lab = lab_of("{hosts}; {machines}; team red {members}")
  var controller = controller_for(lab)
  machine = lab.machines[0].machine
  controller.start_wave([Order { wave: 1, action: :move, machine, source: 2, destination: 3 }], 0s)
  expect outline(lab, [controller.starts(70s)]) == expected
}

test "a login only spoils a plan that's counting on its machine's suspension" {
  (now, is_spoiled) = each((1s, true), (2m, false))  // By two minutes the order is overdue.
  var controller = controller_for(lab_of(idle_swap))
  suspension = controller.starts(0s)[0]
  _ = controller.starts(now)
  expect controller.admit_login(suspension.machine)
  expect controller.needs_plan == is_spoiled
}

// Starts the next wave, and has the hosts confirm it.
fn Controller.play_wave(edit self, now: Duration) -> Wave {
  wave = @starts(now)
  for order in wave { @hear(order.hosts(), order, :done) }
  wave
}

// Controllers that have just been stopped, one for each wave of a run without faults.
fn stopped_in_each_wave(lab: Lab) -> List<Controller> {
  var running = controller_for(lab), stopped = List<Controller>()
  while not running.play_wave(0s).is_empty() {
    var controller = copy running
    controller.stop(0s)
    stopped.push(controller)
  }

  stopped
}

test "whenever a full lab is stopped, one plan gets every machine running" (seed: u64) {
  set_time_limit(120s)
  var rng = random.new(seed)
  var stopped = stopped_in_each_wave(packed_lab(edit rng, in_use_share: 0.7))
  for edit controller in stopped {
    while not controller.play_wave(0s).is_empty() and not controller.plan.is_empty() {}
    expect controller.places.all(place => not place.is_suspended)
  }
}

test "each plan after a stop gets a machine running, even if a host is dead" (seed: u64) {
  set_time_limit(120s)
  var rng = random.new(seed)
  lab = packed_lab(edit rng, in_use_share: 0.7)
  for controller in stopped_in_each_wave(lab) {
    var known = controller.snapshot()
    known.leave_out(rng.below(lab.hosts.size))
    waves = priorities.rescue_needed_first(lab, known, none)
    expect waves.is_empty()
      or known.after(waves).places.count(place => place.is_suspended)
        < known.places.count(place => place.is_suspended)
  }
}

test "after a stop, no wave starts once every machine is running" (seed: u64) {
  set_time_limit(120s)
  var rng = random.new(seed)
  labs = [packed_lab(edit rng, in_use_share: 0.3), random_lab_with_teams(edit rng)]
  var stopped = labs.flat_map(lab => stopped_in_each_wave(lab))
  for edit controller in stopped {
    while controller.places.any(place => place.is_suspended) and not controller.is_finished() {
      _ = controller.play_wave(0s)
    }

    expect controller.starts(0s).is_empty() and controller.is_finished()
  }
}

// With y suspended, a is the only host that has room for it, and p wants some of that.
const one_empty_host = "host a 2G; host b 2G; host c 1G; host d 1G; host e 1G;"
  + "machine y 2G b -> c; machine x 2G a -> b in-use; machine p 1G c -> a; machine z 1G d -> e"

fn with_y_suspended(class_in: Duration) -> Controller {
  var controller = controller_for(lab_of(one_empty_host, class_in))
  controller.places = snapshot_of(controller.lab, "y@b! x@b").places
  controller
}

test "while an order is overdue, a suspended machine still gets the last room first" {
  var controller = with_y_suspended(class_in: 1h)
  machine = controller.lab.machines[3].machine
  controller.start_wave([Order { wave: 1, action: :move, machine, source: 3, destination: 4 }], 0s)
  started = controller.starts(70s)
  expect outline(controller.lab, [started]) == "z>e, y>a"
}

test "room is kept for a suspended machine that can't be moved there until class has begun" {
  var controller = with_y_suspended(class_in: 15s)
  waves = [controller.play_wave(0s), controller.play_wave(10s)]
  expect outline(controller.lab, waves) == "z>e | y>a"
}

test "a plan that gives the last room to another suspended machine isn't held up" {
  lab = lab_of("{one_empty_host}; host f 2G; machine w 2G f")
  var controller = controller_for(lab)
  controller.places = snapshot_of(lab, "y@b! x@b w@b!").places
  controller.silent.add(5)
  controller.replan(1h)
  expect outline(lab, controller.plan) == "y>a, z>e"
}

// A controller that finds the idle machines anywhere, with some of them suspended.
fn scattered(edit rng: random.Rng, lab: Lab) -> Controller {
  var controller = controller_for(lab)
  controller.strategy.note_surprise(:order_went_astray)
  for entry in lab.machines {
    if entry.starts_in_use { continue }
    host = rng.below(lab.hosts.size)
    has_room = entry.machine.size <= controller.snapshot().free[host]
    controller.places[entry.machine.id] = Place {
      host,
      is_suspended: not has_room or rng.chance(0.2),
    }
  }

  controller
}

test "no plan leaves a needed machine suspended and without its room, but to get another running" (
  seed: u64,
) {
  set_time_limit(120s)
  var rng = random.new(seed)
  lab = random_lab_with_teams(edit rng)
  var controller = scattered(edit rng, lab)
  if rng.chance(0.7) { controller.silent.add(rng.below(lab.hosts.size)) }
  if rng.chance(0.3) { controller.stop(0s) }
  before = controller.snapshot()
  controller.replan(lab.class_in)
  after = before.after(controller.plan)

  needed = lab.machines.filter(entry => not entry.is_spare).map(entry => entry.machine)
  suspended = needed.filter(machine => before.places[machine.id].is_suspended)
  if suspended.any(machine => not after.places[machine.id].is_suspended) { return }
  for machine in suspended {
    roomy = List
      .filled_by(lab.hosts.size, host => HostId(host))
      .filter(host => before.can_reach(machine, host) and machine.size <= before.free[host])
    expect roomy.is_empty() or roomy.any(host => machine.size <= after.free[host])

    // With time for the move, it isn't left waiting at all.
    expect roomy.is_empty() or schedule.move_time(lab, machine) > lab.class_in
  }
}

// How long it takes to undo these waves, back to the order that took a machine off its host. It's
// none if that would suspend a machine, leave one suspended, or park another that should stay.
fn undoing_time(lab: Lab, waves: [Wave], entry: MachineEntry) -> Duration? {
  start = Snapshot.at_start(lab)
  var time = 0s
  for at in reverse 0..waves.size {
    (before, after) = (start.after(waves[..at]), start.after(waves[..at + 1]))
    if waves[at].any(order => before.places[order.machine.id].is_suspended) { return none }
    if not before.is_placed(entry) {
      time += wave_time(lab, waves[at])
      continue
    }

    moved = orders_in(waves[at + 1..]).map(order => lab.machines[order.machine.id])
    does_harm = after.places.any(place => place.is_suspended)
      or moved.any(other => other.should_stay() and other != entry and not after.is_placed(other))
    return if does_harm { none } else { time + schedule.move_time(lab, entry.machine) }
  }

  none
}

fn check_put_back_after_logins(seed: u64) {
  var rng = random.new(seed)
  var lab = packed_lab(edit rng, in_use_share: 0.7, slack: 3)
  for edit host in lab.hosts { host.transfers = rng.between(1, 3) }
  extra = each(0s, 10m)
  var running = controller_for(lab), waves = List<Wave>()
  loop {
    wave = running.play_wave(0s)
    if wave.is_empty() { break }
    waves.push(wave)
    for entry in lab.machines.filter(entry => entry.should_stay()) {
      if running.snapshot().is_placed(entry) { continue }
      time = undoing_time(lab, waves, entry) else continue
      var controller = copy running, now = lab.class_in - time - extra
      for other in lab.machines {
        if not controller.places[other.machine.id].is_suspended {
          _ = controller.admit_login(other.machine)
        }
      }

      while now <= lab.class_in and not controller.is_finished() {
        next = controller.play_wave(now)
        if not next.is_empty() { now += wave_time(lab, next) }
      }

      expect controller.snapshot().is_placed(entry) and now <= lab.class_in
    }
  }
}

test "after logins, a machine that should stay is put back if there's just time to undo the moves" (
  seed: u64,
) {
  set_time_limit(120s)
  check_put_back_after_logins(seed)
}

test "moves are undone if the usual plan would put the machine back, but leave another suspended" {
  check_put_back_after_logins(9723201254625065061)
}

test "moves are undone in their own waves if packing them afresh would take too long" {
  check_put_back_after_logins(14362575516644918869)
}

// Checks that each order finds its machine, and has room beside all that the hosts may be holding.
fn Controller.check_plan_is_possible(self, take known: Snapshot) {
  for wave in @plan {
    var free = copy known.free
    for order in wave {
      expect known.places[order.machine.id].host == order.source
      expect known.can_reach(order.machine, order.destination)
      if order.action is not :suspend { free[order.destination] -= order.machine.size }
    }

    expect free.all(room => room >= 0)
    known = known.after([wave])
  }
}

test "however little of a wave is confirmed, and however late, there's a plan that's possible" (
  seed: u64,
) {
  set_time_limit(120s)
  var rng = random.new(seed)
  var running = controller_for(lab_that_parks_a_stayer(edit rng))
  loop {
    wave = running.starts(0s)
    late = rng.choice(wave) else break
    for quiet in late.hosts() {
      var controller = copy running
      _ = controller.starts(silence_limit, quiet)
      for order in wave {
        outcome = if rng.chance(0.8) { Outcome.done } else { Outcome.aborted }
        hosts = order.hosts().filter(host => rng.chance(if host == quiet { 0.2 } else { 0.8 }))
        controller.hear(hosts, order, outcome)
      }

      if rng.chance(0.3) { _ = controller.admit_login(late.machine) }
      controller.replan(1s * rng.below(120))
      controller.check_plan_is_possible(controller.snapshot())
    }

    for order in wave { running.hear(order.hosts(), order, :done) }
  }
}
