// The rules that a host follows. It doesn't trust the controller to keep it from overfilling, or
// to leave a machine that's in use alone.
import ./lab { HostId, Machine, Megabytes, copy_time }
import ./protocol { Message, Order, Outcome, Packet, Report, Signal }

pub type Phase =
  | settled
  | receiving(Order)
  | sending(Order, copied_at: Duration)
  | handed_over(Order)  // It's paused until the destination says how the move ended.

// One host's copy of a machine.
pub data Replica { phase: Phase = :settled, is_suspended: Bool = false }

pub fn Replica.open_order(self) -> Order? {
  match @phase {
    :settled => none
    :receiving(order) | :sending(order, _) | :handed_over(order) => order
  }
}

pub fn Replica.is_running(self) -> Bool {
  not @is_suspended and @phase is :settled | :sending(_, _)
}

pub type Host {
  pub readonly id: HostId,
  pub readonly memory: Megabytes,
  speed: Megabytes,
  pub readonly replicas: Map<Machine, Replica> = Map(),

  // The machines that it knows to be in use. They stay so, even once they've left.
  pub readonly in_use: Set<Machine> = Set(),

  // These are kept for good, so that a late message can't start an order again.
  pub readonly outcomes: Map<Order, Outcome> = Map(),
}
  // No host is ever overfilled.
  claim memory_used(@replicas) <= @memory

  // A machine that's in use is never suspended.
  claim every machine, replica in @replicas { not (@in_use.has(machine) and replica.is_suspended) }

  // A machine that's arriving always takes up memory.
  claim every _, replica in @replicas {
    not (replica.phase is :receiving(_) and replica.is_suspended)
  }

// A copy takes up memory in every phase of a move, unless it's suspended.
pub spec fn memory_used(replicas: Map<Machine, Replica>) -> Int {
  replicas.entry_list().sum(entry => if entry.value.is_suspended { 0 } else { entry.key.size })
}

pub fn Host.new(id: HostId, memory: Megabytes, speed: Megabytes) -> Host {
  Host { id, memory, speed }
}

pub fn Host.phase(self, machine: Machine) -> Phase? { @replicas.get(machine)?.phase }

fn Host.has_room_for(self, machine: Machine) -> Bool {
  claim result == (memory_used(@replicas) + machine.size <= @memory)

  sizes = @replicas.map((held, replica) => if replica.is_suspended { 0 } else { held.size })
  sizes.sum() + machine.size <= @memory
}

// Gives the host a machine that it has from the start. Returns false if it can't take it.
pub fn Host.install(edit self, machine: Machine, is_in_use: Bool) -> Bool {
  claim if result { is_installed(old self, self, machine) }
  claim if result and is_in_use { @in_use.has(machine) }

  if not @add_replica(machine, :settled) { return false }
  if is_in_use { @in_use.add(machine) }
  true
}

pub spec fn is_installed(before: Host, after: Host, machine: Machine) -> Bool {
  after.id == before.id
    and after.memory == before.memory
    and identical(after.outcomes, before.outcomes)
    and after.phase(machine) == :settled
    and every other: Machine {
      other == machine or after.phase(other) == before.phase(other)
    }
    and every other: Machine {
      other == machine or after.in_use.has(other) == before.in_use.has(other)
    }
}

fn Host.add_replica(edit self, machine: Machine, phase: Phase) -> Bool {
  if @replicas.has(machine) or not @has_room_for(machine) { return false }
  @replicas[machine] = Replica { phase }
  true
}

// A machine that's suspended can't come into use, and nor can one that's paused, since its handover
// has already said whether it's in use.
pub fn Host.log_in(edit self, machine: Machine) {
  require @replicas.get(machine)?.is_running() == true
  claim is_login(old self, self, machine)

  @in_use.add(machine)
}

pub spec fn is_login(before: Host, after: Host, machine: Machine) -> Bool {
  before.phase(machine) is some(:settled | :sending(_, _))
    and after.id == before.id
    and after.memory == before.memory
    and identical(after.replicas, before.replicas)
    and identical(after.outcomes, before.outcomes)
    and every other: Machine {
      after.in_use.has(other) == (other == machine or before.in_use.has(other))
    }
}

// Every way in which a signal may change a host. The proofs about a cluster build on this.
pub spec fn is_legal_step(before: Host, after: Host, order: Order, signal: Signal) -> Bool {
  was = before.phase(order.machine)
  now = after.phase(order.machine)
  outcome = after.outcomes.get(order)
  is_legal = if before.outcomes.has(order) {
    now == was and outcome == before.outcomes.get(order)
  } else if now == was {
    outcome is none
      or (not before.is_open(order) and (outcome == :aborted or order.action != :move))
  } else {
    match (was, now, outcome) {
      (none, some(:receiving(open)), none) => open == order
        and signal is :start
        and order.action is :move
        and before.id == order.destination
      (some(:receiving(open)), some(:settled), some(:done)) =>
        open == order and signal is :handover(_)
      (some(:receiving(open)), none, some(:aborted)) => open == order
      (some(:settled), some(:sending(open, _)), none) => open == order and signal is :ready
      (some(:sending(open, _)), some(:handed_over(next)), none) => open == order and next == order
      (some(:sending(open, _)), some(:settled), some(:aborted)) => open == order
      (some(:handed_over(open)), none, some(:done)) => open == order and signal == :ended(:done)
      (some(:handed_over(open)), some(:settled), some(:aborted)) =>
        open == order and signal == :ended(:aborted)
      else => false
    }
  }

  arrives_in_use = signal == :handover(true) and was == :receiving(order) and now == :settled
  is_legal
    and every other: Machine {
      after.in_use.has(other)
        == (before.in_use.has(other) or (other == order.machine and arrives_in_use))
    }
    and after.id == before.id
    and after.memory == before.memory
    and every other: Machine {
      other == order.machine or after.phase(other) == before.phase(other)
    }
    and every other: Order {
      other == order or after.outcomes.get(other) == before.outcomes.get(other)
    }
}

fn Host.is_open(self, order: Order) -> Bool {
  @replicas.get(order.machine) is some(replica) and replica.open_order() == order
}

pub fn Host.receive(edit self, order: Order, signal: Signal, now: Duration) {
  claim is_legal_step(old self, self, order, signal)

  // A moving machine's copy is kept, and stays in memory, until the host knows the outcome.
  claim every machine, was in old @replicas {
    if was.open_order() is some(move) and not @outcomes.has(move) {
      @replicas.get(machine) is some(replica)
        and replica.open_order() == move
        and replica.is_suspended == was.is_suspended
    }
  }

  // Only an order to suspend it takes a copy out of memory while it's on this host.
  claim every machine, replica in @replicas {
    if replica.is_suspended {
      (old @replicas).get(machine)?.is_suspended == true
        or (order.action is :suspend and order.machine == machine)
    }
  }

  // An outcome never changes.
  claim every ended, outcome in old @outcomes { @outcomes.get(ended) == outcome }

  if @outcomes.has(order) { return }
  phase = @phase(order.machine)
  match signal {
    :start => if @id == order.destination and not @is_open(order) { @start(order) }
    :cancel => if phase != :handed_over(order) { @abort(order) }
    :ready => @send(order, now)
    :handover(is_in_use) => if phase == :receiving(order) { @accept(order, is_in_use) }
    :ended(:done) => if phase == :handed_over(order) { @release(order) }
    :ended(:aborted) => @abort(order)
  }
}

fn Host.start(edit self, order: Order) {
  match order.action {
    :move => if not @add_replica(order.machine, :receiving(order)) { @abort(order) }
    :suspend => @outcomes[order] = @suspend(order.machine)
    :resume => @outcomes[order] = @resume(order.machine)
  }
}

fn Host.suspend(edit self, machine: Machine) -> Outcome {
  if @in_use.has(machine) or @replicas.get(machine) != Replica {} { return :aborted }
  @replicas[machine] = Replica { is_suspended: true }
  :done
}

fn Host.resume(edit self, machine: Machine) -> Outcome {
  is_on_disk = @replicas.get(machine) == Replica { is_suspended: true }
  if not is_on_disk or not @has_room_for(machine) { return :aborted }
  @replicas[machine] = Replica {}
  :done
}

// The machine is only paused in answer to a `ready`, so that it keeps running if its destination
// crashes during the copying.
fn Host.send(edit self, order: Order, now: Duration) {
  machine = order.machine
  match @phase(machine) {
    some(:settled) => @replicas[machine].phase = :sending(order, now + copy_time(machine, @speed))
    some(:sending(open, copied_at)) if open == order => if now >= copied_at {
      @replicas[machine].phase = :handed_over(order)
    }
    some(:handed_over(open)) if open == order => {}
    else => @abort(order)
  }
}

fn Host.accept(edit self, order: Order, is_in_use: Bool) {
  proved require @phase(order.machine) == :receiving(order)

  @replicas[order.machine].phase = :settled
  if is_in_use { @in_use.add(order.machine) }
  @outcomes[order] = :done
}

fn Host.release(edit self, order: Order) {
  _ = @replicas.swap_remove(order.machine)
  @outcomes[order] = :done
}

fn Host.abort(edit self, order: Order) {
  match @phase(order.machine) {
    some(:receiving(open)) if open == order => _ = @replicas.swap_remove(order.machine)
    some(:sending(open, _) | :handed_over(open)) if open == order =>
      @replicas[order.machine].phase = :settled
    else => {}
  }

  @outcomes[order] = :aborted
}

// Whether a packet tells the truth about this host.
pub spec fn Host.vouches_for(self, packet: Packet) -> Bool {
  match packet {
    :to_controller(report) => report.host == @id
      and if report.confirmation is some((order, outcome)) {
        order.involves(@id) and @outcomes.get(order) == outcome
      } else {
        true
      }
    :to_host(Message { to, order, signal }) => to == order.peer_of(@id) and match signal {
      :ready => @phase(order.machine) == :receiving(order)
      :handover(is_in_use) =>
        @phase(order.machine) == :handed_over(order) and is_in_use == @in_use.has(order.machine)
      :ended(outcome) =>
        order.action is :move and order.involves(@id) and @outcomes.get(order) == outcome
      :start | :cancel => false
    }
  }
}

// What the host sends after it has received this signal.
pub fn Host.answer(self, order: Order, signal: Signal) -> List<Packet> {
  require order.involves(@id)
  claim every packet in result { @vouches_for(packet) }

  outcome = @outcomes.get(order) else {
    return if @request(order) is some(packet) { [packet] } else { [] }
  }

  report = Packet.to_controller(Report { host: @id, confirmation: (order, outcome) })
  if order.action is not :move or signal is :ended(_) { return [report] }
  [report, @to_peer(order, :ended(outcome))]
}

// What the host sends at every tick.
pub fn Host.reminders(self) -> List<Packet> {
  claim every packet in result { @vouches_for(packet) }

  var packets = @open_orders().filter_map(order => @request(order))
  packets.push(:to_controller(Report { host: @id }))
  packets
}

pub fn Host.open_orders(self) -> List<Order> {
  @replicas.filter_map((_, replica) => replica.open_order())
}

// Asks the other host for the next step of a move.
fn Host.request(self, order: Order) -> Packet? {
  phase = @phase(order.machine)
  if phase == :receiving(order) { return @to_peer(order, :ready) }
  if phase == :handed_over(order) {
    return @to_peer(order, :handover(@in_use.has(order.machine)))
  }

  none
}

fn Host.to_peer(self, order: Order, signal: Signal) -> Packet {
  :to_host(Message { to: order.peer_of(@id), order, signal })
}
