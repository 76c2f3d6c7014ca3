const idle = Machine { id: 0, size: 4 }
const busy = Machine { id: 1, size: 4 }
const visitor = Machine { id: 2, size: 4 }

// Host 0, which copies one of these machines in four seconds.
fn host_with(memory: Megabytes, machines: [Machine]) -> Host {
  var host = Host.new(0, memory, speed: 1)
  for machine in machines { expect host.install(machine, is_in_use: machine == busy) }
  host
}

fn outgoing(machine: Machine, wave: Size = 1) -> Order {
  Order { wave, action: :move, machine, source: 0, destination: 1 }
}

fn incoming(machine: Machine, wave: Size = 1) -> Order {
  Order { wave, action: :move, machine, source: 1, destination: 0 }
}

fn local(action: protocol.Action, machine: Machine, wave: Size = 1) -> Order {
  Order { wave, action, machine, source: 0, destination: 0 }
}

fn Host.hear(edit self, order: Order, signal: Signal, now: Duration = 0s) -> Outcome? {
  @receive(order, signal, now)
  @outcomes.get(order)
}

test "a destination reserves memory from the start of a move" {
  var host = host_with(7, [])
  expect host.hear(incoming(idle), :start) is none
  expect not host.replicas[idle].is_running()
  expect host.hear(incoming(visitor), :start) == :aborted
  expect host.hear(incoming(idle), :handover(false)) == :done
  expect host.replicas[idle].is_running()
}

test "a source runs the machine while it's copied, and frees it when the outcome is known" {
  var host = host_with(4, [busy])
  order = outgoing(busy)
  for now in [0s, 3s] { host.receive(order, :ready, now) }
  expect host.replicas[busy].is_running() and host.answer(order, :ready).is_empty()

  host.receive(order, :ready, 4s)
  expect not host.replicas[busy].is_running()
  expect host.reminders().has(:to_host(Message { to: 1, order, signal: :handover(true) }))
  expect host.hear(order, :cancel) is none
  expect host.hear(incoming(visitor), :start) == :aborted

  expect host.hear(order, :ended(:done)) == :done
  expect host.replicas.is_empty()
}

test "a source runs the machine again if its handover is refused" {
  var host = host_with(4, [busy])
  for now in [0s, 4s] { host.receive(outgoing(busy), :ready, now) }
  expect host.hear(outgoing(busy), :ended(:aborted)) == :aborted
  expect host.replicas[busy].is_running()
}

test "a cancel that overtakes its order still stops it" {
  var host = host_with(4, [])
  for signal in [Signal.cancel, :start, :handover(false)] {
    expect host.hear(incoming(idle), signal) == :aborted
  }

  expect host.replicas.is_empty()
}

test "a machine is sent to one host at a time" {
  var host = host_with(4, [idle])
  expect host.hear(outgoing(idle), :ready) is none
  expect host.hear(outgoing(idle, wave: 2), :ready) == :aborted
  expect host.open_orders() == [outgoing(idle)]
}

test "suspending frees memory, and resuming needs it" {
  var host = host_with(8, [idle, busy])
  expect host.hear(local(:suspend, busy), :start) == :aborted
  expect host.hear(local(:suspend, idle), :start) == :done
  expect host.hear(incoming(visitor), :start) is none
  expect host.hear(local(:resume, idle, wave: 2), :start) == :aborted
  expect host.hear(incoming(visitor), :cancel) == :aborted
  expect host.hear(local(:resume, idle, wave: 3), :start) == :done

  host.receive(local(:suspend, idle), :start, 0s)  // This is a late duplicate.
  expect host.replicas[idle].is_running()
}

test "a host that's asked again repeats its confirmation" {
  var host = host_with(4, [])
  order = incoming(idle)
  for signal in [Signal.start, :handover(false), :cancel] { host.receive(order, signal, 0s) }
  expect host.answer(order, :cancel) == [
    :to_controller(Report { host: 0, confirmation: (order, :done) }),
    :to_host(Message { to: 1, order, signal: :ended(:done) }),
  ]
}

test "a machine that was handed over in use can't be suspended on its new host" {
  (is_in_use, outcome) = each((true, Outcome.aborted), (false, Outcome.done))
  var host = host_with(4, [])
  for signal in [Signal.start, :handover(is_in_use)] { host.receive(incoming(visitor), signal, 0s) }
  expect host.hear(local(:suspend, visitor, wave: 2), :start) == outcome
}
