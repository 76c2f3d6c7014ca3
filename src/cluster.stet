// All the hosts together. The rules that span hosts are proved here, for any orders from the
// controller, and for a network that loses, repeats and reorders messages but doesn't invent them.
part cluster_proof

import ./host { Host, is_legal_step }
import ./lab { HostId, Lab, Machine }
import ./protocol { Message, Order, Packet }

pub type Cluster {
  pub readonly hosts: List<Host>,

  // Every message that one host has sent to another. Any of them may still arrive.
  sent: Set<Message> = Set(),
}
  // No machine has two authoritative copies.
  claim every machine: Machine { has_no_rivals(@hosts, machine) }

  // A host only sends a machine to one that has reserved memory for it, or has ended the move.
  claim every id: HostId {
    every machine: Machine { is_accounted_for(@hosts, id, machine) }
  }

  claim is_consistent(@hosts)
  claim every message in @sent { is_truthful(@hosts, message) }

  // Each host keeps the memory that it was given.
  claim every method {
    @hosts.size == old @hosts.size
      and every id, holder in @hosts { holder.memory == (old @hosts)[id].memory }
  }

  // An order that has ended stays that way.
  claim every method {
    every order: Order {
      if has_ended(old @hosts, order) { has_ended(@hosts, order) }
    }
  }

  // A machine that's in use stays so, wherever it goes.
  claim every method except [install] {
    every machine: Machine {
      if is_in_use(old @hosts, machine) { is_in_use(@hosts, machine) }
    }
  }

  // Only a message begins a move.
  claim every method except [deliver] {
    every move: Order {
      if is_under_way(@hosts, move) { is_under_way(old @hosts, move) }
    }
  }

pub spec fn has_memory_of(hosts: [Host], lab: Lab) -> Bool {
  hosts.size == lab.hosts.size and every id, entry in lab.hosts { hosts[id].memory == entry.memory }
}

// A copy that was handed over stays authoritative until the destination records the move, even
// though its own host can't tell when that is.
pub spec fn is_authoritative(hosts: [Host], id: HostId, machine: Machine) -> Bool {
  id < hosts.size and match hosts[id].phase(machine) {
    none | some(:receiving(_)) => false
    some(:settled | :sending(_, _)) => true
    some(:handed_over(move)) => not has_arrived(hosts, move)
  }
}

spec fn has_arrived(hosts: [Host], move: Order) -> Bool {
  move.destination < hosts.size and hosts[move.destination].outcomes.get(move) == :done
}

pub spec fn has_authority(hosts: [Host], machine: Machine) -> Bool {
  any id: HostId { is_authoritative(hosts, id, machine) }
}

// The host with the authoritative copy knows that the machine is in use, so it won't suspend it.
pub spec fn is_in_use(hosts: [Host], machine: Machine) -> Bool {
  every id: HostId {
    if is_authoritative(hosts, id, machine) { hosts[id].in_use.has(machine) }
  }
}

spec fn has_no_rivals(hosts: [Host], machine: Machine) -> Bool {
  every a: HostId {
    every b: HostId {
      if is_authoritative(hosts, a, machine) and is_authoritative(hosts, b, machine) { a == b }
    }
  }
}

// A move is under way from when its destination reserves memory until either host ends it.
pub spec fn is_under_way(hosts: [Host], move: Order) -> Bool {
  move.destination < hosts.size
    and hosts[move.destination].phase(move.machine) == :receiving(move)
    and not has_ended(hosts, move)
}

pub spec fn has_ended(hosts: [Host], order: Order) -> Bool {
  (order.source < hosts.size and hosts[order.source].outcomes.has(order))
    or (order.destination < hosts.size and hosts[order.destination].outcomes.has(order))
}

// Hosts give no orders, and only confirm those that have ended.
pub spec fn is_from_hosts(hosts: [Host], packet: Packet) -> Bool {
  match packet {
    :to_host(message) => message.signal is not :start
    :to_controller(report) => if report.confirmation is some((order, _)) {
      has_ended(hosts, order)
    } else {
      true
    }
  }
}

pub fn Cluster.new(lab: Lab) -> Cluster {
  // Every machine starts with an authoritative copy, where the technician said that it is.
  claim every entry in lab.machines { is_authoritative(result.hosts, entry.current, entry.machine) }
  claim every entry in lab.machines {
    if entry.starts_in_use { is_in_use(result.hosts, entry.machine) }
  }

  claim has_memory_of(result.hosts, lab)
  claim every move: Order { not is_under_way(result.hosts, move) }

  hosts = List.filled_by(lab.hosts.size, id => Host.new(id, lab.hosts[id].memory, lab.speed))
  var cluster = Cluster { hosts }
  for entry in lab.machines {
    // allow(slow-guard): it looks the machine up once on each host.
    cluster.install(entry.current, entry.machine, entry.starts_in_use)
  }

  cluster
}

fn Cluster.install(edit self, id: HostId, machine: Machine, starts_in_use: Bool) {
  require every holder in @hosts { holder.phase(machine) is none }
  claim is_authoritative(@hosts, id, machine)
  claim if starts_in_use { is_in_use(@hosts, machine) }
  claim every other: Machine {
    if has_authority(old @hosts, other) and is_in_use(old @hosts, other) {
      is_in_use(@hosts, other)
    }
  }

  claim every at: HostId {
    every other: Machine {
      if is_authoritative(old @hosts, at, other) { is_authoritative(@hosts, at, other) }
    }
  }

  spec before = @hosts
  if not @hosts[id].install(machine, starts_in_use) {
    panic("the current placement fits in memory")
  }

  proof install_keeps_rules(before, @hosts, id, machine)
}

// Has a host act on a message, and returns what it sends in reply.
pub fn Cluster.deliver(edit self, message: Message, now: Duration) -> List<Packet> {
  require message.order.source < @hosts.size, message.order.destination < @hosts.size
  require message.order.involves(message.to)
  require message.signal is :start | :cancel or @sent.has(message)
  claim loses_no_machine(old @hosts, @hosts)
  claim every packet in result { is_from_hosts(@hosts, packet) }

  // A move only begins on an order from the controller.
  claim every move: Order {
    if is_under_way(@hosts, move) {
      is_under_way(old @hosts, move) or (message.signal is :start and message.order == move)
    }
  }

  spec before = @hosts
  @hosts[message.to].receive(message.order, message.signal, now)
  proof step_keeps_rules(before, @hosts, message)

  replies = @hosts[message.to].answer(message.order, message.signal)
  @record_sent(message.to, replies)
  replies
}

pub spec fn loses_no_machine(before: [Host], after: [Host]) -> Bool {
  every machine: Machine {
    if has_authority(before, machine) { has_authority(after, machine) }
  }
}

// Returns what a host sends when its timer fires.
pub fn Cluster.tick(edit self, id: HostId) -> List<Packet> {
  claim identical(@hosts, old @hosts)
  claim every packet in result { is_from_hosts(@hosts, packet) }

  reminders = @hosts[id].reminders()
  @record_sent(id, reminders)
  reminders
}

// A crash loses the copying that's under way, which to the host is the same as a cancel.
pub fn Cluster.crash(edit self, id: HostId, now: Duration) {
  claim loses_no_machine(old @hosts, @hosts)

  for order in @hosts[id].open_orders() {
    _ = @deliver(Message { to: id, order, signal: :cancel }, now)
  }
}

pub fn Cluster.log_in(edit self, id: HostId, machine: Machine) {
  require @hosts[id].replicas.get(machine)?.is_running() == true
  claim is_in_use(@hosts, machine)
  claim loses_no_machine(old @hosts, @hosts)

  spec before = @hosts
  @hosts[id].log_in(machine)
  proof login_keeps_rules(before, @hosts, id, machine)
}

fn Cluster.record_sent(edit self, sender: HostId, packets: [Packet]) {
  proved require sender < @hosts.size
  proved require every packet in packets { @hosts[sender].vouches_for(packet) }
  claim identical(@hosts, old @hosts)

  for packet in packets {
    :to_host(message) = packet else continue
    proof vouched_is_truthful(@hosts, sender, message)
    @sent.add(message)
  }
}

// The host that has the machine's authoritative copy.
pub fn Cluster.owner(self, machine: Machine) -> HostId? {
  claim every id: HostId { is_authoritative(@hosts, id, machine) == (result == id) }

  // No other copy runs.
  claim every id, holder in @hosts {
    if holder.replicas.get(machine) is some(replica) and replica.is_running() { result == id }
  }

  for id, holder in @hosts {
    invariant every earlier: HostId {
      earlier >= id or not is_authoritative(@hosts, earlier, machine)
    }

    is_owner = match holder.phase(machine) {
      none | some(:receiving(_)) => false
      some(:settled | :sending(_, _)) => true
      some(:handed_over(move)) => @hosts[move.destination].outcomes.get(move) != :done
    }

    prove is_owner == is_authoritative(@hosts, id, machine)
    if is_owner { return id }
  }

  none
}
