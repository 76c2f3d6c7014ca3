// Why a machine always has exactly one authoritative copy. Each message that a host sends states a
// fact that stays true however late it arrives, so acting on it is always safe.
part of cluster

spec fn is_move_within(hosts: [Host], move: Order) -> Bool {
  move.action is :move and move.source < hosts.size and move.destination < hosts.size
}

// The destination has reserved memory for the move, unless it already knows the outcome.
spec fn was_reserved(hosts: [Host], move: Order) -> Bool {
  if not is_move_within(hosts, move) { return false }
  destination = hosts[move.destination]
  destination.phase(move.machine) == :receiving(move) or destination.outcomes.has(move)
}

spec fn is_paused(hosts: [Host], move: Order) -> Bool {
  move.source < hosts.size and hosts[move.source].phase(move.machine) == :handed_over(move)
}

spec fn is_truthful(hosts: [Host], message: Message) -> Bool {
  move = message.order
  if message.signal is :start | :cancel { return true }
  if max(move.source, move.destination) >= hosts.size { return true }  // It can't be delivered.
  move.action is :move and match message.signal {
    :ready => message.to == move.source and was_reserved(hosts, move)
    :handover(was_in_use) => (is_paused(hosts, move)
        and was_in_use == hosts[move.source].in_use.has(move.machine))
      or hosts[move.destination].outcomes.has(move)
    :ended(outcome) => hosts[move.peer_of(message.to)].outcomes.get(move) == outcome
    :start | :cancel => true
  }
}

// A copy that's in a move belongs to that move, which its host hasn't ended.
spec fn is_accounted_for(hosts: [Host], id: HostId, machine: Machine) -> Bool {
  id >= hosts.size or match hosts[id].phase(machine) {
    none | some(:settled) => true
    some(:receiving(move)) =>
      id == move.destination and is_move_within(hosts, move) and is_open(hosts[id], machine, move)
    some(:sending(move, _) | :handed_over(move)) =>
      id == move.source and was_reserved(hosts, move) and is_open(hosts[id], machine, move)
  }
}

spec fn is_open(holder: Host, machine: Machine, move: Order) -> Bool {
  move.machine == machine and not holder.outcomes.has(move)
}

// A machine only arrives after its source has let go of it.
spec fn follows_handover(hosts: [Host], move: Order) -> Bool {
  if not is_move_within(hosts, move) or not has_arrived(hosts, move) { return true }
  is_paused(hosts, move) or hosts[move.source].outcomes.has(move)
}

spec fn is_consistent(hosts: [Host]) -> Bool {
  every id, holder in hosts { holder.id == id }
    and every id: HostId {
      every machine: Machine { is_accounted_for(hosts, id, machine) }
    }
    and every move: Order { follows_handover(hosts, move) }
}

spec fn changes_only(before: [Host], after: [Host], id: HostId) -> Bool {
  id < before.size
    and after.size == before.size
    and every other in 0..before.size { other == id or identical(after[other], before[other]) }
}

// One host of a consistent cluster acts on a truthful message.
spec fn is_step(before: [Host], after: [Host], message: Message) -> Bool {
  Message { to, order, signal } = message
  order.source < before.size
    and order.destination < before.size
    and order.involves(to)
    and is_consistent(before)
    and is_truthful(before, message)
    and changes_only(before, after, to)
    and is_legal_step(before[to], after[to], order, signal)
}

proof fn step_keeps_rules(before: [Host], after: [Host], message: Message) {
  require is_step(before, after, message)
  require every machine: Machine { has_no_rivals(before, machine) }
  claim is_consistent(after)
  claim every other: Message {
    if is_truthful(before, other) { is_truthful(after, other) }
  }

  claim every machine: Machine { has_no_rivals(after, machine) }
  claim loses_no_machine(before, after)
  claim every machine: Machine {
    if is_in_use(before, machine) { is_in_use(after, machine) }
  }

  prove is_accounted_for(before, message.to, message.order.machine)
  prove every id: HostId {
    every machine: Machine { is_accounted_for(after, id, machine) }
  }

  prove every move: Order { follows_handover(after, move) }

  prove every machine: Machine {
    has_no_rivals(after, machine)
      and if has_authority(before, machine) { has_authority(after, machine) }
      and if is_in_use(before, machine) { is_in_use(after, machine) }
  } by {
    step_keeps_one_authority(before, after, message, machine)
  }
}

// The one step that changes which copy is authoritative.
spec fn is_arrival(before: [Host], after: [Host], move: Order, machine: Machine) -> Bool {
  move.action is :move
    and move.machine == machine
    and has_arrived(after, move)
    and not has_arrived(before, move)
}

proof fn step_keeps_one_authority(
  before: [Host],
  after: [Host],
  message: Message,
  machine: Machine,
) {
  require is_step(before, after, message), has_no_rivals(before, machine)
  claim has_no_rivals(after, machine)
  claim if has_authority(before, machine) { has_authority(after, machine) }
  claim if is_in_use(before, machine) { is_in_use(after, machine) }

  move = message.order
  if is_arrival(before, after, move, machine) {
    prove every id: HostId {
      is_authoritative(after, id, machine) == (id == move.destination)
    } by {
      // Recording the move gives the destination authority, and takes it from the source.
      authority_after_step(before, after, message, id, machine)
    }
  } else {
    // Every other step leaves authority where it was.
    prove every id: HostId {
      is_authoritative(after, id, machine) == is_authoritative(before, id, machine)
    } by {
      // This is the other case of the same lemma.
      authority_after_step(before, after, message, id, machine)
    }
  }
}

proof fn authority_after_step(
  before: [Host],
  after: [Host],
  message: Message,
  id: HostId,
  machine: Machine,
) {
  require is_step(before, after, message)
  claim is_authoritative(after, id, machine)
    == if is_arrival(before, after, message.order, machine) and message.order.involves(id) {
      id == message.order.destination
    } else {
      is_authoritative(before, id, machine)
    }

  prove is_accounted_for(before, id, machine)
  prove is_accounted_for(before, message.to, message.order.machine)
  prove follows_handover(before, message.order)
}

proof fn vouched_is_truthful(hosts: [Host], sender: HostId, message: Message) {
  require is_consistent(hosts), sender < hosts.size, hosts[sender].vouches_for(:to_host(message))
  claim is_truthful(hosts, message)
}

proof fn install_keeps_rules(before: [Host], after: [Host], id: HostId, machine: Machine) {
  require is_consistent(before), every other: Machine { has_no_rivals(before, other) }
  require every holder in before { holder.phase(machine) is none }
  require changes_only(before, after, id), host.is_installed(before[id], after[id], machine)
  claim is_consistent(after)
  claim every message: Message {
    if is_truthful(before, message) { is_truthful(after, message) }
  }

  claim every other: Machine { has_no_rivals(after, other) }
  claim every at: HostId {
    every other: Machine {
      is_authoritative(after, at, other)
        == if other == machine { at == id } else { is_authoritative(before, at, other) }
    }
  }

  prove every at: HostId {
    every other: Machine {
      is_authoritative(after, at, other)
        == if other == machine { at == id } else { is_authoritative(before, at, other) }
    }
  }
}

proof fn login_keeps_rules(before: [Host], after: [Host], id: HostId, machine: Machine) {
  require is_consistent(before)
  require changes_only(before, after, id), host.is_login(before[id], after[id], machine)
  claim is_consistent(after)
  claim every message: Message {
    if is_truthful(before, message) { is_truthful(after, message) }
  }

  claim every at: HostId {
    every other: Machine {
      is_authoritative(after, at, other) == is_authoritative(before, at, other)
    }
  }
}
