// The terms in which the claims state the transfer limits. None of this is built.
import ./lab { HostId, Lab }
import ./protocol { Order }
import ./snapshot { Snapshot }

// What a transfer limit applies to.
pub type Scope = whole_lab | host(HostId)

pub spec fn takes_slot(order: Order, scope: Scope) -> Bool {
  order.action is :move and match scope {
    :whole_lab => true
    :host(id) => order.source == id or order.destination == id
  }
}

pub spec fn moves_in(orders: [Order], scope: Scope) -> Int {
  orders.count(order => takes_slot(order, scope))
}

// Whether the technician's limit allows this many moves at once.
pub spec fn is_allowed(lab: Lab, scope: Scope, moves: Int) -> Bool {
  match scope {
    :whole_lab => if lab.transfers is some(limit) { moves <= limit } else { true }
    :host(id) => id >= lab.hosts.size or moves <= lab.hosts[id].transfers
  }
}

// Whether a snapshot has slots left for this many more.
pub spec fn has_slots_for(known: Snapshot, scope: Scope, moves: Int) -> Bool {
  moves == 0 or match scope {
    :whole_lab => if known.lab_slots is some(slots) { moves <= slots } else { true }
    :host(id) => id < known.slots.size and moves <= known.slots[id]
  }
}

pub spec fn wave_fits(wave: [Order], known: Snapshot) -> Bool {
  every scope: Scope { has_slots_for(known, scope, moves_in(wave, scope)) }
}

// Whether a snapshot offers only the slots that this many running moves leave free.
pub spec fn sets_aside(known: Snapshot, lab: Lab, scope: Scope, moves: Int) -> Bool {
  match scope {
    :whole_lab => if lab.transfers is some(limit) {
      known.lab_slots is some(slots) and slots + moves <= limit
    } else {
      true
    }
    :host(id) => id >= lab.hosts.size
      or (id < known.slots.size and known.slots[id] + moves <= lab.hosts[id].transfers)
  }
}
