// What the controller and the hosts say to each other. Any message may be lost, repeated or late.
//
// A move goes like this:
//
//   controller  -> destination  start     The destination reserves memory.
//   destination -> source       ready     The source copies the machine, which keeps running.
//   destination -> source       ready     Once the copying is done, the source pauses the machine.
//   source      -> destination  handover  The destination records the move, and runs the machine.
//   destination -> source       ended     The source frees its memory.
//
// Authority passes at a single point, when the destination records the move. Until the handover
// either host may abort, and after it only the destination may.
//
// A student may log in until the machine is paused, so it's the handover that tells the destination
// whether the machine is in use.
import ./lab { HostId, Machine }

pub type Action = move | suspend | resume

// A machine gets at most one order in a wave, so no two orders are equal.
pub data Order { wave: Size, action: Action, machine: Machine, source: HostId, destination: HostId }
  where (action is :move) == (source != destination)

pub type Outcome = done | aborted

pub type Signal = start | cancel | ready | handover(is_in_use: Bool) | ended(Outcome)

// A message for a host.
pub data Message { to: HostId, order: Order, signal: Signal }

// A message for the controller. One with no confirmation is a heartbeat.
pub data Report { host: HostId, confirmation: (Order, Outcome)? = none }

pub type Packet = to_host(Message) | to_controller(Report)

// How often each node repeats whatever hasn't been answered.
pub const tick_interval = 1s

pub fn Order.hosts(self) -> List<HostId> {
  if @action is :move { [@source, @destination] } else { [@source] }
}

pub fn Order.involves(self, host: HostId) -> Bool { host == @source or host == @destination }

pub fn Order.peer_of(self, host: HostId) -> HostId {
  if host == @source { @destination } else { @source }
}
