// Why the hosts never run more moves than the limits allow, though they don't know the limits. The
// controller keeps the moves that it's in doubt about within them. A move only begins on its order,
// and it only stops doubting one when a host has ended it, however late either message arrives.
part of simulation

spec fn is_tracked(controller: Controller, hosts: [Host], order: Order) -> Bool {
  controller.is_in_doubt(order) or has_ended(hosts, order)
}

// It's harmless for the packet to arrive, now or at any later time.
spec fn is_justified(controller: Controller, hosts: [Host], packet: Packet) -> Bool {
  cluster.is_from_hosts(hosts, packet)
    or (packet is :to_host(message) and is_tracked(controller, hosts, message.order))
}

spec fn tracks_every_move(controller: Controller, hosts: [Host], queue: [Pending]) -> Bool {
  every move: Order {
    if is_under_way(hosts, move) { controller.is_in_doubt(move) }
  }
    and every pending in queue {
      if pending.event is :arrival(packet) { is_justified(controller, hosts, packet) }
    }
}
