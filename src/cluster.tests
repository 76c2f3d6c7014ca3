import random
import ./lab_file
import ./protocol { Action }

const three_hosts = """
  class-in 1h
  speed 1G
  host a 3G
  host b 2G
  host c 2G
  machine x 2G a
  machine y 1G b in-use
  machine z 1G c
  """

fn messages_in(packets: [Packet]) -> List<Message> {
  packets.filter_map(packet => if packet is :to_host(message) { message } else { none })
}

test "authority passes when the destination takes the handover" {
  lab = lab_file.parse(three_hosts)
  machine = lab.machines[1].machine
  order = Order { wave: 1, action: :move, machine, source: 1, destination: 2 }
  var cluster = Cluster.new(lab)

  ready = messages_in(cluster.deliver(Message { to: 2, order, signal: :start }, 0s))[0]
  expect cluster.deliver(ready, 0s).is_empty()
  handover = messages_in(cluster.deliver(ready, 1s))[0]
  expect cluster.owner(machine) == 1

  crashed: HostId? = each(none, 1, 2)
  if crashed is some(id) { cluster.crash(id, 1s) }
  expected = if crashed == 2 { 1 } else { 2 }
  ended = messages_in(cluster.deliver(handover, 1s))[0]
  expect cluster.owner(machine) == expected

  _ = cluster.deliver(ended, 1s)
  expect cluster.hosts.count(holder => holder.replicas.has(machine)) == 1
  expect cluster.hosts[expected].replicas[machine].is_running()
}

fn random_order(lab: Lab, wave: Size, edit rng: random.Rng) -> Order {
  source = rng.below(3)
  destination = rng.below(3)
  local: Action = if rng.chance(0.5) { :suspend } else { :resume }
  action: Action = if source == destination { local } else { :move }
  Order { wave, action, machine: lab.machines[rng.below(3)].machine, source, destination }
}

test "after conflicting orders, crashes and stale messages, one copy is left" (seed: u64) {
  lab = lab_file.parse(three_hosts)
  var rng = random.new(seed), cluster = Cluster.new(lab), messages = List<Message>()
  for step in 0..400 {
    now = Duration.from_seconds(step)
    if step % 10 == 0 {
      order = random_order(lab, step, edit rng)
      messages.push(Message { to: order.destination, order, signal: :start })
    }

    if rng.chance(0.03) { cluster.crash(rng.below(3), now) }
    candidates = if rng.chance(0.8) { messages.last_items(4) } else { messages[..] }
    replies = cluster.deliver(candidates[rng.below(candidates.size)], now)
    for reply in messages_in(replies) { messages.push_unique(reply) }
  }

  // The network heals, and the controller repeats its orders. That's how a source that's still
  // copying finds out that its destination has aborted.
  for now in [1h, 2h] {
    var queue = messages.filter(message => message.signal is :start)
    for id in 0..3 { queue.append(messages_in(cluster.tick(id))) }
    while queue.pop() is some(message) { queue.append(messages_in(cluster.deliver(message, now))) }
  }

  expect cluster.hosts.all(holder => holder.open_orders().is_empty())
  for entry in lab.machines {
    expect cluster.hosts.count(holder => holder.replicas.has(entry.machine)) == 1
  }
}

test "each host has just the memory that the lab gives it" {
  (memory, has_room) = each(("2048M", true), ("2047M", false))
  lab = lab_file.parse(three_hosts.replace("host c 2G", "host c {memory}"))
  machine = lab.machines[1].machine
  order = Order { wave: 1, action: :move, machine, source: 1, destination: 2 }
  var cluster = Cluster.new(lab)
  _ = cluster.deliver(Message { to: 2, order, signal: :start }, 0s)
  expect cluster.hosts[2].replicas.has(machine) == has_room
}
