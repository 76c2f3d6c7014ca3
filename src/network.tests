import ./lab { Machine }
import ./protocol { Message, Order, Report, Signal }

const move = Order {
  wave: 1,
  action: :move,
  machine: Machine { id: 0, size: 1 },
  source: 0,
  destination: 1,
}

const heartbeat = Packet.to_controller(Report { host: 0 })

fn to_host(signal: Signal) -> Packet { :to_host(Message { to: 0, order: move, signal }) }

// What becomes of each of 2,000 packets.
fn fates(
  conditions: Conditions,
  packet: Packet = heartbeat,
  seed: Int = 1,
) -> List<List<Duration>> {
  var network = Network.new(conditions, seed)
  arrivals = List.filled_by(2000, _ => network.send(packet))
  expect network.sent == 2000 and network.lost == arrivals.count(delays => delays.is_empty())
  arrivals
}

// Whether about this share of the packets arrived this many times. None and all are exact.
fn is_share(arrivals: [List<Duration>], copies: Int, share: Percent) -> Bool {
  margin = if share is 0 | 100 { 0 } else { 80 }  // That's four standard deviations.
  (arrivals.count(delays => delays.size == copies) - share * 20).abs() <= margin
}

test "the share of packets that's asked for arrives twice, and the rest once" {
  share: Percent = each(0, 30, 100)
  arrivals = fates(Conditions { duplicates: share })
  expect is_share(arrivals, 2, share) and is_share(arrivals, 1, 100 - share)
}

test "any packet may be lost, and only a confirmation suffers the further loss" {
  share: Percent = each(0, 30, 100)
  (packet, confirms) = each(
    (heartbeat, false),
    (Packet.to_controller(Report { host: 0, confirmation: (move, :done) }), true),
    (to_host(:start), false),
    (to_host(:cancel), false),
    (to_host(:ready), false),
    (to_host(:handover(false)), false),
    (to_host(:ended(:done)), true),
    (to_host(:ended(:aborted)), true),
  )

  expect is_share(fates(Conditions { loss: share }, packet), 0, share)
  further = fates(Conditions { confirmation_loss: share }, packet)
  expect is_share(further, 0, if confirms { share } else { 0 })
}

test "each copy has its own delay, of up to the limit" {
  arrivals = fates(Conditions { duplicates: 100, max_delay: 3ms })
  expect Set.of(arrivals.flat_map(delays => delays)) == Set.of([1ms, 2ms, 3ms])
  expect arrivals.any(delays => delays[0] > delays[1])
}

test "the seed chooses which packets are affected" {
  lossy = Conditions { loss: 50 }
  expect fates(lossy, seed: 7) == fates(lossy, seed: 7)
  expect fates(lossy, seed: 7) != fates(lossy, seed: each(8, -7, 0))
}
