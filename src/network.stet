// A simulated network, which loses, repeats, delays and so reorders packets.
import random
import ./protocol { Packet }

pub type Percent = Int where 0 <= it <= 100

pub data Conditions {
  loss: Percent = 0,
  confirmation_loss: Percent = 0,  // A further loss, of the packets that say how an order ended.
  duplicates: Percent = 0,
  max_delay: Duration = 20ms,
}

pub type Network {
  conditions: Conditions,
  rng: random.Rng,
  pub readonly sent: Int = 0,
  pub readonly lost: Int = 0,
}

pub fn Network.new(conditions: Conditions, seed: Int) -> Network {
  Network { conditions, rng: random.new(seed) }
}

// Returns the delay of each copy of the packet that will arrive.
pub fn Network.send(edit self, packet: Packet) -> List<Duration> {
  @sent += 1
  if @happens(@conditions.loss)
      or (is_confirmation(packet) and @happens(@conditions.confirmation_loss)) {
    @lost += 1
    return []
  }

  copies = if @happens(@conditions.duplicates) { 2 } else { 1 }
  List.filled_by(copies, _ => Duration.from_ms(@rng.between(1, @conditions.max_delay.ms())))
}

fn Network.happens(edit self, chance: Percent) -> Bool { @rng.below(100) < chance }

fn is_confirmation(packet: Packet) -> Bool {
  match packet {
    :to_host(message) => message.signal is :ended(_)
    :to_controller(report) => report.confirmation is not none
  }
}
