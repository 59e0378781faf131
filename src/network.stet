// The simulated network. It delays, loses and repeats packets by a seed, and a link can be cut or
// stalled for a while.
import random
import ./county { ScannerId }
import ./messages { Packet }

pub type Percent = u32 where it <= 100

pub data Conditions {
  min_delay: Duration = 1s,
  max_delay: Duration = 5s,
  loss: Percent = 0,
  repeats: Percent = 0,
} where 0s <= min_delay <= max_delay

pub type LinkFault =
  | cut(Duration)    // What would arrive in this time is lost.
  | stall(Duration)  // What would arrive in this time arrives at its end.

data Link { cut_until: Duration = 0s, stalled_until: Duration = 0s }

// `order` breaks ties, so that a seed always gives the same night.
data InFlight { arrives_at: Duration, order: Int, packet: Packet }

pub type Network {
  conditions: Conditions,
  rng: random.Rng,
  links: SideTable<ScannerId, Link>,
  in_flight: Heap<InFlight> = Heap(),
  launched: Int = 0,
}

pub fn Network.new(conditions: Conditions, scanners: Size, seed: Int) -> Network {
  Network { conditions, rng: random.new(seed), links: SideTable.with_size(scanners, Link {}) }
}

pub fn Network.suffer(edit self, now: Duration, scanner: ScannerId, fault: LinkFault) {
  edit link = @links[scanner]
  match fault {
    :cut(length) => link.cut_until = max(link.cut_until, now + length)
    :stall(length) => link.stalled_until = max(link.stalled_until, now + length)
  }
}

pub fn Network.send(edit self, now: Duration, packet: Packet) {
  copies = if @rng.below(100) < @conditions.repeats { 2 } else { 1 }
  for _ in 0..copies {
    if @rng.below(100) < @conditions.loss { continue }
    delay = @rng.between(@conditions.min_delay.seconds(), @conditions.max_delay.seconds())
    @launch(now + 1s * delay, packet)
  }
}

// Returns the next packet that has arrived by now.
pub fn Network.receive(edit self, now: Duration) -> Packet? {
  while @in_flight.peek() is some(next) and next.arrives_at <= now {
    packet = (try @in_flight.pop(arrives_first)).packet
    link = @links[packet.link]
    if now < link.cut_until { continue }
    if now >= link.stalled_until { return packet }
    @launch(link.stalled_until, packet)
  }

  none
}

fn Network.launch(edit self, arrives_at: Duration, take packet: Packet) {
  @launched += 1
  @in_flight.push(InFlight { arrives_at, order: @launched, packet }, arrives_first)
}

fn arrives_first(a: InFlight, b: InFlight) -> Bool {
  (a.arrives_at, a.order) < (b.arrives_at, b.order)
}
