// A simulated network, which loses, repeats, delays and so reorders packets.
import random
import ./workshop { Weather }

pub type Network<T> {
  weather: Weather,
  rng: random.Rng,
  arriving_at: Map<Int, List<T>> = Map(),
  pub readonly sent: Int = 0,
  pub readonly lost: Int = 0,
}

pub fn Network.new<T>(weather: Weather, take rng: random.Rng) -> Network<T> {
  claim every packet: T { not result.carries(packet) }

  Network { weather, rng }
}

pub fn Network.send<T: Copy>(edit self, take packet: T, now: Int) {
  // It neither makes up a packet nor changes one.
  claim every other: T {
    if @carries(other) { (old self).carries(other) or identical(other, packet) }
  }

  @sent += 1
  if @rng.below(100) < @weather.loss_percent {
    @lost += 1
    return
  }

  if @rng.below(100) < @weather.repeat_percent { @schedule(packet, now) }
  @schedule(packet, now)
}

fn Network.schedule(edit self, take packet: T, now: Int) {
  delay = 1 + @rng.below(@weather.max_delay_seconds)
  @arriving_at.get_or_insert(now + delay, []).push(packet)
}

// Called every second.
pub fn Network.arrivals(edit self, now: Int) -> List<T> {
  claim every packet in result { (old self).carries(packet) }
  claim every packet: T {
    if @carries(packet) { (old self).carries(packet) }
  }

  @arriving_at.swap_remove(now) else []
}

pub spec fn Network.carries<T>(self, packet: T) -> Bool {
  any _, packets in @arriving_at {
    any other in packets { identical(other, packet) }
  }
}
