// One end of a stream of messages between two nodes. It delivers each message once and in order,
// over a network that loses, repeats and reorders packets. A Link is part of a node's saved state.

// A packet is sent this often, in seconds, while there's something to deliver, and otherwise as a
// sign of life.
const resend_seconds = 2
const heartbeat_seconds = 10

const max_packet_messages = 32

pub data Packet<T> {
  first: Int,  // The position of messages[0] in the sender's stream.
  messages: List<T>,
  received: Int,  // How much of the other stream the sender has received.
}

pub type Link<Out, In> {
  pub readonly confirmed: Int = 0,  // How many of our messages the other end is known to have.
  pub readonly unconfirmed: List<Out> = [],
  pub readonly received: Int = 0,
  next_packet_at: Int = 0,
}

pub fn Link.new<Out, In>() -> Link<Out, In> { Link {} }

pub fn Link.send(edit self, take message: Out) {
  @unconfirmed.push(message)
  @next_packet_at = 0
}

// Returns a packet if it's time to send one.
pub fn Link.next_packet<Out: Copy, In>(edit self, now: Int) -> Packet<Out>? {
  if now < @next_packet_at { return none }

  @next_packet_at = now + if @unconfirmed.is_empty() { heartbeat_seconds } else { resend_seconds }
  messages = copy @unconfirmed.first_items(max_packet_messages)
  Packet { first: @confirmed, messages, received: @received }
}

// Returns the messages that are new.
pub fn Link.receive<Out, In: Copy>(edit self, packet: Packet<In>) -> List<In> {
  // Neither end forgets what it has received, so neither can be ahead of the other.
  require packet.first <= @received, packet.received <= @confirmed + @unconfirmed.size

  if packet.received > @confirmed {
    @unconfirmed.remove_range(0, packet.received - @confirmed)
    @confirmed = packet.received
  }

  // Even a repeat is answered, since the last answer may have been lost.
  if not packet.messages.is_empty() { @next_packet_at = 0 }

  seen = @received - packet.first
  if seen >= packet.messages.size { return [] }
  @received = packet.first + packet.messages.size
  copy packet.messages[seen..]
}
