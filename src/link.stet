// One end of a stream of messages between two nodes. It delivers each message once and in order,
// over a network that loses, repeats and reorders packets. A Link is part of a node's saved state.

// A packet is sent this often, in seconds, while there's something to deliver, and otherwise as a
// sign of life.
const resend_seconds = 2
const heartbeat_seconds = 10

const max_packet_messages = 32

pub data Packet<T> {
  first: Int,  // The position of messages[0] in the sender's stream.
  messages: List<T>,
  received: Int,  // How much of the other stream the sender has received.
}

pub type Link<Out, In> {
  pub readonly confirmed: Int = 0,  // How many of our messages the other end is known to have.
  pub readonly unconfirmed: List<Out> = [],
  pub readonly received: Int = 0,
  next_packet_at: Int = 0,
  pub readonly sent: ProofOnly<List<Out>> = proof_only([]),      // All that it was given to send.
  pub readonly delivered: ProofOnly<List<In>> = proof_only([]),  // All that `receive` returned.
}
  // A message is kept until it's confirmed.
  claim 0 <= @confirmed <= @sent.size and identical(@sent[@confirmed..], @unconfirmed)
  claim @received == @delivered.size

pub fn Link.new<Out, In>() -> Link<Out, In> {
  claim result.is_new()

  Link {}
}

pub fn Link.send(edit self, take message: Out) {
  claim identical(@sent, old @sent + [message]) and identical(@delivered, old @delivered)
  claim @confirmed == old @confirmed

  @sent = proof_only(@sent + [message])
  @unconfirmed.push(message)
  @next_packet_at = 0
}

// Returns a packet if it's time to send one.
pub fn Link.next_packet<Out: Copy, In>(edit self, now: Int) -> Packet<Out>? {
  claim identical(self, Link { ..old self, next_packet_at: @next_packet_at })
  claim if result is some(packet) { packet.is_from(self) }

  // Each packet starts with the oldest message that isn't confirmed.
  claim if result is some(packet) {
    packet.first == @confirmed
      and packet.received == @received
      and packet.messages.is_empty() == @unconfirmed.is_empty()
  }

  if now < @next_packet_at { return none }

  @next_packet_at = now + if @unconfirmed.is_empty() { heartbeat_seconds } else { resend_seconds }
  messages = copy @unconfirmed.first_items(max_packet_messages)
  Packet { first: @confirmed, messages, received: @received }
}

// Returns the messages that are new.
pub fn Link.receive<Out, In: Copy>(edit self, packet: Packet<In>) -> List<In> {
  // Neither end forgets what it has received, so neither can be ahead of the other.
  require packet.first <= @received, packet.received <= @confirmed + @unconfirmed.size

  claim identical(result, packet.news_for(old self)) and identical(@sent, old @sent)
  claim @took(packet, old self)

  // Whichever of the other end's packets this is, however late or often it comes.
  claim every other: Link<In, Out> {
    if are_in_step(old self, other) and packet.is_from(other) { are_in_step(self, other) }
  }

  if packet.received > @confirmed {
    @unconfirmed.remove_range(0, packet.received - @confirmed)
    @confirmed = packet.received
  }

  // Even a repeat is answered, since the last answer may have been lost.
  if not packet.messages.is_empty() { @next_packet_at = 0 }

  seen = @received - packet.first
  if seen >= packet.messages.size { return [] }
  @received = packet.first + packet.messages.size
  @delivered = proof_only(@delivered + packet.messages[seen..])
  copy packet.messages[seen..]
}

// Each end has delivered the start of what the other sent: once, in order and with no gap. And
// neither has dropped a message that the other lacks.
pub spec fn are_in_step<A, B>(a: Link<A, B>, b: Link<B, A>) -> Bool {
  a.delivered.is_prefix_of(b.sent)
    and b.delivered.is_prefix_of(a.sent)
    and a.confirmed <= b.received
    and b.confirmed <= a.received
}

pub spec fn Link.is_new<Out, In>(self) -> Bool { @sent.is_empty() and @delivered.is_empty() }

// Whether this end could have sent the packet, now or at any earlier time.
pub spec fn Packet.is_from<T, In>(self, end: Link<T, In>) -> Bool {
  0 <= @first <= end.confirmed
    and @first + @messages.size <= end.sent.size
    and identical(end.sent[@first..@first + @messages.size], @messages)
    and @received <= end.received
}

// The messages that this end hasn't had yet.
pub spec fn Packet.news_for<T, Out>(self, end: Link<Out, T>) -> [T] {
  @messages[min(max(end.received - @first, 0), @messages.size)..]
}

// Whether this is the earlier end after it received the packet, and perhaps sent more.
pub spec fn Link.took<Out, In>(self, packet: Packet<In>, earlier: Link<Out, In>) -> Bool {
  earlier.sent.is_prefix_of(@sent)
    and identical(@delivered, earlier.delivered + packet.news_for(earlier))
    and @confirmed == max(earlier.confirmed, packet.received)
}

// Whether this is the earlier end, which has received nothing and perhaps sent more.
pub spec fn Link.has_only_sent<Out, In>(self, earlier: Link<Out, In>) -> Bool {
  earlier.sent.is_prefix_of(@sent)
    and identical(@delivered, earlier.delivered)
    and @confirmed == earlier.confirmed
}

// A packet from the other end always meets the conditions of `receive`.
pub proof fn no_packet_is_refused<A, B>(
  sender: Link<A, B>,
  receiver: Link<B, A>,
  packet: Packet<A>,
) {
  require are_in_step(sender, receiver), packet.is_from(sender)
  claim packet.first <= receiver.received and packet.received <= receiver.sent.size
}
