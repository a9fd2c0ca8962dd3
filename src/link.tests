// A packet stays in flight after it's delivered, so it can arrive again, late or never.
type Step = send | transmit | deliver(u8) | answer(u8)

test "messages arrive once and in order, whatever happens to the packets" (steps: List<Step>) {
  var sender = Link.new<Int, Int>(), receiver = Link.new<Int, Int>()
  var packets = List<Packet<Int>>(), answers = List<Packet<Int>>()
  var sent = List<Int>(), arrived = List<Int>(), now = 0
  for step in steps {
    now += 10
    match step {
      :send => {
        sender.send(now)
        sent.push(now)
      }
      :transmit => {
        if sender.next_packet(now) is some(packet) { packets.push(packet) }
        if receiver.next_packet(now) is some(packet) { answers.push(packet) }
      }
      :deliver(pick) => if not packets.is_empty() {
        arrived.append(receiver.receive(packets[Int(pick) % packets.size]))
      }
      :answer(pick) => if not answers.is_empty() {
        expect sender.receive(answers[Int(pick) % answers.size]).is_empty()
      }
    }

    expect arrived == sent.first_items(arrived.size)
  }

  // Once the network works, the rest arrives.
  for _ in 0..=steps.size {
    now += 10
    if sender.next_packet(now) is some(packet) { arrived.append(receiver.receive(packet)) }
    if receiver.next_packet(now) is some(packet) { _ = sender.receive(packet) }
  }

  expect arrived == sent and sender.unconfirmed.is_empty()
}

test "a long backlog is sent in several packets, and repeated until it's confirmed" {
  var sender = Link.new<Int, Int>(), receiver = Link.new<Int, Int>()
  for number in 0..40 { sender.send(number) }
  _lost = sender.next_packet(0)
  expect sender.next_packet(1) is none

  expect receiver.receive(sender.next_packet(2) else panic("a repeat")).size == 32
  _ = sender.receive(receiver.next_packet(2) else panic("an answer"))
  expect receiver.receive(sender.next_packet(4) else panic("the rest")).size == 8
}
