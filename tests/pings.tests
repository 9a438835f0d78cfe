import wsassembler { Assembler, default_send_limit }
import ./client {
  close, drain, farewell, feed, frame, hex, last, message, middle, ping, pong, reply, text,
  text_start,
}

test "a ping's reply carries the same bytes" {
  payload = List.filled_by(each(0, 1, 125), at => u8(255 - at))
  var assembler = Assembler(0)
  expect feed(edit assembler, frame(ping, payload), each(1, 200)).is_empty()
  expect assembler.output() == reply(pong, payload)
}

test "pings in the middle of a character don't disturb a message that's at its limit" {
  wire = concat([
    frame(text_start, ['a', 0xe6]),
    frame(ping, [0xff, 0xfe, 0xfd]),
    frame(middle, [0xbc]),
    frame(pong, "unasked"),
    frame(ping, "2"),
    frame(last, [0xa2]),
  ])

  var assembler = Assembler(4)
  expect feed(edit assembler, wire, each(1..=wire.size)) == [message(:text, "a漢")]
  expect assembler.output() == reply(pong, [0xff, 0xfe, 0xfd]) + reply(pong, "2")
}

test "a ping is answered as soon as it's whole, without waiting for the message" {
  wire = frame(text_start, "a") + frame(ping, "now")
  var assembler = Assembler(100)
  _ = feed(edit assembler, wire[..wire.size - 1])
  expect assembler.output().is_empty()
  _ = feed(edit assembler, wire[wire.size - 1..])
  expect assembler.output() == reply(pong, "now")
}

test "messages still arrive while replies wait" {
  var assembler = Assembler(100)
  expect feed(edit assembler, frame(ping, "") + frame(text, "hi")) == [message(:text, "hi")]
}

test "replies leave whole and in order, however little the socket takes" (takes: List<u8>) {
  var assembler = Assembler(0), owed = List<u8>(), sent = List<u8>()
  for number, most in takes {
    _ = feed(edit assembler, frame(ping, "ping {number}"))
    owed += reply(pong, "ping {number}")

    count = min(Int(most % 32), assembler.output().size)
    sent.extend(assembler.output()[..count])
    assembler.consume_output(count)
    expect concat([sent, assembler.output()]) == owed
  }
}

test "pings and pongs go after a frame that's partly drained, and ahead of the others" {
  (drained, expected) = each(
    (0, "8a 01 70 89 01 71 01 02 48 65 00 02 6c 6c 80 01 6f"),
    (1, "01 02 48 65 8a 01 70 89 01 71 00 02 6c 6c 80 01 6f"),
    (4, "01 02 48 65 8a 01 70 89 01 71 00 02 6c 6c 80 01 6f"),
    (5, "01 02 48 65 00 02 6c 6c 8a 01 70 89 01 71 80 01 6f"),
  )

  var assembler = Assembler.with_settings(0, 2, default_send_limit)
  expect assembler.send(:text, "Hello") == :accepted
  start = drain(edit assembler, drained)
  _ = feed(edit assembler, frame(ping, "p"))
  expect assembler.ping("q") == :accepted
  expect start + drain(edit assembler) == hex(expected)
}

test "only a pong with the latest ping's bytes answers it" {
  var assembler = Assembler(100)
  expect not assembler.is_ping_unanswered()
  expect assembler.ping("a") == :accepted
  expect assembler.ping("b") == :accepted
  expect drain(edit assembler) == hex("89 01 61 89 01 62")
  _ = feed(edit assembler, frame(pong, each("a", "", "bb")) + frame(ping, "b"))
  expect assembler.is_ping_unanswered()

  wire = concat([frame(text_start, "He"), frame(pong, "b"), frame(last, "llo")])
  expect feed(edit assembler, wire) == [message(:text, "Hello")]
  expect not assembler.is_ping_unanswered()
}

test "a pong answers a ping just if its last byte comes afterward" {
  payload = each("", "p")
  wire = frame(pong, payload)
  cut = each(0..=wire.size)
  var assembler = Assembler(0)
  _ = feed(edit assembler, wire[..cut])
  expect assembler.ping(payload) == :accepted
  _ = feed(edit assembler, wire[cut..])
  expect assembler.is_ping_unanswered() == (cut == wire.size)
}

test "a pong that follows the peer's closing frame answers nothing" {
  var assembler = Assembler(100)
  expect assembler.ping("a") == :accepted
  _ = feed(edit assembler, frame(close, farewell(1000)) + frame(pong, "a"))
  expect assembler.status() == :closed(1000) and assembler.is_ping_unanswered()
  expect assembler.output() == hex("89 01 61 88 02 03 e8")
}

test "a ping may have 125 bytes whatever the send limit, and a longer one changes nothing" {
  long = "p".repeat(126)
  var assembler = Assembler.with_settings(0, 1, 0)
  expect assembler.ping(long) == :invalid and not assembler.is_ping_unanswered()
  expect assembler.status() == :open and assembler.waiting_size() == 0

  expect assembler.ping(long.bytes[..125]) == :accepted
  expect assembler.ping(long) == :invalid
  expect drain(edit assembler) == reply(ping, long.bytes[..125])
  _ = feed(edit assembler, frame(pong, long.bytes[..125]) + frame(close, ""))
  expect assembler.ping("") == :ended and not assembler.is_ping_unanswered()
}
