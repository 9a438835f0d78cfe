import wsassembler { Assembler }
import ./client { feed, frame, last, message, middle, ping, pong, reply, text, text_start }

test "a ping's reply carries the same bytes" {
  payload = List.filled_by(each(0, 1, 125), at => u8(255 - at))
  var assembler = Assembler(0)
  expect feed(edit assembler, frame(ping, payload), each(1, 200)).is_empty()
  expect assembler.output() == reply(pong, payload)
}

test "pings in the middle of a character don't disturb a message that's at its limit" {
  wire = concat([
    frame(text_start, ['a', 0xe6]),
    frame(ping, [0xff, 0xfe, 0xfd]),
    frame(middle, [0xbc]),
    frame(pong, "unasked"),
    frame(ping, "2"),
    frame(last, [0xa2]),
  ])

  var assembler = Assembler(4)
  expect feed(edit assembler, wire, each(1..=wire.size)) == [message(:text, "a漢")]
  expect assembler.output() == reply(pong, [0xff, 0xfe, 0xfd]) + reply(pong, "2")
}

test "a ping is answered as soon as it's whole, without waiting for the message" {
  wire = frame(text_start, "a") + frame(ping, "now")
  var assembler = Assembler(100)
  _ = feed(edit assembler, wire[..wire.size - 1])
  expect assembler.output().is_empty()
  _ = feed(edit assembler, wire[wire.size - 1..])
  expect assembler.output() == reply(pong, "now")
}

test "messages still arrive while replies wait" {
  var assembler = Assembler(100)
  expect feed(edit assembler, frame(ping, "") + frame(text, "hi")) == [message(:text, "hi")]
}

test "replies leave whole and in order, however little the socket takes" (takes: List<u8>) {
  var assembler = Assembler(0), owed = List<u8>(), sent = List<u8>()
  for number, most in takes {
    _ = feed(edit assembler, frame(ping, "ping {number}"))
    owed += reply(pong, "ping {number}")

    count = min(Int(most % 32), assembler.output().size)
    sent.extend(assembler.output()[..count])
    assembler.consume_output(count)
    expect concat([sent, assembler.output()]) == owed
  }
}
