// The daemon discards the messages that wait for a slow peer.

import wsassembler { Assembler, Status, default_fragment_size, default_send_limit }
import ./client { close, drain, farewell, feed, frame, hex, last, message, ping, text_start }

test "a discard counts an empty message, and the connection goes on" {
  var assembler = Assembler(0)
  for line in ["Hi", "Yo"] { expect assembler.send(:text, line) == :accepted }
  expect assembler.send(:binary, "") == :accepted and assembler.waiting_size() == 10
  expect assembler.discard_messages() == 3
  expect assembler.waiting_size() == 0 and assembler.status() == :open
  expect assembler.discard_messages() == 0
  expect assembler.send(:text, "A") == :accepted
  expect drain(edit assembler) == hex("81 01 41")
}

test "a discard counts messages and not frames" {
  var assembler = Assembler.with_settings(0, 2, default_send_limit)
  for line in ["Hello", "Hi"] { expect assembler.send(:text, line) == :accepted }
  expect assembler.waiting_size() == 15
  expect assembler.discard_messages() == 2 and assembler.waiting_size() == 0
}

test "a message that has left isn't counted" {
  var assembler = Assembler(0)
  expect assembler.send(:text, "Hi") == :accepted
  start = drain(edit assembler, 4)
  expect assembler.send(:text, "Yo") == :accepted
  expect assembler.discard_messages() == 1
  expect start + drain(edit assembler) == hex("81 02 48 69")
}

test "a discard makes room at once" {
  var assembler = Assembler.with_settings(0, default_fragment_size, 10)
  expect assembler.send(:text, "Hello") == :accepted
  expect assembler.send(:text, "Hi") == :full
  expect assembler.discard_messages() == 1
  expect assembler.send(:text, "12345678") == :accepted and assembler.waiting_size() == 10
}

test "pings and pongs stay in their order, and the ping stays unanswered" {
  var assembler = Assembler(0)
  expect assembler.send(:text, "Hi") == :accepted
  _ = feed(edit assembler, frame(ping, "p"))
  expect assembler.ping("q") == :accepted
  expect assembler.send(:text, "Yo") == :accepted
  expect assembler.discard_messages() == 2
  expect drain(edit assembler) == hex("8a 01 70 89 01 71") and assembler.is_ping_unanswered()
}

test "the daemon's closing frame stays, and a pong still goes ahead of it" {
  closes_first = each(true, false)
  var assembler = Assembler(0)
  expect assembler.send(:text, "Hi") == :accepted
  if closes_first { expect assembler.close(1008, "") == :accepted }
  expect assembler.discard_messages() == 1
  if not closes_first { expect assembler.close(1008, "") == :accepted }
  expect assembler.status() == :closing
  _ = feed(edit assembler, frame(ping, "p"))
  expect drain(edit assembler) == hex("8a 01 70 88 02 03 f0")
}

test "a discard works once the peer has closed or been refused" {
  (wire, closing, status) = each(
    (frame(close, farewell(1000)), "88 02 03 e8", Status.closed(1000)),
    (hex("81 00"), "88 02 03 ea", Status.refused(:unmasked)),
  )

  var assembler = Assembler(0)
  expect assembler.send(:text, "Hi") == :accepted
  _ = feed(edit assembler, wire)
  expect assembler.discard_messages() == 1
  expect drain(edit assembler) == hex(closing) and assembler.status() == status
}

test "a discard leaves alone the message that's arriving" {
  var assembler = Assembler(100)
  expect feed(edit assembler, frame(text_start, "He")).is_empty()
  expect assembler.send(:text, "Hi") == :accepted
  expect assembler.discard_messages() == 1
  expect feed(edit assembler, frame(last, "llo")) == [message(:text, "Hello")]
  expect assembler.waiting_size() == 0
}

test "a message that has begun to leave stays whole, even between its fragments" {
  var assembler = Assembler.with_settings(0, 2, default_send_limit)
  for line in ["Hello", "Later"] { expect assembler.send(:text, line) == :accepted }
  start = drain(edit assembler, each(1..=11))
  expect assembler.discard_messages() == 1
  expect assembler.discard_messages() == 0
  expect assembler.send(:text, "A") == :accepted
  expect start + drain(edit assembler) == hex("01 02 48 65 00 02 6c 6c 80 01 6f 81 01 41")
}

test "a closing frame that has begun to leave stays, and nothing follows it" {
  var assembler = Assembler(0)
  expect assembler.close(1008, "") == :accepted
  start = drain(edit assembler, each(1..=4))
  expect assembler.discard_messages() == 0
  _ = feed(edit assembler, frame(ping, "p"))
  expect start + drain(edit assembler) == hex("88 02 03 f0")
}

test "a discard finds the frames whatever their lengths, and whatever their payloads look like" {
  payload = List.filled(each(0, 125, 126, 65_535, 65_536, 140_000), u8(each(0x00, 0x88)))
  var assembler = Assembler.with_settings(0, 65_536, default_send_limit)
  expect assembler.send(:binary, payload) == :accepted
  first = copy assembler.output()
  others = each(1, 3)
  for _ in 0..others {
    expect assembler.send(:binary, payload.first_items(65_536)) == :accepted
  }

  expect assembler.close(1008, "") == :accepted

  start = drain(edit assembler, 1)
  expect assembler.discard_messages() == others
  expect start + drain(edit assembler) == first + hex("88 02 03 f0")
}
