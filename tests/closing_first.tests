// The daemon closes before the peer does.

import wsassembler { Assembler, Status }
import ./client {
  close, declaration, drain, farewell, feed, frame, hex, last, ping, pong, text, text_start,
}

test "nothing follows the daemon's closing frame, not even a pong or a refusal" {
  var assembler = Assembler(100)
  expect assembler.close(1001, "") == :accepted and assembler.status() == :closing
  start = drain(edit assembler, each(1..=4))
  _ = feed(edit assembler, frame(ping, "p") + hex("81 00"))
  expect assembler.status() == :refused(:unmasked)
  expect start + drain(edit assembler) == hex("88 02 03 e9")
}

test "a ping is answered until the first byte of the closing frame is drained" {
  (drained, expected) = each(
    (0, "8a 01 70 81 01 61 88 02 03 e8"),
    (1, "81 01 61 8a 01 70 88 02 03 e8"),
    (3, "81 01 61 8a 01 70 88 02 03 e8"),
    (4, "81 01 61 88 02 03 e8"),
  )

  var assembler = Assembler(100)
  expect assembler.send(:text, "a") == :accepted
  expect assembler.close(1000, "") == :accepted
  start = drain(edit assembler, drained)
  _ = feed(edit assembler, frame(ping, "p"))
  expect start + drain(edit assembler) == hex(expected)
}

test "the peer's frames are still judged, but no message is delivered, even one that had begun" {
  (wire, status) = each(
    (frame(last, "b") + frame(text, "c"), Status.closing),
    (frame(close, ""), Status.closed(1005)),
    (frame(close, farewell(1005)), Status.refused(:bad_close_code)),
    (frame(text, "c"), Status.refused(:unfinished_message)),
    (frame(last, [0xc3]), Status.refused(:invalid_utf8)),
    (declaration(last, 10), Status.refused(:too_big)),
  )

  var assembler = Assembler(10)
  _ = feed(edit assembler, frame(text_start, "a"))
  expect assembler.close(1000, "ours") == :accepted
  expect feed(edit assembler, wire, each(1, 100)).is_empty()
  expect assembler.status() == status and assembler.close_reason().is_empty()
  expect drain(edit assembler) == hex("88 06 03 e8 6f 75 72 73")
}

test "a closing connection takes nothing more to send, but still hears a pong" {
  var assembler = Assembler(0)
  expect assembler.ping("a") == :accepted
  expect assembler.close(1000, "") == :accepted
  expect assembler.send(:text, "late") == :ended
  expect assembler.ping("b") == :ended
  expect assembler.close(1001, "") == :ended
  expect assembler.is_ping_unanswered()
  _ = feed(edit assembler, frame(pong, "a"))
  expect not assembler.is_ping_unanswered()
  expect drain(edit assembler) == hex("89 01 61 88 02 03 e8")
}

test "an invalid close changes nothing, and a valid one needs no room" {
  var assembler = Assembler.with_settings(0, 1, 0)
  expect assembler.close(each(-1, 0, 1005, 2999, 5000, 65_536 + 1000), "") == :invalid
  expect assembler.close(1000, "a".repeat(124)) == :invalid
  expect assembler.close(1000, [0xc3]) == :invalid
  expect assembler.status() == :open and assembler.waiting_size() == 0
  expect assembler.close(4999, "a".repeat(123)) == :accepted
  expect drain(edit assembler) == concat([hex("88 7d 13 87"), "a".repeat(123)])
}

test "a peer that pings before each drain holds back a message and the closing frame" {
  var assembler = Assembler(100)
  expect assembler.send(:text, "Hi") == :accepted
  expect assembler.close(1008, "") == :accepted
  for _ in 0..3 {
    _ = feed(edit assembler, frame(ping, "p"))
    expect assembler.output() == hex("8a 01 70")
    assembler.consume_output(3)
    expect assembler.waiting_size() == 8
  }

  expect drain(edit assembler) == hex("81 02 48 69 88 02 03 f0")
}
