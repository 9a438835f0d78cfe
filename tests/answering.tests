// The daemon answers a message before the bytes after it are read.

import wsassembler { Assembler, Pushed }
import ./client {
  binary, close, drain, farewell, feed, frame, hex, last, message, ping, text, text_start,
}

test "a push can stop at the last byte of each message, even an empty one" {
  first = concat([frame(text_start, "a"), frame(ping, "1"), frame(last, "")])
  second = frame(ping, "2") + frame(binary, "")
  var assembler = Assembler(100)
  expect assembler.push_until_message(first + second)
    == Pushed { used: first.size, message: message(:text, "a") }
  expect drain(edit assembler) == hex("8a 01 31")
  expect assembler.push_until_message(second + first)
    == Pushed { used: second.size, message: message(:binary, "") }
}

test "with no message it uses all the bytes, so that a daemon's loop ends" {
  late = frame(text, "late")
  wire = each(List<u8>(), frame(text_start, "a"), frame(close, "") + late, frame(last, "") + late)
  var assembler = Assembler(100)
  for _ in 0..2 {
    expect assembler.push_until_message(wire) == Pushed { used: wire.size, message: none }
  }
}

test "an echo goes ahead of the reply to a closing frame in the same push" {
  wire = frame(text, "Hi") + frame(close, farewell(1000))
  var assembler = Assembler(100)
  for piece in wire.chunks(each(1, 100)) {
    var at = 0
    while at < piece.size {
      pushed = assembler.push_until_message(piece[at..])
      at += pushed.used
      if pushed.message is some(said) {
        expect assembler.send(said.kind, said.payload) == :accepted
      }
    }
  }

  expect assembler.status() == :closed(1000)
  expect assembler.send(:text, [each(u8('a'), u8(0xff))]) == :ended
  expect assembler.ping("p".repeat(each(1, 126))) == :ended
  expect assembler.close(each(1000, 1005), "") == :ended
  expect drain(edit assembler) == hex("81 02 48 69 88 02 03 e8")
}

test "a close on being handed a message stops the next one in the same push" {
  wire = concat([frame(text, "a"), frame(text, "b"), frame(ping, "p")])
  var assembler = Assembler(100)
  pushed = assembler.push_until_message(wire)
  expect pushed.message == message(:text, "a")
  expect assembler.send(:text, "No") == :accepted
  expect assembler.close(1008, "spam") == :accepted
  expect assembler.push_until_message(wire[pushed.used..]).message is none
  expect assembler.status() == :closing
  expect drain(edit assembler) == hex("8a 01 70 81 02 4e 6f 88 06 03 f0 73 70 61 6d")

  _ = feed(edit assembler, frame(close, farewell(1000, "ok")))
  expect assembler.status() == :closed(1000) and assembler.close_reason().utf8() == "ok"
  expect assembler.waiting_size() == 0
}
