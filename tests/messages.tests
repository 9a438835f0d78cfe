import wsassembler { Assembler }
import ./client {
  binary, binary_start, declaration, feed, frame, last, message, middle, text, text_start,
}

test "the RFC's masked frame is a message" {
  var assembler = Assembler(100)
  wire: [u8; 11] = [0x81, 0x85, 0x37, 0xfa, 0x21, 0x3d, 0x7f, 0x9f, 0x4d, 0x51, 0x58]
  expect feed(edit assembler, wire) == [message(:text, "Hello")]
  expect assembler.status() == :open
}

test "fragments are joined, however the bytes are cut" {
  wire = concat([
    frame(text_start, "Hel"),
    frame(middle, ""),
    frame(middle, "lo, wor", [1, 2, 3, 4]),
    frame(last, "ld"),
    frame(binary, [0, 255]),
    frame(text, ""),
  ])

  var assembler = Assembler(100)
  expect feed(edit assembler, wire, each(1..=wire.size))
    == [message(:text, "Hello, world"), message(:binary, [0, 255]), message(:text, "")]
}

test "a message waits for its last byte" {
  wire = frame(binary_start, "ab") + frame(last, "cd")
  var assembler = Assembler(100)
  expect feed(edit assembler, wire[..wire.size - 1]).is_empty()
  expect feed(edit assembler, wire[wire.size - 1..]) == [message(:binary, "abcd")]
}

test "sizes at the edge of each form of length arrive whole" {
  payload = List.filled_by(each(125, 126, 65535, 65536), at => u8(at % 251))
  var assembler = Assembler(payload.size)
  wire = frame(binary, payload) + frame(binary, "next")
  expect feed(edit assembler, wire, each(7, 4099, 1 << 20))
    == [message(:binary, payload), message(:binary, "next")]
}

test "the limit is on each message, and may be reached" {
  wire = frame(text_start, "abc") + frame(middle, "de") + frame(last, "")
  var assembler = Assembler(5)
  expect feed(edit assembler, wire + wire) == [message(:text, "abcde"), message(:text, "abcde")]
}

test "a limit of zero allows only empty messages" {
  var assembler = Assembler(0)
  expect feed(edit assembler, frame(text, "") + frame(text, "a")) == [message(:text, "")]
  expect assembler.status() == :refused(:too_big)
}

test "an oversized message is refused at the last byte of the length that shows it" {
  size = each(6, 126, 65536, 1 << 50)
  wire = frame(binary_start, "ab") + frame(middle, "c") + declaration(middle, size)
  var assembler = Assembler(size + 2)
  expect feed(edit assembler, wire[..wire.size - 1], each(1, 100)).is_empty()
  expect assembler.status() == :open
  expect feed(edit assembler, wire[wire.size - 1..]).is_empty()
  expect assembler.status() == :refused(:too_big)
}

test "messages before a refusal are delivered, and none after it" {
  wire = frame(text, "before") + frame(last, "stray") + frame(text, "after")
  var assembler = Assembler(100)
  expect feed(edit assembler, wire, each(1, 100)) == [message(:text, "before")]
  expect assembler.status() == :refused(:stray_continuation)
}

test "a message can't begin inside another" {
  var assembler = Assembler(100)
  expect feed(edit assembler, frame(text_start, "") + frame(text, "b")).is_empty()
  expect assembler.status() == :refused(:unfinished_message)
}
