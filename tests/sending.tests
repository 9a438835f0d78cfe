import wsassembler { Assembler, default_fragment_size, default_send_limit }
import ./client { close, drain, farewell, feed, frame, hex, last, ping }

fn zeros(size: Size) -> List<u8> { List.filled(size, u8(0)) }

test "a short message is one frame, and so is an empty one" {
  var assembler = Assembler(0)
  expect assembler.send(:text, "Hi") == :accepted
  expect assembler.send(:binary, "") == :accepted
  expect assembler.output() == hex("81 02 48 69 82 00")
}

test "a length has its shortest form" {
  (size, header) = each(
    (125, "82 7d"),
    (126, "82 7e 00 7e"),
    (65_535, "82 7e ff ff"),
    (65_536, "82 7f 00 00 00 00 00 01 00 00"),
  )

  var assembler = Assembler.with_settings(0, each(65_536, 1 << 56), 1 << 56)
  expect assembler.send(:binary, zeros(size)) == :accepted
  expect drain(edit assembler) == hex(header) + zeros(size)
}

test "a message of twice the usual fragment size is just two frames" {
  var assembler = Assembler(0)
  expect assembler.send(:binary, zeros(32_768)) == :accepted
  expect drain(edit assembler)
    == concat([hex("02 7e 40 00"), zeros(16_384), hex("80 7e 40 00"), zeros(16_384)])
}

test "a fragment may end inside a character" {
  var assembler = Assembler.with_settings(0, 2, default_send_limit)
  expect assembler.send(:text, "漢") == :accepted
  expect drain(edit assembler) == hex("01 02 e6 bc 80 01 a2")
}

test "a message is turned down for the first reason that applies, but a reply never is" {
  var assembler = Assembler.with_settings(0, default_fragment_size, 10)
  expect assembler.send(:text, "Hello") == :accepted and assembler.waiting_size() == 7
  expect assembler.send(:text, "Hi") == :full
  expect assembler.send(:text, "A") == :accepted and assembler.waiting_size() == 10
  expect assembler.send(:text, "123456789") == :too_big
  expect assembler.send(:text, List.filled(9, u8(0xff))) == :invalid
  _ = feed(edit assembler, frame(ping, "p"))
  expect assembler.waiting_size() == 13
  expect drain(edit assembler, 7) == hex("8a 01 70 81 05 48 65")
  expect assembler.send(:text, "Hi") == :accepted
  expect drain(edit assembler) == hex("6c 6c 6f 81 01 41 81 02 48 69")
}

test "every header counts toward the send limit, which may be reached" {
  payload = zeros(each(0, 1, 125, 126, 251, 252, 65_536, 65_662))
  fragment_size = each(1, 125, 126, 65_535, 65_536)
  var roomy = Assembler.with_settings(0, fragment_size, default_send_limit)
  expect roomy.send(:binary, payload) == :accepted
  size = drain(edit roomy).size

  var exact = Assembler.with_settings(0, fragment_size, size)
  var short = Assembler.with_settings(0, fragment_size, size - 1)
  expect exact.send(:binary, payload) == :accepted
  expect short.send(:binary, payload) == :too_big and short.waiting_size() == 0
}

test "the usual send limit is 4 MiB" {
  largest = 4 * 1024 * 1024 - 256 * 4
  var assembler = Assembler(0)
  expect assembler.send(:binary, zeros(largest + 1)) == :too_big
  expect assembler.send(:binary, zeros(largest)) == :accepted
  expect assembler.send(:binary, "") == :full
}

test "a pong waits for just the frame that's partly drained, whatever the form of its length" {
  payload = zeros(each(0, 125, 126, 65_535, 65_536))
  var assembler = Assembler.with_settings(0, 65_536, default_send_limit)
  for _ in 0..3 { expect assembler.send(:binary, payload) == :accepted }
  frames = copy assembler.output()
  size = frames.size / 3

  start = drain(edit assembler, each(size + 1, 2 * size - 1, 2 * size))
  _ = feed(edit assembler, frame(ping, "p"))
  expect start + drain(edit assembler)
    == concat([frames[..2 * size], hex("8a 01 70"), frames[2 * size..]])
}

test "the closing frame goes after every accepted message, whatever caused it" {
  (wire, closing) =
    each((frame(close, farewell(1000)), "88 02 03 e8"), (frame(last, ""), "88 02 03 ea"))

  var assembler = Assembler.with_settings(0, 1, default_send_limit)
  expect assembler.send(:text, "Hi") == :accepted
  _ = feed(edit assembler, frame(ping, "p") + wire)
  expect assembler.send(:text, [0xff]) == :ended
  expect drain(edit assembler) == hex("8a 01 70 01 01 48 80 01 69 {closing}")
}
