import wsassembler { Assembler }
import ./client { binary, feed, frame, last, message, middle, text, text_start }

test "fragments and pushes may both cut a character" {
  bytes = "aé漢😀".bytes
  cut = each(0..=10)
  wire = frame(text_start, bytes[..cut]) + frame(middle, "") + frame(last, bytes[cut..])
  var assembler = Assembler(10)
  expect feed(edit assembler, wire + wire, each(1, 3, 100))
    == [message(:text, bytes), message(:text, bytes)]
}

test "text is refused at its first impossible byte, in the middle of a frame" {
  // 0xed 0xa0 can only be the start of a surrogate.
  wire = frame(text, ['o', 'k', 0xed, 0xa0, 0x80, '!'])
  var assembler = Assembler(100)
  expect feed(edit assembler, wire[..9]).is_empty() and assembler.status() == :open
  expect feed(edit assembler, wire[9..10]).is_empty()
  expect assembler.status() == :refused(:invalid_utf8)
}

test "text can't end in the middle of a character" {
  wire = each(frame(text, ['a', 0xc3]), frame(text_start, [0xf0, 0x9f, 0x98]) + frame(last, ""))
  var assembler = Assembler(100)
  expect feed(edit assembler, wire + frame(text, [0xa9])).is_empty()
  expect assembler.status() == :refused(:invalid_utf8)
}

test "a message is checked from its own start" {
  var assembler = Assembler(100)
  expect feed(edit assembler, frame(text, "fine") + frame(text, [0xff, 'a', 'b', 'c', 'd']))
    == [message(:text, "fine")]
  expect assembler.status() == :refused(:invalid_utf8)
}

test "a binary message needn't be UTF-8" {
  var assembler = Assembler(100)
  expect feed(edit assembler, frame(binary, [0xff, 0xc3])) == [message(:binary, [0xff, 0xc3])]
}
