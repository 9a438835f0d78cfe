// Tries every size in a range, since a drawn one seldom lands on a buffer's edge.

import wsassembler { Assembler }
import ./client {
  binary, binary_start, close, feed, frame, last, message, ping, pong, reply, text, text_start,
}

// This is a little over the most that an idle connection's buffers keep.
const large = 4200

// Its period is a prime, so a byte that's out of place shows.
fn pattern(size: Size) -> List<u8> { List.filled_by(size, at => u8(' ' + at % 89)) }

test "a message of every size is delivered" {
  longest = pattern(large)
  var assembler = Assembler(large)
  for size in 0..=large {
    payload = longest[..size]
    expect feed(edit assembler, frame(text, payload)) == [message(:text, payload)]
  }
}

test "the mask stays in step after a piece of every size" {
  payload = pattern(large)
  wire = frame(binary, payload)
  var assembler = Assembler(large)
  for cut in 0..wire.size {
    expect feed(edit assembler, wire[..cut]).is_empty()
    expect feed(edit assembler, wire[cut..]) == [message(:binary, payload)]
  }
}

test "a ping or a pong of every size leaves a message alone, even if its header is cut" {
  start = pattern(each(1, large))
  (first, piece_size) = (each(ping, pong), each(1, 200))
  for size in 0..=125 {
    var assembler = Assembler(start.size + 1)
    expect feed(edit assembler, frame(binary_start, start)).is_empty()
    expect feed(edit assembler, frame(first, pattern(size)), piece_size).is_empty()
    expect feed(edit assembler, frame(last, "!")) == [message(:binary, concat([start, "!"]))]
    expect assembler.output() == if first == ping { reply(pong, pattern(size)) } else { [] }
  }
}

test "nothing is delivered after a closing frame of any size" {
  code = u16(1000).be_bytes()
  for size in 0..=123 {
    wire = concat([
      frame(text_start, "unfin"),
      frame(close, concat([code, pattern(size)])),
      frame(last, "ished"),
    ])

    var assembler = Assembler(100)
    expect feed(edit assembler, wire).is_empty()
    expect assembler.status() == :closed(1000) and assembler.close_reason() == pattern(size)
    expect assembler.output() == reply(close, code)
  }
}
