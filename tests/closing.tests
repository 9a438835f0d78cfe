import wsassembler { Assembler, Status }
import ./client {
  close, declaration, farewell, feed, frame, last, message, ping, pong, reply, text, text_start,
}

test "a closing frame is answered with its own code" {
  code: u16 = each(1000, 1003, 1007, 1014, 3000, 4999)
  var assembler = Assembler(0)
  _ = feed(edit assembler, frame(close, farewell(code, "adiós")), each(1, 100))
  expect assembler.status() == :closed(code)
  expect assembler.close_reason().utf8() == "adiós"
  expect assembler.output() == reply(close, farewell(code))
}

test "one that has no code is answered with none" {
  var assembler = Assembler(0)
  _ = feed(edit assembler, frame(ping, "earlier") + frame(close, ""))
  expect assembler.status() == :closed(1005) and assembler.close_reason().is_empty()
  expect assembler.output() == reply(pong, "earlier") + reply(close, "")
}

test "nothing is delivered or answered after a closing frame" {
  wire = concat([
    frame(text, "before"),
    frame(text_start, "unfin"),
    frame(close, farewell(1001)),
    frame(last, "ished"),
    frame(text, "after"),
    frame(ping, ""),
    frame(close, farewell(1000)),
    [0xff],
  ])

  var assembler = Assembler(100)
  expect feed(edit assembler, wire, each(1..=wire.size)) == [message(:text, "before")]
  expect assembler.status() == :closed(1001)
  expect assembler.output() == reply(close, farewell(1001))
}

test "a code that may not be sent is refused" {
  var assembler = Assembler(0)
  code: u16 = each(0, 999, 1004, 1005, 1006, 1015, 2999, 5000, 65535)
  _ = feed(edit assembler, frame(close, farewell(code, "why")))
  expect assembler.status() == :refused(:bad_close_code) and assembler.close_reason().is_empty()
}

test "of all codes, just those that a client may send close the connection" {
  var accepted = List<Int>()
  for code in 0..65536 {
    var assembler = Assembler(0)
    _ = feed(edit assembler, frame(close, farewell(u16(code))))
    if assembler.status() == :closed(u16(code)) {
      accepted.push(code)
    } else {
      expect assembler.status() == :refused(:bad_close_code)
    }
  }

  assigned: List<Int> = [1000, 1001, 1002, 1003, 1007, 1008, 1009, 1010, 1011, 1012, 1013, 1014]
  expect accepted == assigned + List.filled_by(2000, at => 3000 + at)
}

test "a refusal is answered with the code for its kind, after the replies that were waiting" {
  (wire, status, code) = each(
    (frame(close, [3]), Status.refused(:bad_close_code), u16(1002)),
    (frame(last, ""), Status.refused(:stray_continuation), u16(1002)),
    (frame(text, [0xff]), Status.refused(:invalid_utf8), u16(1007)),
    (frame(close, farewell(1000, [0xc3])), Status.refused(:invalid_utf8), u16(1007)),
    (declaration(text, 11), Status.refused(:too_big), u16(1009)),
  )

  var assembler = Assembler(10)
  expect feed(edit assembler, concat([frame(ping, "a"), wire, frame(ping, "b")])).is_empty()
  expect assembler.status() == status
  expect assembler.output() == reply(pong, "a") + reply(close, farewell(code))
}
