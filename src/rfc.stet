// What RFC 6455, SPEC.md and NOTES.md ask of a reader, for claims to compare the code with. None of
// this is built. It calls none of the library's code, and has to stay that way.

part proofs/rfc

import ../wsassembler { Kind, Status }
import ./utf8
import ./violation { Violation }

// All that a connection has to remember.
pub spec data Reader {
  limit: Int,
  status: Status = :open,
  partial_header: [u8] = [],
  frame: Frame? = none,
  // The message so far, whose kind is none between messages.
  kind: Kind? = none,
  message: [u8] = [],
  // The payload of the latest control frame.
  control: [u8] = [],
  close_reason: [u8] = [],
  // The payload of the daemon's latest ping, until it's answered.
  unanswered_ping: [u8]? = none,
  // True if the status is closing, and some of the closing frame has been drained.
  is_sealed: Bool = false,
}

pub spec fn Reader.is_reading(self) -> Bool { @status is :open | :closing }

// A frame whose payload is arriving. `key[0]` goes with its next byte.
pub spec data Frame { opcode: u8, is_final: Bool, remaining: Int, key: [u8; 4] }

pub spec data Header { frame: Frame, size: Int }

pub spec data Message { kind: Kind, payload: [u8] }

// What some bytes lead to. `pongs` and `closing` are the frames that are sent in reply.
pub spec data Outcome {
  reader: Reader,
  messages: [Message] = [],
  pongs: [u8] = [],
  closing: [u8] = [],
}

pub spec fn Outcome.then(self, next: Outcome) -> Outcome {
  Outcome {
    reader: next.reader,
    messages: @messages + next.messages,
    pongs: @pongs + next.pongs,
    closing: @closing + next.closing,
  }
}

// What's left once the first messages have been delivered, or none if there aren't so many.
pub spec fn Outcome.after(self, delivered: Int) -> Outcome? {
  if 0 <= delivered <= @messages.size {
    Outcome { ..self, messages: @messages[delivered..] }
  } else {
    none
  }
}

pub spec fn Outcome.has_message_at(self, at: Int, kind: Kind, payload: [u8]) -> Bool {
  @messages.get(at) == Message { kind, payload }
}

// Reads a byte at a time, so it can't matter how the bytes were cut.
pub spec fn Reader.read(self, bytes: [u8]) -> Outcome {
  opaque
  last = bytes.last() else return Outcome { reader: self }
  before = @read(bytes[..bytes.size - 1])
  before.then(before.reader.step([last]))
}

// `read` gives this one byte. proofs/rfc.stet shows when several can be taken at once.
pub spec fn Reader.step(self, bytes: [u8]) -> Outcome {
  if not @is_reading() { return Outcome { reader: self } }
  @with_bytes(bytes).finish_any_frame() catch violation { @refusal(violation) }
}

pub spec fn Reader.with_bytes(self, bytes: [u8]) -> Reader fails Violation {
  if @frame is some(frame) { @with_payload(frame, bytes) } else { @with_header(bytes) }
}

pub spec fn Reader.next_header(self, bytes: [u8]) -> Header? fails Violation {
  header(@partial_header + bytes, @kind is not none, @limit - @message.size)
}

pub spec fn Reader.with_header(self, bytes: [u8]) -> Reader fails Violation {
  found = @next_header(bytes) else return Reader { ..self, partial_header: @partial_header + bytes }
  begun = Reader { ..self, partial_header: [], frame: found.frame }
  match found.frame.opcode {
    0 => begun
    1 => Reader { ..begun, kind: :text }
    2 => Reader { ..begun, kind: :binary }
    else => Reader { ..begun, control: [] }
  }
}

pub spec fn Reader.with_payload(self, frame: Frame, bytes: [u8]) -> Reader fails Violation {
  rest = Frame {
    ..frame,
    remaining: frame.remaining - bytes.size,
    key: turned(frame.key, bytes.size),
  }

  payload = masked(bytes, frame.key)
  if frame.opcode >= 8 {
    return Reader { ..self, frame: rest, control: @control + payload }
  }

  if @kind is some(:text) and not utf8.can_become_text(@message + payload) { fail :invalid_utf8 }
  Reader { ..self, frame: rest, message: @message + payload }
}

// Masking and unmasking are the same (section 5.3).
pub spec fn masked(bytes: [u8], key: [u8; 4]) -> [u8] {
  range_list(0, bytes.size).map(i => bytes[i] ^ key[i % 4])
}

pub spec fn turned(key: [u8; 4], count: Int) -> [u8; 4] {
  require count >= 0

  [key[count % 4], key[(count + 1) % 4], key[(count + 2) % 4], key[(count + 3) % 4]]
}

pub spec fn Reader.finish_any_frame(self) -> Outcome fails Violation {
  frame = @frame else return Outcome { reader: self }
  if frame.remaining != 0 { return Outcome { reader: self } }
  between = Reader { ..self, frame: none }
  match frame.opcode {
    8 => @closure(@control)
    9 if @is_sealed => Outcome { reader: between }
    9 => Outcome { reader: between, pongs: [0x8a, u8.wrap(@control.size)] + @control }
    10 if @unanswered_ping == some(@control) => Outcome {
      reader: Reader { ..between, unanswered_ping: none },
    }
    10 => Outcome { reader: between }
    else => if frame.is_final { between.finish_message() } else { Outcome { reader: between } }
  }
}

pub spec fn Reader.finish_message(self) -> Outcome fails Violation {
  kind = @kind else return Outcome { reader: self }
  if kind is :text and not is_utf8(@message) { fail :invalid_utf8 }
  Outcome {
    reader: Reader { ..self, kind: none, message: [] },
    messages: if @status is :open { [Message { kind, payload: @message }] } else { [] },
  }
}

pub spec fn Reader.closure(self, payload: [u8]) -> Outcome fails Violation {
  status = Status.closed(close_code(payload))
  if payload.size == 0 { return @ending(status, [], [0x88, 0]) }
  @ending(status, payload[2..], [0x88, 2, payload[0], payload[1]])
}

pub spec fn Reader.refusal(self, violation: Violation) -> Outcome {
  code = match violation {
    :too_big => 1009
    :invalid_utf8 => 1007
    else => 1002
  }

  @ending(:refused(violation), [], [0x88, 2, u8(code / 256), u8(code % 256)])
}

// There's no reply if the daemon closed first.
spec fn Reader.ending(self, status: Status, close_reason: [u8], reply: [u8]) -> Outcome {
  Outcome {
    reader: Reader { limit: @limit, status, close_reason, unanswered_ping: @unanswered_ping },
    closing: if @status is :open { reply } else { [] },
  }
}

// The header that the bytes begin with (section 5.2), or none if it isn't all there yet.
pub spec fn header(bytes: [u8], is_mid_message: Bool, room: Int) -> Header? fails Violation {
  if bytes.size < 1 { return none }
  (is_final, opcode) = (bytes[0] >= 128, bytes[0] % 16)
  if bytes[0] % 128 >= 16 { fail :reserved_bits }
  if opcode is 3..=7 | 11..=15 { fail :unknown_opcode }
  if opcode >= 8 and not is_final { fail :fragmented_control }
  if opcode == 0 and not is_mid_message { fail :stray_continuation }
  if opcode is 1 | 2 and is_mid_message { fail :unfinished_message }

  if bytes.size < 2 { return none }
  if bytes[1] < 128 { fail :unmasked }
  short = Int(bytes[1]) - 128
  if opcode >= 8 and short > 125 { fail :long_control }

  (at, least) = if short < 126 { (2, 0) } else if short == 126 { (4, 126) } else { (10, 65536) }
  if bytes.size < at { return none }
  length = if short < 126 { short } else { big_endian(bytes[2..at]) }
  if length < least or length >= 1 << 63 { fail :bad_length }
  if opcode < 8 and length > room { fail :too_big }

  if bytes.size < at + 4 { return none }
  key = [bytes[at], bytes[at + 1], bytes[at + 2], bytes[at + 3]]
  Header { frame: Frame { opcode, is_final, remaining: length, key }, size: at + 4 }
}

// The code in a closing frame's payload (sections 5.5.1 and 7.4).
pub spec fn close_code(payload: [u8]) -> u16 fails Violation {
  if payload.size == 0 { return 1005 }
  if payload.size == 1 { fail :bad_close_code }
  code = u16(payload[0]) * 256 + u16(payload[1])
  if code < 1000 or 1004 <= code <= 1006 or 1015 <= code < 3000 or code >= 5000 {
    fail :bad_close_code
  }

  if not is_utf8(payload[2..]) { fail :invalid_utf8 }
  code
}
