// A strict client that reads all of the daemon's output, for claims about what leaves. None of this
// is built. It calls none of the library's code, and has to stay that way.

part proofs/listener

import ./message { Kind }
import ./rfc { Message }

pub spec data Heard {
  messages: [Message] = [],
  // The message so far, whose kind is none between messages.
  kind: Kind? = none,
  partial: [u8] = [],
  // These two hold whole frames.
  pings_and_pongs: [u8] = [],
  closing: [u8] = [],
}

pub spec data Frame { first: u8, payload: [u8], size: Int }

// This is none if the bytes stop inside a frame, break the RFC's framing or follow a closing frame.
pub spec fn Heard.hear(self, bytes: [u8]) -> Heard? {
  opaque

  decreases bytes.size

  if bytes.size == 0 { return self }
  frame = try first_frame(bytes)
  (try @with_frame(frame.first, frame.payload)).hear(bytes[frame.size..])
}

pub spec fn Heard.with_frame(self, first: u8, payload: [u8]) -> Heard? {
  if @closing.size > 0 { return none }
  if first is 0x88..=0x8a {
    if payload.size > 125 { return none }
    whole = [first, u8(payload.size)] + payload
    if first == 0x88 { return Heard { ..self, closing: whole } }
    return Heard { ..self, pings_and_pongs: @pings_and_pongs + whole }
  }

  kind: Kind = match first % 128 {
    0 => try @kind
    1 if @kind is none => :text
    2 if @kind is none => :binary
    else => return none
  }

  if first < 128 { return Heard { ..self, kind, partial: @partial + payload } }
  finished = Message { kind, payload: @partial + payload }
  Heard { ..self, messages: @messages + [finished], kind: none, partial: [] }
}

// The whole frame that the bytes begin with, if it has no mask and the shortest length.
pub spec fn first_frame(bytes: [u8]) -> Frame? {
  opaque

  claim if result is some(frame) { 2 <= frame.size <= bytes.size }

  if bytes.size < 2 or bytes[1] >= 128 { return none }
  short = Int(bytes[1])
  (at, least) = if short < 126 { (2, 0) } else if short == 126 { (4, 126) } else { (10, 65536) }
  if bytes.size < at { return none }
  length = if short < 126 { short } else { big_endian(bytes[2..at]) }
  if length < least or bytes.size < at + length { return none }
  Frame { first: bytes[0], payload: bytes[at..at + length], size: at + length }
}

// True if the bytes are whole frames, of which none is a ping or a pong.
pub spec fn is_ordinary(bytes: [u8]) -> Bool {
  opaque

  decreases bytes.size

  if bytes.size == 0 { return true }
  frame = first_frame(bytes) else return false
  frame.first is not 0x89 | 0x8a and is_ordinary(bytes[frame.size..])
}

// True if this is heard of `front + back`, and a ping or a pong would be in its place between them.
pub spec fn Heard.comes_of(self, front: [u8], back: [u8]) -> Bool {
  opaque
  Heard {}.hear(front) is some(so_far) and so_far.hear(back) == some(self) and is_ordinary(back)
}

// How many messages the frames begin, whether or not they finish them.
pub spec fn begun_count(bytes: [u8]) -> Int? {
  heard = try Heard {}.hear(bytes)
  heard.messages.size + if heard.kind is none { 0 } else { 1 }
}

// The size of the continuation frames at the start.
pub spec fn continuations_size(bytes: [u8]) -> Int {
  opaque

  decreases bytes.size
  claim 0 <= result <= bytes.size

  frame = first_frame(bytes) else return 0
  if frame.first % 128 == 0 { frame.size + continuations_size(bytes[frame.size..]) } else { 0 }
}

pub spec data Run { size: Int, final_frames: Int }

// Measures the frames that come before any closing frame.
pub spec fn before_closing(bytes: [u8]) -> Run {
  opaque

  decreases bytes.size
  claim 0 <= result.final_frames <= result.size <= bytes.size

  frame = first_frame(bytes) else return Run { size: 0, final_frames: 0 }
  if frame.first % 128 == 8 { return Run { size: 0, final_frames: 0 } }
  rest = before_closing(bytes[frame.size..])
  Run { size: frame.size + rest.size, final_frames: frame.first / 128 + rest.final_frames }
}
