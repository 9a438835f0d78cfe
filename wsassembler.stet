// Turns the masked, fragmented frames that a WebSocket client sends into whole messages, and
// answers the control frames that come between them.

pub module

must not panic

import ./src/closing
import ./src/frame { Opcode }
import ./src/mask
import ./src/message { Draft }
import ./src/outbox { Outbox }
import ./src/violation

pub type Kind = message.Kind
pub type Violation = violation.Violation

// Once a connection isn't open, its status never changes, and further input is ignored. The output
// then ends with a closing frame, so drain it and close the socket.
pub type Status =
  | open
  // The peer sent a closing frame with this code, which is 1005 if it gave none.
  | closed(u16)
  | refused(Violation)

// The frame whose payload is arriving. `mask` lines up with the next byte.
type Incoming { opcode: Opcode, is_final: Bool, remaining: Size, mask: u32 }

// The receiving side of one connection.
pub type Assembler {
  max_message_size: Size,
  state: Status = :open,
  partial_header: List<u8> = [],
  incoming: Incoming? = none,
  message: Draft = Draft(),
  // A control frame's payload is kept apart from the message that it may interrupt.
  control: List<u8> = [],
  outbox: Outbox = Outbox(),
}
  // There's always room for the rest of the frame that's arriving.
  claim @message.bytes.size <= @max_message_size
  claim if @incoming is some(incoming) {
    if incoming.opcode.is_control {
      @control.size + incoming.remaining <= frame.max_control_size
    } else {
      @message.kind is not none and incoming.remaining <= @max_message_size - @message.bytes.size
    }
  }

// Makes an assembler that refuses any message of more than `max_message_size` bytes.
export fn Assembler.new(max_message_size: Size) -> Assembler { Assembler { max_message_size } }

export fn Assembler.status(self) -> Status { @state }

// Returns the reason in the peer's closing frame, which is UTF-8, or no bytes if there wasn't one.
// It's only lent until the assembler is next changed.
export fn Assembler.close_reason(self) -> [u8] {
  if @state is :closed(_) and @control.size > closing.code_size {
    @control[closing.code_size..]
  } else {
    []
  }
}

// Takes all of the next bytes from the peer, which may be cut anywhere, and calls `on_message` for
// each message that they complete. A payload is only lent until that call returns, and the callback
// mustn't use this assembler.
export fn Assembler.push(edit self, bytes: [u8], on_message: fn(Kind, [u8])) -> Status {
  var at: Size = 0
  while at < bytes.size and @state is :open {
    // Each pass takes some bytes, or finishes a frame.
    decreases (bytes.size - at, if @incoming is none { 0 } else { 1 })

    at += @advance(bytes[at..], on_message) catch violation {
      @end(:refused(violation), violation.close_code)
      break
    }
  }

  @state
}

// Returns the replies that are waiting to be written to the socket. They're only lent until the
// assembler is next changed. They grow by no more than about the bytes that are pushed, so to limit
// them, stop reading from a peer while they're long.
export fn Assembler.output(self) -> [u8] { @outbox.pending() }

// Drops the first `count` bytes of the output, once the socket has taken them.
export fn Assembler.consume_output(edit self, count: Size) {
  require count <= @output().size, "more output was consumed than was waiting"

  @outbox.consume(count)
}

// Reads as much of one header or payload as it can, and returns how many bytes that took.
fn Assembler.advance(edit self, bytes: [u8], on_message: fn(Kind, [u8])) -> Size fails Violation {
  proved require bytes.size > 0

  used = match @incoming {
    none => @read_header(bytes)
    some(incoming) => @read_payload(incoming, bytes)
  }

  if @incoming is some(incoming) and incoming.remaining == 0 {
    @incoming = none
    match incoming.opcode {
      :continuation | :text | :binary => if incoming.is_final { @finish_message(on_message) }
      :ping => @outbox.add(:pong, @control)
      :pong => {}
      :close => @answer_close()
    }
  }

  used
}

// How many more bytes the message may have.
fn Assembler.room(self) -> Size { @max_message_size - @message.bytes.size }

fn Assembler.read_header(edit self, bytes: [u8]) -> Size fails Violation {
  proved require bytes.size > 0
  claim terminates

  is_mid_message = @message.kind is not none
  room = @room()
  if @partial_header.is_empty() and frame.read_header(bytes, is_mid_message, room) is some(header) {
    @begin_frame(header)
    return header.size
  }

  // A header that's split between pushes is gathered a byte at a time, so as to stop at its end.
  @partial_header.push(bytes[0])
  if frame.read_header(@partial_header, is_mid_message, room) is some(header) {
    @partial_header.clear()
    @begin_frame(header)
  }

  1
}

fn Assembler.begin_frame(edit self, header: frame.Header) {
  proved require if header.opcode is :continuation { @message.kind is not none }
  proved require header.payload_size
    <= if header.opcode.is_control { frame.max_control_size } else { @room() }

  frame.Header { opcode, is_final, payload_size, mask: key, .. } = header
  @incoming = Incoming { opcode, is_final, remaining: payload_size, mask: key }
  match opcode {
    :text => @message.begin(:text)
    :binary => @message.begin(:binary)
    :continuation => {}
    :close | :ping | :pong => @control.clear()
  }
}

fn Assembler.read_payload(edit self, incoming: Incoming, bytes: [u8]) -> Size fails Violation {
  proved require @incoming == some(incoming)
  claim terminates

  piece = bytes.first_items(incoming.remaining)
  @incoming = Incoming {
    ..incoming,
    remaining: incoming.remaining - piece.size,
    mask: mask.after(incoming.mask, piece.size),
  }

  if incoming.opcode.is_control {
    mask.append_unmasked(edit @control, piece, incoming.mask)
  } else {
    @message.add(piece, incoming.mask)
  }

  piece.size
}

fn Assembler.finish_message(edit self, on_message: fn(Kind, [u8])) fails Violation {
  proved require @incoming is none and @message.kind is not none

  kind = @message.kind else panic("no message")
  if @message.is_mid_character() { fail :invalid_utf8 }
  on_message(kind, @message.bytes)
  @message.clear()
}

fn Assembler.answer_close(edit self) fails Violation {
  code = closing.read_code(@control)
  @end(:closed(code), code)
}

// Drops any unfinished message, and queues the connection's last frame.
fn Assembler.end(edit self, status: Status, code: u16) {
  @state = status
  @incoming = none
  @message.clear()
  @outbox.add(:close, closing.reply_payload(code))
}
