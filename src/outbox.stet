// The queue of replies that wait for the socket.

import ./byte_queue { ByteQueue }
import ./frame { Opcode }

pub type Outbox { replies: ByteQueue = ByteQueue() }

pub fn Outbox.new() -> Outbox { Outbox {} }

pub fn Outbox.pending(self) -> [u8] { @replies.pending() }

// Adds a control frame. A server's frames have no mask.
pub fn Outbox.add(edit self, opcode: Opcode, payload: [u8]) {
  require payload.size <= frame.max_control_size

  @replies.add([frame.final_bit | opcode.bits, u8(payload.size)])
  @replies.add(payload)
}

pub fn Outbox.consume(edit self, count: Size) {
  require count <= @pending().size

  @replies.consume(count)
}
