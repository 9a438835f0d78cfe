// The queue of replies that wait for the socket.

import ./buffer
import ./frame { Opcode }

pub type Outbox { bytes: List<u8> = [], sent: Size = 0 }
  claim @sent <= @bytes.size

pub fn Outbox.new() -> Outbox { Outbox {} }

pub fn Outbox.pending(self) -> [u8] { @bytes[@sent..] }

// Adds a control frame. A server's frames have no mask.
pub fn Outbox.add(edit self, opcode: Opcode, payload: [u8]) {
  require payload.size <= frame.max_control_size

  @bytes.extend([frame.final_bit | opcode.bits, u8(payload.size)])
  @bytes.extend(payload)
}

pub fn Outbox.consume(edit self, count: Size) {
  require count <= @pending().size

  // What's left is only moved once more than that has been sent, so even a drain of one byte at a
  // time takes linear time.
  @sent += count
  left = @bytes.size - @sent
  if @sent <= left { return }
  if left == 0 { buffer.empty(edit @bytes) } else { @bytes = copy @bytes[@sent..] }
  @sent = 0
}
