// Writes a server's frames (RFC 6455, section 5.2), which have no mask.

import ./byte_queue { ByteQueue }
import ./frame { Opcode }
import ./message { Kind }

pub type FragmentSize = Int where 1 <= it <= 1 << 56

// How many bytes a message's frames take, with their headers.
pub fn message_size(payload: [u8], fragment_size: FragmentSize) -> Int {
  earlier = max(payload.size - 1, 0) / fragment_size
  last_size = payload.size - earlier * fragment_size
  payload.size + earlier * header_size(fragment_size) + header_size(last_size)
}

pub fn put_message(edit queue: ByteQueue, kind: Kind, payload: [u8], fragment_size: FragmentSize) {
  var opcode: Opcode = if kind is :text { :text } else { :binary }, rest = payload
  while rest.size > fragment_size {
    put_frame(edit queue, opcode.bits, rest[..fragment_size])
    opcode = :continuation
    rest = rest[fragment_size..]
  }

  put_frame(edit queue, frame.final_bit | opcode.bits, rest)
}

pub inline fn put_control(edit queue: ByteQueue, opcode: Opcode, payload: [u8]) {
  proved require payload.size <= frame.max_control_size

  queue.add([frame.final_bit | opcode.bits, u8(payload.size)])
  queue.add(payload)
}

// The size of the first of some frames that were written here, with its header.
pub fn first_frame_size(frames: [u8]) -> Size {
  match frames[1] {
    126 => 4 + Int(frames.load_be16(2))
    127 => 10 + Int(frames.load_be64(2))
    else => 2 + Int(frames[1])
  }
}

fn put_frame(edit queue: ByteQueue, first: u8, payload: [u8]) {
  match header_size(payload.size) {
    2 => queue.add([first, u8(payload.size)])
    4 => {
      queue.add([first, 126])
      queue.add(u16(payload.size).be_bytes())
    }
    else => {
      queue.add([first, 127])
      queue.add(u64(payload.size).be_bytes())
    }
  }

  queue.add(payload)
}

table header_size(payload_size: Size) -> Size {
  0..=125     => 2
  126..=65535 => 4
  else        => 10
}
