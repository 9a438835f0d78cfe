// Writes a server's frames (RFC 6455, section 5.2), which have no mask.

part proofs/wire

import ./byte_queue { ByteQueue }
import ./frame { Opcode }
import ./listener { Heard }
import ./message { Kind }
import ./rfc

pub type FragmentSize = Int where 1 <= it <= 1 << 56

pub spec fn framed(first: u8, payload: [u8]) -> [u8] {
  opaque
  if payload.size < 126 { return [first, u8(payload.size)] + payload }
  if payload.size < 65536 {
    [first, 126] + big_endian_bytes(payload.size, 2) + payload
  } else {
    [first, 127] + big_endian_bytes(payload.size, 8) + payload
  }
}

// A message's frames, of which the first has this opcode, and all but the last have this size.
pub spec fn fragments(opcode: u8, payload: [u8], size: FragmentSize) -> [u8] {
  opaque

  decreases payload.size

  if payload.size <= size { return framed(u8.wrap(128 + opcode), payload) }
  framed(opcode, payload[..size]) + fragments(0, payload[size..], size)
}

pub spec fn opcode_of(kind: Kind) -> u8 {
  if kind is :text { 1 } else { 2 }
}

// How many bytes a message's frames take, with their headers.
pub fn message_size(payload: [u8], fragment_size: FragmentSize) -> Int {
  claim every opcode: u8 { result == fragments(opcode, payload, fragment_size).size }

  earlier = max(payload.size - 1, 0) / fragment_size
  last_size = payload.size - earlier * fragment_size
  size = payload.size + earlier * header_size(fragment_size) + header_size(last_size)
  prove every opcode: u8 { size == fragments(opcode, payload, fragment_size).size } by {
    size_of_fragments(opcode, payload, fragment_size, earlier, last_size)
  }

  size
}

pub fn put_message(edit queue: ByteQueue, kind: Kind, payload: [u8], fragment_size: FragmentSize) {
  spec expected = old queue.pending() + fragments(opcode_of(kind), payload, fragment_size)
  claim queue.pending() == expected

  var opcode: Opcode = if kind is :text { :text } else { :binary }, rest = payload
  while rest.size > fragment_size {
    decreases rest.size
    invariant queue.pending() + fragments(opcode.bits, rest, fragment_size) == expected

    put_frame(edit queue, opcode.bits, rest[..fragment_size])
    opcode = :continuation
    rest = rest[fragment_size..]
  }

  put_frame(edit queue, frame.final_bit | opcode.bits, rest)
}

pub inline fn put_control(edit queue: ByteQueue, opcode: Opcode, payload: [u8]) {
  proved require payload.size <= frame.max_control_size
  claim queue.pending() == old queue.pending() + framed(128 + opcode.bits, payload)

  queue.add([frame.final_bit | opcode.bits, u8(payload.size)])
  queue.add(payload)
}

// The size of the first of some frames that were written here, with its header.
pub fn first_frame_size(frames: [u8]) -> Size {
  proved require listener.first_frame(frames) is not none
  claim listener.first_frame(frames) is some(first) and result == first.size

  match frames[1] {
    126 => 4 + Int(frames.load_be16(2))
    127 => 10 + Int(frames.load_be64(2))
    else => 2 + Int(frames[1])
  }
}

// The size of the continuation frames that some frames begin with.
pub fn continuations_size(frames: [u8]) -> Size {
  proved require listener.is_ordinary(frames)
  claim result == listener.continuations_size(frames)

  var at: Size = 0
  while at < frames.size and has_opcode(frames[at], :continuation) {
    decreases frames.size - at
    invariant listener.continuations_size(frames) == at + listener.continuations_size(frames[at..])

    at += first_frame_size(frames[at..])
  }

  at
}

// The size of the frames that come before any closing frame, and how many messages they complete.
pub fn measure_messages(frames: [u8]) -> (Size, Size) {
  proved require listener.is_ordinary(frames)

  spec run = listener.before_closing(frames)
  claim result.0 == run.size and result.1 == run.final_frames

  var at: Size = 0, count: Size = 0
  while at < frames.size and not has_opcode(frames[at], :close) {
    decreases frames.size - at
    invariant run.size == at + listener.before_closing(frames[at..]).size
    invariant run.final_frames == count + listener.before_closing(frames[at..]).final_frames

    if frames[at] >= frame.final_bit { count += 1 }
    at += first_frame_size(frames[at..])
  }

  (at, count)
}

// Tests the first byte of a frame that was written here, and so has no reserved bits to ignore.
fn has_opcode(first: u8, opcode: Opcode) -> Bool { (first & ~frame.final_bit) == opcode.bits }

fn put_frame(edit queue: ByteQueue, first: u8, payload: [u8]) {
  claim queue.pending() == old queue.pending() + framed(first, payload)

  match header_size(payload.size) {
    2 => queue.add([first, u8(payload.size)])
    4 => {
      queue.add([first, 126])
      queue.add(u16(payload.size).be_bytes())
    }
    else => {
      queue.add([first, 127])
      queue.add(u64(payload.size).be_bytes())
    }
  }

  queue.add(payload)
}

table header_size(payload_size: Size) -> Size {
  0..=125     => 2
  126..=65535 => 4
  else        => 10
}
