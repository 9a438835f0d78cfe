// Reads the header of a frame that a client sent (RFC 6455, section 5.2).

import ./rfc
import ./violation { Violation }

pub const max_control_size = 125

pub table Opcode | bits: u8 | is_control: Bool {
  continuation   | 0        | false
  text           | 1        | false
  binary         | 2        | false
  close          | 8        | true
  ping           | 9        | true
  pong           | 10       | true
}

// The mask is in little-endian order, so its low byte goes with the payload's first.
pub data Header { opcode: Opcode, is_final: Bool, payload_size: Size, mask: u32, size: Size }

pub spec fn Header.meaning(self) -> rfc.Header {
  frame = rfc.Frame {
    opcode: @opcode.bits,
    is_final: @is_final,
    remaining: @payload_size,
    key: @mask.le_bytes(),
  }

  rfc.Header { frame, size: @size }
}

pub const final_bit: u8 = 0x80
const reserved_bits: u8 = 0x70
const opcode_bits: u8 = 0x0f
const mask_bit: u8 = 0x80
const length_bits: u8 = 0x7f

// Reads the header at the start of `bytes`, or returns none if it isn't all there yet. Each field
// is judged as soon as it's there, without waiting for the rest. `room` is how many more bytes the
// message may have.
pub fn read_header(bytes: [u8], is_mid_message: Bool, room: Size) -> Header? fails Violation {
  claim if rfc.header(bytes, is_mid_message, room) fails violation {
    fails found and found == violation
  }

  claim if rfc.header(bytes, is_mid_message, room) returns expected {
    succeeds
      and if result is some(header) { expected == header.meaning() } else { expected is none }
  }

  // It needs nothing beyond the length to refuse a frame, and never calls one too big that fits.
  claim if declares_more_than(bytes, room) { fails }
  claim if fails :too_big { declares_more_than(bytes, room) }
  claim if succeeds and result is some(header) { declared_size(bytes) == header.payload_size }

  first = try bytes.first()
  opcode = read_opcode(first, is_mid_message)

  second = try bytes.get(1)
  if (second & mask_bit) == 0 { fail :unmasked }
  if opcode.is_control and (second & length_bits) > max_control_size { fail :long_control }

  (payload_size, mask_at) = try read_length(bytes, second & length_bits)
  if not opcode.is_control and payload_size > room { fail :too_big }

  mask = try bytes.le32(mask_at)
  Header { opcode, is_final: (first & final_bit) != 0, payload_size, mask, size: mask_at + 4 }
}

// True if the bytes begin a frame of a message, and reach the end of a length that's over `room`.
pub spec fn declares_more_than(bytes: [u8], room: Int) -> Bool {
  declared_size(bytes) is some(size) and bytes[0] % 16 < 8 and size > room
}

spec fn declared_size(bytes: [u8]) -> Int? {
  if bytes.size < 2 { return none }
  if bytes[1] % 128 < 126 { return Int(bytes[1] % 128) }
  end = if bytes[1] % 128 == 126 { 4 } else { 10 }
  if bytes.size < end { none } else { big_endian(bytes[2..end]) }
}

fn read_opcode(first: u8, is_mid_message: Bool) -> Opcode fails Violation {
  if (first & reserved_bits) != 0 { fail :reserved_bits }
  opcode = opcode_of(first & opcode_bits) else fail :unknown_opcode
  match opcode {
    :continuation => if not is_mid_message { fail :stray_continuation }
    :text | :binary => if is_mid_message { fail :unfinished_message }
    :close | :ping | :pong => if (first & final_bit) == 0 { fail :fragmented_control }
  }

  opcode
}

table opcode_of(bits: u8) -> Opcode? {
  0    => :continuation
  1    => :text
  2    => :binary
  8    => :close
  9    => :ping
  10   => :pong
  else => none
}

// Returns the payload's length and the offset just after it, or none if it isn't all there yet.
fn read_length(bytes: [u8], short_length: u8) -> (Int, Size)? fails Violation {
  match short_length {
    126 => {
      length = try bytes.be16(2)
      if length < 126 { fail :bad_length }
      (Int(length), 4)
    }
    127 => {
      length = Int.of(try bytes.be64(2)) else fail :bad_length
      if length < 1 << 16 { fail :bad_length }
      (length, 10)
    }
    else => (Int(short_length), 2)
  }
}
