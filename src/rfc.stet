// What RFC 6455, SPEC.md and NOTES.md ask of a reader, for claims to compare the code with. None of
// this is built. It calls none of the library's code, and has to stay that way.

import ./violation { Violation }

// A frame whose payload is arriving. `key[0]` goes with its next byte.
pub spec data Frame { opcode: u8, is_final: Bool, remaining: Int, key: [u8; 4] }

pub spec data Header { frame: Frame, size: Int }

// The header that the bytes begin with (section 5.2), or none if it isn't all there yet.
pub spec fn header(bytes: [u8], is_mid_message: Bool, room: Int) -> Header? fails Violation {
  if bytes.size < 1 { return none }
  (is_final, opcode) = (bytes[0] >= 128, bytes[0] % 16)
  if bytes[0] % 128 >= 16 { fail :reserved_bits }
  if opcode is 3..=7 | 11..=15 { fail :unknown_opcode }
  if opcode >= 8 and not is_final { fail :fragmented_control }
  if opcode == 0 and not is_mid_message { fail :stray_continuation }
  if opcode is 1 | 2 and is_mid_message { fail :unfinished_message }

  if bytes.size < 2 { return none }
  if bytes[1] < 128 { fail :unmasked }
  short = Int(bytes[1]) - 128
  if opcode >= 8 and short > 125 { fail :long_control }

  (at, least) = if short < 126 { (2, 0) } else if short == 126 { (4, 126) } else { (10, 65536) }
  if bytes.size < at { return none }
  length = if short < 126 { short } else { big_endian(bytes[2..at]) }
  if length < least or length >= 1 << 63 { fail :bad_length }
  if opcode < 8 and length > room { fail :too_big }

  if bytes.size < at + 4 { return none }
  key = [bytes[at], bytes[at + 1], bytes[at + 2], bytes[at + 3]]
  Header { frame: Frame { opcode, is_final, remaining: length, key }, size: at + 4 }
}

// The code in a closing frame's payload (sections 5.5.1 and 7.4).
pub spec fn close_code(payload: [u8]) -> u16 fails Violation {
  if payload.size == 0 { return 1005 }
  if payload.size == 1 { fail :bad_close_code }
  code = u16(payload[0]) * 256 + u16(payload[1])
  if code < 1000 or 1004 <= code <= 1006 or 1015 <= code < 3000 or code >= 5000 {
    fail :bad_close_code
  }

  if not is_utf8(payload[2..]) { fail :invalid_utf8 }
  code
}
