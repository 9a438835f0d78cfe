// The payload of a closing frame (RFC 6455, sections 5.5.1 and 7.4), which is either empty,
// or a two-byte code and then a reason.

import ./frame
import ./rfc
import ./violation { Violation }

pub const code_size = 2

// This stands for a frame that has no code. It's never sent.
const no_code: u16 = 1005

// Returns the frame's code, once the whole payload is found to be valid.
pub fn read_code(payload: [u8]) -> u16 fails Violation {
  claim same as rfc.close_code

  if payload.is_empty() { return no_code }
  code = payload.be16(0) else fail :bad_close_code
  if not may_be_sent(code) { fail :bad_close_code }
  if payload[code_size..].utf8() is none { fail :invalid_utf8 }
  code
}

pub fn reply_payload(code: u16) -> List<u8> {
  if code == no_code { [] } else { code.be_bytes().list() }
}

// The payload for the daemon's own close, or none if it may not be sent.
pub fn own_payload(code: Int, reason: [u8]) -> List<u8>? {
  short_code = try u16.of(code)
  if not may_be_sent(short_code) { return none }
  if code_size + reason.size > frame.max_control_size or reason.utf8() is none { return none }
  short_code.be_bytes().list() + reason
}

// 1012 to 1014 were registered after the RFC was written.
fn may_be_sent(code: u16) -> Bool { code is 1000..=1003 | 1007..=1014 | 3000..=4999 }
