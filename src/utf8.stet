// Checks UTF-8 that's still arriving, and so may stop in the middle of a character.

part proofs/utf8

// True if some further bytes would make these valid. One of the two fillers can follow any lead,
// and `no_other_ending_helps` shows that it's enough to try them.
pub spec fn can_become_text(bytes: [u8]) -> Bool {
  opaque
  is_utf8(bytes) or is_finished_by(bytes, 0x80) or is_finished_by(bytes, 0xbf)
}

spec fn is_finished_by(bytes: [u8], filler: u8) -> Bool {
  is_utf8(bytes + [filler])
    or is_utf8(bytes + [filler, filler])
    or is_utf8(bytes + [filler, filler, filler])
}

// Returns how many of the bytes are whole characters. Any others are the start of one more. Returns
// none if no further bytes could make the text valid.
pub fn whole_size(bytes: [u8]) -> Size? {
  claim if result is some(size) { size <= bytes.size and is_utf8(bytes[..size]) }
  claim if is_utf8(bytes) { result == bytes.size }
  claim (result is not none) == can_become_text(bytes)

  size = bytes.size - unfinished_size(bytes)
  proof {
    if is_utf8(bytes[..size]) and size < bytes.size { start_can_be_finished(bytes, size) }
    if can_become_text(bytes) { text_ends_in_start(bytes) }
  }

  if bytes[..size].utf8() is none { none } else { size }
}

// Returns how many bytes at the end are the start of a valid character, but not all of it.
fn unfinished_size(bytes: [u8]) -> Size {
  match bytes {
    [.., 0xc2..=0xf4] => 1
    [.., lead, second] if lead >= 0xe0 and can_follow(lead, second) => 2
    [.., lead, second, 0x80..=0xbf] if lead >= 0xf0 and can_follow(lead, second) => 3
    else => 0
  }
}

// The narrower rows rule out overlong forms, surrogates and code points above U+10FFFF.
table can_follow(lead: u8, second: u8) -> Bool {
  0xe0                                      | 0xa0..=0xbf => true
  0xed                                      | 0x80..=0x9f => true
  0xf0                                      | 0x90..=0xbf => true
  0xf4                                      | 0x80..=0x8f => true
  0xe1..=0xec or 0xee..=0xef or 0xf1..=0xf3 | 0x80..=0xbf => true
  _                                         | _           => false
}
