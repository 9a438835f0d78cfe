part of utf8

// True if the bytes are the start of a valid character, but not all of it.
spec fn is_start(bytes: [u8]) -> Bool {
  bytes.size == 1 and 0xc2 <= bytes[0] <= 0xf4
    or bytes.size == 2 and bytes[0] >= 0xe0 and can_follow(bytes[0], bytes[1])
    or bytes.size == 3
      and bytes[0] >= 0xf0
      and can_follow(bytes[0], bytes[1])
      and 0x80 <= bytes[2] <= 0xbf
}

// True if the bytes are whole characters, and then the start of one more, which has `count` bytes.
spec fn ends_in_start(bytes: [u8], count: Int) -> Bool {
  0 <= count <= bytes.size
    and is_utf8(bytes[..bytes.size - count])
    and is_start(bytes[bytes.size - count..])
}

spec fn is_text_so_far(bytes: [u8]) -> Bool {
  is_utf8(bytes) or ends_in_start(bytes, 1) or ends_in_start(bytes, 2) or ends_in_start(bytes, 3)
}

proof fn start_can_be_finished(bytes: [u8], at: Int) {
  require 0 <= at <= bytes.size, is_utf8(bytes[..at]), is_start(bytes[at..])
  claim can_become_text(bytes)

  filler: u8 = if bytes[at] == 0xe0 or bytes[at] == 0xf0 { 0xbf } else { 0x80 }
  missing = utf8_width(bytes[at]) - (bytes.size - at)
  rest = if missing == 1 {
    [filler]
  } else if missing == 2 {
    [filler, filler]
  } else {
    [filler, filler, filler]
  }

  utf8_join(bytes[..at], bytes[at..] + rest)
}

proof fn prefix_is_text_so_far(bytes: [u8], rest: [u8]) {
  require is_utf8(bytes + rest)
  claim is_text_so_far(bytes)

  whole = bytes + rest
  size = bytes.size
  count = if not is_continuation_byte(whole, size) {
    0
  } else if not is_continuation_byte(whole, size - 1) {
    1
  } else if not is_continuation_byte(whole, size - 2) {
    2
  } else {
    3
  }

  if size >= 3 { no_character_is_longer(whole, size - 3) }
  utf8_part(whole, 0, size - count)
}

proof fn no_character_is_longer(text: [u8], at: Int) {
  require is_utf8(text), at >= 0
  decreases text.size
  claim not (is_continuation_byte(text, at)
    and is_continuation_byte(text, at + 1)
    and is_continuation_byte(text, at + 2)
    and is_continuation_byte(text, at + 3))

  if text.size > 0 {
    width = utf8_width(text[0])
    if at >= width { no_character_is_longer(text[width..], at - width) }
  }
}

proof fn text_ends_in_start(bytes: [u8]) {
  require can_become_text(bytes)
  claim is_text_so_far(bytes)

  prefix_is_text_so_far(bytes, ending(bytes))
}

// The bytes that make a text valid, if any do.
spec fn ending(bytes: [u8]) -> [u8] {
  opaque

  claim can_become_text(bytes) == is_utf8(bytes + result) by { unfold can_become_text(bytes) }

  filler: u8 = if is_finished_by(bytes, 0x80) { 0x80 } else { 0xbf }
  if is_utf8(bytes) { return [] }
  if is_utf8(bytes + [filler]) { return [filler] }
  if is_utf8(bytes + [filler, filler]) { [filler, filler] } else { [filler, filler, filler] }
}

pub proof fn no_other_ending_helps(bytes: [u8], rest: [u8]) {
  require is_utf8(bytes + rest)
  claim can_become_text(bytes)

  // The bytes stop at most three bytes into a character, which a filler can then finish.
  prefix_is_text_so_far(bytes, rest)
  if ends_in_start(bytes, 1) { start_can_be_finished(bytes, bytes.size - 1) }

  // The same goes for two bytes into one,
  if ends_in_start(bytes, 2) { start_can_be_finished(bytes, bytes.size - 2) }

  // and for three.
  if ends_in_start(bytes, 3) { start_can_be_finished(bytes, bytes.size - 3) }
}

pub proof fn impossible_text_stays_so(bytes: [u8], more: [u8]) {
  claim if can_become_text(bytes + more) { can_become_text(bytes) }

  if can_become_text(bytes + more) { no_other_ending_helps(bytes, more + ending(bytes + more)) }
}

// Whole characters have no bearing on what comes after them.
pub proof fn whole_start_is_ignored(start: [u8], bytes: [u8]) {
  require is_utf8(start)
  claim is_utf8(start + bytes) == is_utf8(bytes)
  claim can_become_text(start + bytes) == can_become_text(bytes)

  valid_start_is_ignored(start, bytes + ending(bytes))
  valid_start_is_ignored(start, bytes + ending(start + bytes))
}

proof fn valid_start_is_ignored(start: [u8], bytes: [u8]) {
  require is_utf8(start)
  claim is_utf8(start + bytes) == is_utf8(bytes)

  if start.size > 0 and is_utf8(start + bytes) {
    width = utf8_width(start[0])
    valid_start_is_ignored(start[width..], bytes)
  }
}
