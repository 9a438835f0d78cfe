const no_limit: Size = 1 << 56

test "each of the three forms of a length is read" {
  expect read_header([0x81, 0x85, 1, 2, 3, 4, 99], false, no_limit)
    == Header { opcode: :text, is_final: true, payload_size: 5, mask: 0x04030201, size: 6 }

  expect read_header([0x02, 0xfe, 0, 126, 1, 0, 0, 0], false, no_limit)
    == Header { opcode: :binary, is_final: false, payload_size: 126, mask: 1, size: 8 }

  expect read_header([0x80, 0xff, 0, 0, 0, 0, 0, 1, 0, 0, 1, 0, 0, 0], true, no_limit)
    == Header { opcode: :continuation, is_final: true, payload_size: 65536, mask: 1, size: 14 }
}

test "a header that's cut short is waited for" {
  header: [u8; 14] = [0x82, 0xff, 0, 0, 0, 0, 0, 1, 0, 0, 1, 2, 3, 4]
  expect read_header(header[..each(0..14)], false, no_limit) is none
}

test "each opcode is read from its own bits" {
  opcode = each(Opcode.all)
  expect opcode_of(opcode.bits) == opcode
}

test "a bad first byte is refused by itself" {
  expect read_header([each(0xc1, 0xa1, 0x91)], false, 9) fails :reserved_bits
  expect read_header([each(0x83, 0x87, 0x8b, 0x8f)], false, 9) fails :unknown_opcode
  expect read_header([each(0x08, 0x09, 0x0a)], false, 9) fails :fragmented_control
  expect read_header([0x80], false, 9) fails :stray_continuation
  expect read_header([each(0x81, 0x02)], true, 9) fails :unfinished_message
}

test "a bad length is refused before the mask comes" {
  expect read_header([0x81, 0x05], false, 9) fails :unmasked
  expect read_header([0x89, each(0xfe, 0xff)], false, no_limit) fails :long_control
  expect read_header([0x82, 0xfe, 0, 125], false, no_limit) fails :bad_length
  expect read_header([0x82, 0xff, 0, 0, 0, 0, 0, 0, 255, 255], false, no_limit) fails :bad_length
  expect read_header([0x82, 0xff, 128, 0, 0, 0, 0, 0, 0, 0], false, no_limit) fails :bad_length
}

test "a frame that doesn't fit is refused before the mask comes" {
  expect read_header([0x82, 0x89], false, 9) is none
  expect read_header([0x82, 0x8a], false, 9) fails :too_big
  expect read_header([0x00, 0xfe, 1, 0], true, 255) fails :too_big
  expect read_header(
    [0x82, 0xff, 127, 255, 255, 255, 255, 255, 255, 255],
    false,
    no_limit,
  ) fails :too_big
}

test "a control frame needs no room" {
  expect read_header([0x89, 0xfd, 0, 0, 0, 0], true, 0)?.payload_size == 125
}
