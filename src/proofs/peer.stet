part of peer

spec fn is_between_frames(reader: Reader) -> Bool {
  reader.status is :open
    and reader.unanswered_ping is none
    and not reader.is_sealed
    and reader.frame is none
    and reader.partial_header.size == 0
    and 0 <= reader.limit < 1 << 63
}

// True if a data frame with this opcode may come next.
spec fn expects(reader: Reader, opcode: u8) -> Bool {
  if reader.kind is none { opcode is 1 | 2 } else { opcode == 0 }
}

// True if the reader is between frames, and has just what was sent of this message.
spec fn holds(reader: Reader, limit: Int, opening: Opening) -> Bool {
  is_between_frames(reader)
    and reader.limit == limit
    and reader.message == opening.joined()
    and reader.kind == if opening.next_opcode() == 0 { some(opening.kind) } else { none }
}

spec fn is_idle(reader: Reader, limit: Int) -> Bool {
  is_between_frames(reader)
    and reader.limit == limit
    and reader.kind is none
    and reader.message.size == 0
}

proof fn declaration_is_read(reader: Reader, is_final: Bool, opcode: u8, size: Int, rest: [u8]) {
  require is_between_frames(reader), 0 <= size < 1 << 63
  require expects(reader, opcode) or opcode is 8..=10 and is_final and size <= 125

  spec start = declaration(is_final, opcode, size)
  claim start.size >= 2
  claim if opcode < 8 and reader.message.size + size > reader.limit {
    reader.next_header(start + rest) fails :too_big
  } else {
    if rest.size == 4 {
      key = [rest[0], rest[1], rest[2], rest[3]]
      reader.next_header(start + rest) == rfc.Header {
        frame: rfc.Frame { opcode, is_final, remaining: size, key },
        size: start.size + 4,
      }
    }
  }

  unfold declaration(is_final, opcode, size)
  prove reader.partial_header + (start + rest) == start + rest
  if size >= 65536 { prove (start + rest)[2..10] == big_endian_bytes(size, 8) }
}

proof fn long_declaration_is_refused(
  reader: Reader,
  is_final: Bool,
  opcode: u8,
  size: Int,
  rest: [u8],
) {
  require is_between_frames(reader), expects(reader, opcode), 0 <= size < 1 << 63
  require reader.message.size + size > reader.limit
  claim reader.read(declaration(is_final, opcode, size) + rest) == reader.refusal(:too_big)

  declaration_is_read(reader, is_final, opcode, size, rest)
  rfc.one_part_is_one_step(reader, declaration(is_final, opcode, size) + rest)
}

proof fn other_header_is_refused(reader: Reader, limit: Int, opening: Opening, bytes: [u8]) {
  require holds(reader, limit, opening), has_length(bytes), not opening.may_go_on_with(bytes)

  spec outcome = reader.read(bytes)
  claim outcome.reader.status is :refused(_) and outcome.messages.size == 0
  claim outcome.pongs.size == 0 and outcome.closing == [0x88, 2, 0x03, 0xea]

  // If the reader let these fields by, then writing them out again would give the same bytes.
  (is_final, opcode) = (bytes[0] >= 128, bytes[0] % 16)
  size = match bytes[1] {
    254 => big_endian(bytes[2..4])
    255 => big_endian(bytes[2..10])
    else => Int(bytes[1]) - 128
  }

  prove not (opening.allows(is_final, opcode, size)
    and bytes.starts_with(declaration(is_final, opcode, size)))
  unfold declaration(is_final, opcode, size)
  if bytes[1] == 255 { prove big_endian_bytes(size, 8) == bytes[2..10] }
  prove reader.next_header(bytes) fails violation and violation is not :too_big | :invalid_utf8
  rfc.one_part_is_one_step(reader, bytes)
}

proof fn masking_twice_undoes_it(bytes: [u8], key: [u8; 4]) {
  claim rfc.masked(rfc.masked(bytes, key), key) == bytes
}

// A frame is read in two steps, of which the second is left out if no payload has come.
proof fn frame_is_two_steps(
  reader: Reader,
  is_final: Bool,
  opcode: u8,
  size: Int,
  payload: Payload,
) {
  spec start = declaration(is_final, opcode, size) + payload.key
  spec begun = reader.step(start)

  require is_between_frames(reader), payload.bytes.size <= size
  require expects(reader, opcode) and reader.message.size + size <= reader.limit
    or opcode is 8..=10 and is_final and size <= 125

  claim reader.next_header(start) == rfc.Header {
    frame: rfc.Frame { opcode, is_final, remaining: size, key: payload.key },
    size: start.size,
  }

  claim reader.read(frame_start(is_final, opcode, size, payload))
    == if payload.bytes.size == 0 {
      begun
    } else {
      begun.reader.step(rfc.masked(payload.bytes, payload.key))
    }

  masked = rfc.masked(payload.bytes, payload.key)
  declaration_is_read(reader, is_final, opcode, size, payload.key)
  rfc.one_part_is_one_step(reader, start)
  rfc.cuts_do_not_matter(reader, start, masked)
  if masked.size == 0 {
    // An empty frame is finished by its header, so there's no second step.
    rfc.nothing_follows_the_end(begun.reader, masked)
  } else {
    rfc.one_part_is_one_step(begun.reader, masked)
  }
}

proof fn control_frame_is_read(reader: Reader, opcode: u8, payload: Payload) {
  require is_between_frames(reader), opcode is 8..=10, payload.bytes.size <= 125
  claim reader.read(frame(true, opcode, payload))
    == if opcode == 8 {
      reader.closure(payload.bytes) catch violation { reader.refusal(violation) }
    } else {
      Outcome {
        reader: Reader { ..reader, control: payload.bytes },
        pongs: if opcode == 9 { reply(0x8a, payload.bytes) } else { [] },
      }
    }

  frame_is_two_steps(reader, true, opcode, payload.bytes.size, payload)
  masking_twice_undoes_it(payload.bytes, payload.key)
}

proof fn fragment_is_read(
  reader: Reader,
  kind: Kind,
  is_final: Bool,
  opcode: u8,
  payload: Payload,
) {
  spec joined = reader.message + payload.bytes

  require is_between_frames(reader), joined.size <= reader.limit
  require if reader.kind is some(begun) {
    begun == kind and opcode == 0
  } else {
    opcode == if kind is :text { 1 } else { 2 }
  }

  require kind is :binary or utf8.can_become_text(joined) and (not is_final or is_utf8(joined))

  claim reader.read(frame(is_final, opcode, payload))
    == if is_final {
      Outcome {
        reader: Reader { ..reader, kind: none, message: [] },
        messages: [Message { kind, payload: joined }],
      }
    } else {
      Outcome { reader: Reader { ..reader, kind, message: joined } }
    }

  frame_is_two_steps(reader, is_final, opcode, payload.bytes.size, payload)
  masking_twice_undoes_it(payload.bytes, payload.key)
  prove if payload.bytes.size == 0 { joined == reader.message }
}

proof fn invalid_fragment_is_refused(
  reader: Reader,
  is_final: Bool,
  opcode: u8,
  size: Int,
  start: Payload,
) {
  spec text = reader.message + start.bytes

  require is_between_frames(reader), utf8.can_become_text(reader.message)
  require if reader.kind is some(begun) { begun is :text and opcode == 0 } else { opcode == 1 }
  require start.bytes.size <= size, reader.message.size + size <= reader.limit
  require not utf8.can_become_text(text)
    or is_final and start.bytes.size == size and not is_utf8(text)

  claim reader.read(frame_start(is_final, opcode, size, start)) == reader.refusal(:invalid_utf8)

  frame_is_two_steps(reader, is_final, opcode, size, start)
  masking_twice_undoes_it(start.bytes, start.key)
  prove if start.bytes.size == 0 { text == reader.message }
}

proof fn opening_is_read(reader: Reader, limit: Int, opening: Opening) {
  require is_idle(reader, limit), opening.is_valid(limit)
  decreases opening.parts.size

  spec outcome = reader.read(opening.wire())
  claim holds(outcome.reader, limit, opening)
    and outcome.messages.size == 0
    and outcome.pongs == opening.pongs()
    and outcome.closing.size == 0

  if opening.parts.size == 0 { return }

  (earlier, last) = (opening.earlier(), opening.parts[opening.parts.size - 1])
  prove opening.parts == earlier.parts + [last]
  added = if last is :fragment(payload) { payload.bytes } else { [] }
  utf8.impossible_text_stays_so(earlier.joined(), added)
  opening_is_read(reader, limit, earlier)
  before = reader.read(earlier.wire()).reader
  if last is :fragment(payload) {
    fragment_is_read(before, opening.kind, false, earlier.next_opcode(), payload)
    rfc.cuts_do_not_matter(reader, earlier.wire(), frame(false, earlier.next_opcode(), payload))
  } else if last is :ping(payload) | :pong(payload) {
    opcode: u8 = if last is :ping(_) { 9 } else { 10 }
    control_frame_is_read(before, opcode, payload)
    rfc.cuts_do_not_matter(reader, earlier.wire(), frame(true, opcode, payload))
  }
}

proof fn message_is_read(reader: Reader, limit: Int, whole: Whole) {
  require is_idle(reader, limit), whole.is_valid(limit)

  spec outcome = reader.read(whole.wire())
  claim is_idle(outcome.reader, limit)
    and outcome.messages == [whole.message()]
    and outcome.pongs == whole.opening.pongs()
    and outcome.closing.size == 0

  opening = whole.opening
  if opening.kind is :text {
    utf8.no_other_ending_helps(opening.joined(), whole.last.bytes)
  }

  opening_is_read(reader, limit, opening)
  fragment_is_read(
    reader.read(opening.wire()).reader,
    opening.kind,
    true,
    opening.next_opcode(),
    whole.last,
  )
  rfc.cuts_do_not_matter(reader, opening.wire(), frame(true, opening.next_opcode(), whole.last))
}

proof fn messages_are_read(limit: Size, wholes: [Whole]) {
  require every whole in wholes { whole.is_valid(limit) }

  spec outcome = Reader { limit }.read(wholes.flat_map(whole => whole.wire()))
  claim is_idle(outcome.reader, limit)
    and outcome.messages == wholes.map(whole => whole.message())
    and outcome.pongs == wholes.flat_map(whole => whole.opening.pongs())
    and outcome.closing.size == 0

  if wholes.size == 0 { return }

  (earlier, last) = (wholes[..wholes.size - 1], wholes[wholes.size - 1])
  wire = earlier.flat_map(whole => whole.wire())
  messages_are_read(limit, earlier)
  message_is_read(Reader { limit }.read(wire).reader, limit, last)
  rfc.cuts_do_not_matter(Reader { limit }, wire, last.wire())
}

proof fn conversation_is_read(limit: Size, sent: Conversation) {
  require sent.is_valid(limit)

  spec outcome = Reader { limit }.read(sent.wire())
  claim holds(outcome.reader, limit, sent.unfinished)
    and outcome.messages == sent.messages()
    and outcome.pongs == sent.pongs()
    and outcome.closing.size == 0

  wire = sent.finished.flat_map(whole => whole.wire())
  messages_are_read(limit, sent.finished)
  opening_is_read(Reader { limit }.read(wire).reader, limit, sent.unfinished)
  rfc.cuts_do_not_matter(Reader { limit }, wire, sent.unfinished.wire())
}
