part of wire

pub proof fn frame_is_heard(heard: Heard, first: u8, payload: [u8]) {
  require payload.size <= 1 << 56
  claim heard.hear(framed(first, payload)) == heard.with_frame(first, payload)
  claim if first is not 0x89 | 0x8a { listener.is_ordinary(framed(first, payload)) }
}

// The fragments may be all of a message, or the rest of one.
pub proof fn fragments_are_heard(
  heard: Heard,
  kind: Kind,
  opcode: u8,
  payload: [u8],
  size: FragmentSize,
) {
  require if heard.kind is none {
    opcode == opcode_of(kind)
  } else {
    opcode == 0 and heard.kind == some(kind)
  }

  decreases payload.size

  spec messages = heard.messages + [rfc.Message { kind, payload: heard.partial + payload }]
  claim heard.closing.size > 0
    or heard.hear(fragments(opcode, payload, size))
      == Heard { ..heard, messages, kind: none, partial: [] }
  claim listener.is_ordinary(fragments(opcode, payload, size))

  if payload.size <= size {
    frame_is_heard(heard, u8.wrap(128 + opcode), payload)
  } else {
    (start, rest) = (payload[..size], payload[size..])
    frame_is_heard(heard, opcode, start)
    fragments_are_heard(
      Heard { ..heard, kind, partial: heard.partial + start },
      kind,
      0,
      rest,
      size,
    )
    listener.hearing_goes_on(heard, framed(opcode, start), fragments(0, rest, size))
  }
}

proof fn size_of_fragments(
  opcode: u8,
  payload: [u8],
  size: FragmentSize,
  earlier: Int,
  last_size: Size,
) {
  require earlier >= 0, payload.size == earlier * size + last_size
  require last_size <= size, last_size > 0 or earlier == 0
  decreases earlier
  claim fragments(opcode, payload, size).size
    == payload.size + earlier * header_size(size) + header_size(last_size)

  if earlier > 0 {
    size_of_fragments(0, payload[size..], size, earlier - 1, last_size)
  }
}
