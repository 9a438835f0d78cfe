part of rfc

// Reading some bytes and then some more is the same as reading them all at once.
pub proof fn cuts_do_not_matter(reader: Reader, bytes: [u8], more: [u8]) {
  claim reader.read(bytes + more) == reader.read(bytes).then(reader.read(bytes).reader.read(more))

  if more.size > 0 { cuts_do_not_matter(reader, bytes, more[..more.size - 1]) }
}

pub proof fn cut_anywhere(reader: Reader, bytes: [u8], at: Int) {
  require 0 <= at <= bytes.size
  claim reader.read(bytes)
    == reader.read(bytes[..at]).then(reader.read(bytes[..at]).reader.read(bytes[at..]))

  cuts_do_not_matter(reader, bytes[..at], bytes[at..])
}

pub proof fn nothing_follows_the_end(reader: Reader, bytes: [u8]) {
  require not reader.is_reading() or bytes.size == 0
  claim reader.read(bytes) == Outcome { reader }

  if bytes.size > 0 { nothing_follows_the_end(reader, bytes[..bytes.size - 1]) }
}

// As many of the bytes as the library takes in one step.
pub spec fn Reader.first_part(self, bytes: [u8]) -> [u8] {
  require bytes.size > 0

  if @frame is some(frame) { return bytes[..max(0, min(bytes.size, frame.remaining))] }
  if @partial_header.size > 0 { return bytes[..1] }
  found = @next_header(bytes) catch _ { return bytes }
  if found is some(whole) { bytes[..whole.size] } else { bytes[..1] }
}

pub proof fn first_part_is_one_step(reader: Reader, bytes: [u8]) {
  require bytes.size > 0, if reader.frame is some(frame) { frame.remaining > 0 }

  spec taken = reader.first_part(bytes)
  claim taken.size > 0 and taken == bytes[..taken.size]
  claim reader.read(taken) == reader.step(taken)
  claim reader.read(bytes)
    == reader.step(taken).then(reader.step(taken).reader.read(bytes[taken.size..]))
  claim if not reader.step(taken).reader.is_reading() { reader.read(bytes) == reader.step(taken) }

  one_part_is_one_step(reader, taken)
  cut_anywhere(reader, bytes, taken.size)
  if not reader.step(taken).reader.is_reading() {
    nothing_follows_the_end(reader.step(taken).reader, bytes[taken.size..])
  }
}

// True if the bytes don't go past the end of the payload or the header that's arriving.
pub spec fn Reader.is_one_part(self, bytes: [u8]) -> Bool {
  if @frame is some(frame) { return bytes.size <= frame.remaining }
  if @next_header(bytes) returns some(found) {
    @partial_header.size + bytes.size <= found.size
  } else {
    true
  }
}

// The library takes as much of one header or payload as it has, where `read` takes a byte.
pub proof fn one_part_is_one_step(reader: Reader, bytes: [u8]) {
  require bytes.size > 0, bytes.size == 1 or reader.is_one_part(bytes)
  decreases bytes.size
  claim reader.read(bytes) == reader.step(bytes)

  (start, last) = (bytes[..bytes.size - 1], [bytes[bytes.size - 1]])
  if start.size == 0 or not reader.is_reading() {
    nothing_follows_the_end(reader, start)
  } else {
    if reader.frame is some(frame) {
      payload_steps_join(reader, frame, start, last)
    } else {
      header_steps_join(reader, start, last)
    }

    one_part_is_one_step(reader, start)
  }
}

proof fn header_steps_join(reader: Reader, bytes: [u8], more: [u8]) {
  require reader.is_reading(), reader.frame is none, more.size > 0, reader.is_one_part(bytes + more)
  claim reader.is_one_part(bytes)
  claim reader.step(bytes + more) == reader.step(bytes).then(reader.step(bytes).reader.step(more))

  prove reader.partial_header + (bytes + more) == (reader.partial_header + bytes) + more

  header_is_final(
    reader.partial_header + bytes,
    more,
    reader.kind is not none,
    reader.limit - reader.message.size,
  )
}

// Once a header has been read or refused, later bytes make no difference.
pub proof fn header_is_final(bytes: [u8], more: [u8], is_mid_message: Bool, room: Int) {
  claim if header(bytes, is_mid_message, room) fails violation {
    header(bytes + more, is_mid_message, room) fails violation2 and violation2 == violation
  }

  claim if header(bytes, is_mid_message, room) returns some(found) {
    found.size <= bytes.size and header(bytes + more, is_mid_message, room) == found
  }

  claim if header(bytes + more, is_mid_message, room) returns some(found)
      and found.size <= bytes.size {
    header(bytes, is_mid_message, room) == found
  }
}

proof fn payload_steps_join(reader: Reader, frame: Frame, bytes: [u8], more: [u8]) {
  require reader.is_reading(),
    reader.frame == some(frame),
    more.size > 0,
    bytes.size + more.size <= frame.remaining
  claim reader.step(bytes + more) == reader.step(bytes).then(reader.step(bytes).reader.step(more))

  (first, second) = (masked(bytes, frame.key), masked(more, turned(frame.key, bytes.size)))
  masks_join(bytes, more, frame.key)
  prove reader.message + (first + second) == (reader.message + first) + second
  prove reader.control + (first + second) == (reader.control + first) + second
  utf8.impossible_text_stays_so(reader.message + first, second)
}

proof fn masks_join(bytes: [u8], more: [u8], key: [u8; 4]) {
  claim masked(bytes + more, key) == masked(bytes, key) + masked(more, turned(key, bytes.size))
  claim turned(turned(key, bytes.size), more.size) == turned(key, bytes.size + more.size)
}
