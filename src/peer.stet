// The rules from the peer's side. The plain reader in rfc.stet could share a mistake with the code,
// so this describes how a client writes its frames, and proves that the reader gives back what the
// client meant. None of this is built.

part proofs/peer

import ./message { Kind }
import ./rfc { Message, Outcome, Reader }
import ./utf8

// A frame's payload, and the key that the peer chose to mask it with.
pub spec data Payload { bytes: [u8], key: [u8; 4] }

// What may come before a message's last fragment.
pub spec type Part = fragment(Payload) | ping(Payload) | pong(Payload)

// A message that has yet to be finished. If it has no fragment, it has yet to be begun.
pub spec data Opening { kind: Kind, parts: [Part] }

pub spec data Whole { opening: Opening, last: Payload }

// Any valid stream, up to any point between two frames.
pub spec data Conversation { finished: [Whole], unfinished: Opening }

// Every message arrives once, whole and in order, and every ping is answered with its own bytes.
pub proof fn all_that_is_sent_arrives(limit: Size, sent: Conversation) {
  require sent.is_valid(limit)

  spec outcome = Reader { limit }.read(sent.wire())
  claim outcome.messages == sent.messages()
    and outcome.pongs == sent.pongs()
    and outcome.closing.size == 0
  claim outcome.reader.status is :open

  conversation_is_read(limit, sent)
}

// A fragment that makes its message too long is refused at its length, even if `rest` is empty.
pub proof fn oversized_message_is_refused(
  limit: Size,
  sent: Conversation,
  is_final: Bool,
  size: Int,
  rest: [u8],
) {
  require sent.is_valid(limit), 0 <= size < 1 << 63, sent.unfinished.joined().size + size > limit

  spec outcome = Reader { limit }.read(
    sent.wire() + (declaration(is_final, sent.unfinished.next_opcode(), size) + rest)
  )
  claim outcome.reader.status is :refused(:too_big) and outcome.messages == sent.messages()
  claim outcome.pongs == sent.pongs() and outcome.closing == [0x88, 2, 0x03, 0xf1]

  conversation_is_read(limit, sent)
  opcode = sent.unfinished.next_opcode()
  rfc.cuts_do_not_matter(Reader { limit }, sent.wire(), declaration(is_final, opcode, size) + rest)
  long_declaration_is_refused(
    Reader { limit }.read(sent.wire()).reader,
    is_final,
    opcode,
    size,
    rest,
  )
}

// Any header that a client may not write is refused with 1002, by the time that its length has
// come. That covers a missing mask, a reserved bit or opcode, a frame out of turn and a padded
// length.
pub proof fn any_other_header_is_refused(limit: Size, sent: Conversation, bytes: [u8]) {
  require sent.is_valid(limit), has_length(bytes), not sent.unfinished.may_go_on_with(bytes)

  spec outcome = Reader { limit }.read(sent.wire() + bytes)
  claim outcome.reader.status is :refused(_) and outcome.messages == sent.messages()
  claim outcome.pongs == sent.pongs() and outcome.closing == [0x88, 2, 0x03, 0xea]

  conversation_is_read(limit, sent)
  rfc.cuts_do_not_matter(Reader { limit }, sent.wire(), bytes)
  other_header_is_refused(Reader { limit }.read(sent.wire()).reader, limit, sent.unfinished, bytes)
}

// Text is refused with 1007 once nothing could make it valid, without waiting for the rest of its
// fragment. `start` is as much as has come of the fragment's `size` bytes.
pub proof fn invalid_text_is_refused(
  limit: Size,
  sent: Conversation,
  is_final: Bool,
  size: Int,
  start: Payload,
) {
  spec text = sent.unfinished.joined() + start.bytes

  require sent.is_valid(limit), sent.unfinished.kind is :text
  require start.bytes.size <= size, sent.unfinished.joined().size + size <= limit
  require not utf8.can_become_text(text)
    or is_final and start.bytes.size == size and not is_utf8(text)

  spec bytes = frame_start(is_final, sent.unfinished.next_opcode(), size, start)
  spec outcome = Reader { limit }.read(sent.wire() + bytes)
  claim outcome.reader.status is :refused(:invalid_utf8) and outcome.messages == sent.messages()
  claim outcome.pongs == sent.pongs() and outcome.closing == [0x88, 2, 0x03, 0xef]

  conversation_is_read(limit, sent)
  rfc.cuts_do_not_matter(Reader { limit }, sent.wire(), bytes)
  reader = Reader { limit }.read(sent.wire()).reader
  invalid_fragment_is_refused(reader, is_final, sent.unfinished.next_opcode(), size, start)
}

// No message is delivered after a closing frame, whatever is in it and whatever follows it.
pub proof fn closing_frame_is_the_end(limit: Size, sent: Conversation, close: Payload, rest: [u8]) {
  require sent.is_valid(limit), close.bytes.size <= 125

  spec outcome = Reader { limit }.read(sent.wire() + frame(true, 8, close) + rest)
  claim outcome.reader.status is not :open and outcome.messages == sent.messages()
  claim if rfc.close_code(close.bytes) returns code {
    outcome.reader.status == :closed(code)
      and outcome.pongs == sent.pongs()
      and outcome.closing == reply(0x88, close.bytes[..min(2, close.bytes.size)])
  }

  // The daemon is told just the code and the reason that were sent, and any other payload is
  // refused.
  claim match farewell(close.bytes) {
    some((code, reason)) =>
      outcome.reader.status == :closed(code) and outcome.reader.close_reason == reason
    none => outcome.reader.status is :refused(_) and outcome.reader.close_reason.size == 0
  }

  // The peer is told 1007 if only its reason was at fault, and otherwise 1002.
  spec has_good_code = close.bytes.size >= 2 and farewell(close.bytes[..2]) is not none
  claim if farewell(close.bytes) is none {
    outcome.pongs == sent.pongs()
      and outcome.closing == [0x88, 2, 0x03, if has_good_code { 0xef } else { 0xea }]
  }

  conversation_is_read(limit, sent)
  rfc.cuts_do_not_matter(Reader { limit }, sent.wire(), frame(true, 8, close))
  control_frame_is_read(Reader { limit }.read(sent.wire()).reader, 8, close)
  rfc.cuts_do_not_matter(Reader { limit }, sent.wire() + frame(true, 8, close), rest)
  rfc.nothing_follows_the_end(
    Reader { limit }.read(sent.wire() + frame(true, 8, close)).reader,
    rest,
  )
}

// The code and the reason in a closing frame, if a client may send it (sections 5.5.1 and 7.4).
spec fn farewell(payload: [u8]) -> (u16, [u8])? {
  if payload.size == 0 { return (1005, []) }
  code = try payload.be16(0)
  is_assigned = 1000 <= code <= 1014 and code is not 1004 | 1005 | 1006
  if (is_assigned or code / 1000 is 3 | 4) and is_utf8(payload[2..]) {
    (code, payload[2..])
  } else {
    none
  }
}

// A header as far as its length (section 5.2).
spec fn declaration(is_final: Bool, opcode: u8, size: Int) -> [u8] {
  opaque
  first = u8.wrap(opcode + if is_final { 128 } else { 0 })
  if size < 126 { return [first, u8.wrap(128 + size)] }
  if size < 65536 {
    [first, 254] + big_endian_bytes(size, 2)
  } else {
    [first, 255] + big_endian_bytes(size, 8)
  }
}

spec fn has_length(bytes: [u8]) -> Bool {
  bytes.size >= 2
    and bytes.size >= match bytes[1] {
      254 => 4
      255 => 10
      else => 2
    }
}

spec fn frame(is_final: Bool, opcode: u8, payload: Payload) -> [u8] {
  frame_start(is_final, opcode, payload.bytes.size, payload)
}

// A frame that declares `size` bytes, as far as the end of `start`.
spec fn frame_start(is_final: Bool, opcode: u8, size: Int, start: Payload) -> [u8] {
  opaque
  declaration(is_final, opcode, size) + start.key + rfc.masked(start.bytes, start.key)
}

spec fn reply(first: u8, bytes: [u8]) -> [u8] { [first, u8.wrap(bytes.size)] + bytes }

spec fn Opening.earlier(self) -> Opening {
  Opening { ..self, parts: @parts[..max(0, @parts.size - 1)] }
}

spec fn Opening.next_opcode(self) -> u8 {
  if @parts.any(item => item is :fragment(_)) { 0 } else if @kind is :text { 1 } else { 2 }
}

// True if the bytes begin with the declaration of a frame that may come next.
spec fn Opening.may_go_on_with(self, bytes: [u8]) -> Bool {
  not every is_final: Bool, opcode: u8, size: Int {
    not (@allows(is_final, opcode, size) and bytes.starts_with(declaration(is_final, opcode, size)))
  }
}

spec fn Opening.allows(self, is_final: Bool, opcode: u8, size: Int) -> Bool {
  if opcode is 8..=10 { return is_final and 0 <= size <= 125 }
  0 <= size < 1 << 63 and if @next_opcode() == 0 { opcode == 0 } else { opcode is 1 | 2 }
}

spec fn Opening.wire(self) -> [u8] {
  decreases @parts.size

  last = @parts.last() else return []
  @earlier().wire() + match last {
    :fragment(payload) => frame(false, @earlier().next_opcode(), payload)
    :ping(payload) => frame(true, 9, payload)
    :pong(payload) => frame(true, 10, payload)
  }
}

spec fn Opening.joined(self) -> [u8] {
  @parts.flat_map(item => if item is :fragment(payload) { payload.bytes } else { [] })
}

spec fn Opening.pongs(self) -> [u8] {
  @parts.flat_map(item => if item is :ping(payload) { reply(0x8a, payload.bytes) } else { [] })
}

spec fn Opening.has_short_controls(self) -> Bool {
  every item in @parts {
    if item is :ping(payload) | :pong(payload) { payload.bytes.size <= 125 }
  }
}

spec fn Opening.is_valid(self, limit: Int) -> Bool {
  @has_short_controls()
    and @joined().size <= limit
    and (@kind is :binary or utf8.can_become_text(@joined()))
}

spec fn Whole.wire(self) -> [u8] { @opening.wire() + frame(true, @opening.next_opcode(), @last) }

spec fn Whole.message(self) -> Message {
  Message { kind: @opening.kind, payload: @opening.joined() + @last.bytes }
}

spec fn Whole.is_valid(self, limit: Int) -> Bool {
  Message { kind, payload } = @message()
  @opening.has_short_controls() and payload.size <= limit and (kind is :binary or is_utf8(payload))
}

spec fn Conversation.wire(self) -> [u8] {
  @finished.flat_map(whole => whole.wire()) + @unfinished.wire()
}

spec fn Conversation.messages(self) -> [Message] { @finished.map(whole => whole.message()) }

spec fn Conversation.pongs(self) -> [u8] {
  @finished.flat_map(whole => whole.opening.pongs()) + @unfinished.pongs()
}

spec fn Conversation.is_valid(self, limit: Int) -> Bool {
  @unfinished.is_valid(limit) and every whole in @finished { whole.is_valid(limit) }
}
