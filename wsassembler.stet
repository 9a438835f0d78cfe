// Turns the masked, fragmented frames that a WebSocket client sends into whole messages, and
// answers the control frames that come between them.
//
// The calls that a daemon makes come first, then the steps of a push, and last the terms that their
// claims use. `stet doc wsassembler.stet --code` prints the code without those claims.

pub module

must not panic

import ./src/closing
import ./src/frame { Opcode }
import ./src/listener
import ./src/mask
import ./src/message { Draft }
import ./src/outbox { Outbox }
import ./src/rfc
import ./src/violation
import ./src/wire

pub type FragmentSize = wire.FragmentSize
pub type Kind = message.Kind
pub type Violation = violation.Violation

export const default_fragment_size = 16_384
export const default_send_limit = 4 << 20

// Once a connection is closed or refused, its status never changes, and further input is ignored.
// The output then ends with a closing frame, unless that has left, so drain it, and close the
// socket once it has reached the peer.
pub type Status =
  | open
  // The peer sent a closing frame with this code, which is 1005 if it gave none.
  | closed(u16)
  | refused(Violation)
  // The daemon has closed, and the peer hasn't yet. Go on pushing and draining.
  | closing

// What became of something that the daemon asked to send. It's accepted whole, or else nothing
// changes, and this is the first of the reasons that applies.
pub type Verdict =
  | accepted
  // The status isn't open.
  | ended
  // A text or a reason isn't UTF-8, a code is bad, or a ping or a reason is too long.
  | invalid
  // The message's frames, with their headers, exceed the send limit.
  | too_big
  // Those frames and all the waiting bytes together exceed it.
  | full

// A whole message. Its bytes are a copy, in the heap of the push that returned it, if that had one.
// Any call that stops with that heap frees them, and the message then mustn't be read, sent or
// dropped. So relay it to its sender last, or copy it first.
pub data Message { kind: Kind, payload: List<u8> }

// How many bytes a push took, and the message that the last of them completed, if it did.
pub data Pushed { used: Size, message: Message? }

// The frame whose payload is arriving. `mask` lines up with the next byte.
type Incoming { opcode: Opcode, is_final: Bool, remaining: Size, mask: u32 }

// One connection.
//
// `stet build` runs no proofs, so its C header lists every claim as "not proved". The header from
// `stet release` has the prover's verdicts.
pub type Assembler {
  max_message_size: Size,
  fragment_size: FragmentSize,
  send_limit: Size,
  state: Status = :open,
  partial_header: List<u8> = [],
  incoming: Incoming? = none,
  message: Draft = Draft(),
  // A control frame's payload is kept apart from the message that it may interrupt.
  control: List<u8> = [],
  // The payload of the daemon's latest ping, until it's answered.
  unanswered_ping: List<u8>? = none,
  internal readonly outbox: Outbox = Outbox(),
}
  // There's always room for the rest of the frame that's arriving.
  claim @message.bytes.size <= @max_message_size
  claim if @incoming is some(incoming) {
    if incoming.opcode.is_control {
      @control.size + incoming.remaining <= frame.max_control_size
    } else {
      @message.kind is not none and incoming.remaining <= @max_message_size - @message.bytes.size
    }
  }
  // A closing frame has been queued just if the status isn't open.
  claim @outbox.is_closed == (@state is not :open)
  // `stet prove` proves this in each method, though even a release's header lists it as not proved.
  claim every method {
    @max_message_size == old @max_message_size
      and @fragment_size == old @fragment_size
      and @send_limit == old @send_limit
  }

// Makes an assembler that refuses any message of more than `max_message_size` bytes.
export fn Assembler.new(max_message_size: Size) -> Assembler {
  claim result.max_message_size == max_message_size and result.state is :open
  claim result.reader() == rfc.Reader { limit: max_message_size } and result.is_settled()
  claim result.output().is_empty()

  Assembler.with_settings(max_message_size, default_fragment_size, default_send_limit)
}

// The same, for a daemon that chooses how its own messages are cut, and how many bytes may wait
// once one is accepted. To choose only one of those, pass the other's default.
export fn Assembler.with_settings(
  max_message_size: Size,
  fragment_size: FragmentSize,
  send_limit: Size,
) -> Assembler {
  claim result.fragment_size == fragment_size and result.send_limit == send_limit
  claim result.reader() == rfc.Reader { limit: max_message_size } and result.is_settled()

  Assembler { max_message_size, fragment_size, send_limit }
}

export fn Assembler.status(self) -> Status {
  claim result == @reader().status

  @state
}

// Returns the reason in the peer's closing frame, which is UTF-8, or no bytes if there wasn't one.
// It's lent just as long as `output` is.
export fn Assembler.close_reason(self) -> [u8] {
  claim result == @reader().close_reason

  if @state is :closed(_) and @control.size > closing.code_size {
    @control[closing.code_size..]
  } else {
    []
  }
}

// Takes all of the next bytes from the peer, which may be cut anywhere, and calls `on_message` for
// each message that they complete. A payload is only lent until that call returns, and the callback
// mustn't use this assembler.
export fn Assembler.push(edit self, bytes: [u8], on_message: fn(Kind, [u8])) -> Status {
  spec expected = (old @reader()).read(bytes)

  // The main promise: it does just what the plain reader in src/rfc.stet does, and each delivery is
  // that reader's next message. A daemon only ever sees a settled assembler.
  claim result == @state
  claim if old @is_settled() {
    @is_settled()
      and @reader() == expected.reader
      and @outbox.has_queued_replies(expected, since: old @outbox)
      and deliver.calls.size == expected.messages.size
  }

  claim before deliver(kind, payload, _) {
    if old @is_settled() { expected.has_message_at(deliver.calls.size, kind, payload) }
  }

  // That reader doesn't see the daemon's own output, which a push leaves alone.
  claim @outbox.only_replied_since(old @outbox)

  // The main promise covers the rest. They don't rely on the plain reader, so they'd catch a slip
  // that it shared. Nothing oversized or invalid is delivered, and nothing after a close or a
  // refusal.
  claim before deliver(kind, payload, _) { is_deliverable(kind, payload, old @max_message_size) }
  claim before deliver { has_met_no_ending() }
  claim if old @state is not :open { result is not :open and deliver never called }

  // A closing frame ends the connection for good, and only the daemon can make it `closing`.
  claim if Assembler.answer_close called { result is :closed(_) | :refused(_) }
  claim if not old @is_reading() { identical(self, old self) and deliver never called }
  claim if result is :closing { old @state is :closing }

  var at: Size = 0
  while at < bytes.size and @is_reading() {
    decreases (bytes.size - at, if @incoming is none { 0 } else { 1 })
    invariant at <= bytes.size and (@is_settled() or not old @is_settled())
    invariant @outbox.only_replied_since(old @outbox)
    invariant if old @state is not :open { @state is not :open and deliver never called }
    invariant if @state is :closing { old @state is :closing }
    invariant if @is_reading() { has_met_no_ending() }
    invariant if old @is_settled() {
      (old @forecast(bytes)).after(deliver.calls.size) == @forecast(bytes[at..])
    }

    spec rest = @forecast(bytes[at..])
    at += @advance(bytes[at..], on_message) catch violation {
      @end(:refused(violation), violation.close_code)
      prove if old @is_settled() { rest == @so_far() }
      prove if old @is_settled() {
        (old @forecast(bytes)).after(deliver.calls.size) == @so_far()
      }

      return @state
    }
  }

  proof rfc.nothing_follows_the_end(@reader(), bytes[at..])
  prove @forecast(bytes[at..]) == @so_far()
  prove if old @is_settled() {
    (old @forecast(bytes)).after(deliver.calls.size) == @so_far()
  }

  @state
}

// Like `push`, but stops after a message, so that the daemon can answer before it pushes the rest.
// If there's no message, it has used all the bytes. The result has to be dropped, with the same
// heap, unless that heap has been lost and has freed it.
export fn Assembler.push_until_message(edit self, bytes: [u8]) -> Pushed {
  claim result.used <= bytes.size and (result.message is not none or result.used == bytes.size)
  claim @outbox.only_replied_since(old @outbox)
  claim terminates

  // It hands over the plain reader's next message, and the rest of that reader's work is still to
  // come of the bytes that it didn't use.
  spec expected = old @forecast(bytes)
  claim if old @is_settled() {
    @is_settled() and goes_on_as(expected, result.message, @forecast(bytes[result.used..]))
  }

  claim if result.message is some(handed) {
    old @state is :open and is_deliverable(handed.kind, handed.payload, @max_message_size)
  }

  var at: Size = 0
  while at < bytes.size and @is_reading() {
    decreases (bytes.size - at, if @incoming is none { 0 } else { 1 })
    invariant at <= bytes.size and @outbox.only_replied_since(old @outbox)
    invariant if @state is :open { old @state is :open }
    invariant if old @is_settled() { @is_settled() and expected == @forecast(bytes[at..]) }

    (used, found) = @advance_to_message(bytes[at..]) catch violation {
      @end(:refused(violation), violation.close_code)
      break
    }

    prove bytes[at..][used..] == bytes[at + used..]
    at += used
    if found is not none { return Pushed { used: at, message: found } }
  }

  proof rfc.nothing_follows_the_end(@reader(), bytes[at..])
  proof rfc.nothing_follows_the_end(@reader(), bytes[bytes.size..])
  prove if old @is_settled() { expected == @so_far() }
  Pushed { used: bytes.size, message: none }
}

// Queues a copy of a message.
export fn Assembler.send(edit self, kind: Kind, payload: [u8]) -> Verdict {
  spec frames = wire.fragments(wire.opcode_of(kind), payload, old @fragment_size)
  spec is_valid = kind is :binary or is_utf8(payload)
  claim result
    == if old @state is not :open {
      Verdict.ended
    } else if not is_valid {
      Verdict.invalid
    } else if frames.size > @send_limit {
      Verdict.too_big
    } else if frames.size + old @waiting_size() > @send_limit {
      Verdict.full
    } else {
      Verdict.accepted
    }

  // Accepting a message never takes the waiting bytes over the send limit.
  claim if result is :accepted { @waiting_size() <= @send_limit } else { identical(self, old self) }
  claim @reader() == old @reader() and @is_settled() == old @is_settled()

  if @state is not :open { return :ended }
  if kind is :text and payload.utf8() is none { return :invalid }
  size = wire.message_size(payload, @fragment_size)
  if size > @send_limit { return :too_big }
  if size + @waiting_size() > @send_limit { return :full }
  @outbox.add_message(kind, payload, @fragment_size)
  :accepted
}

// Queues a ping of up to 125 bytes, ahead of the messages that wait.
export fn Assembler.ping(edit self, payload: [u8]) -> Verdict {
  claim (result is :accepted) == (old @state is :open and payload.size <= 125)
  claim if result is :accepted {
    @reader() == rfc.Reader { ..old @reader(), unanswered_ping: payload }
      and @outbox.added.pings_and_pongs
        == old @outbox.added.pings_and_pongs + ([0x89, u8(payload.size)] + payload)
  } else {
    identical(self, old self)
  }

  if @state is not :open { return :ended }
  if payload.size > frame.max_control_size { return :invalid }
  @outbox.add_ping_or_pong(:ping, payload)
  @unanswered_ping = payload
  :accepted
}

// True from when a ping is accepted until a pong with the latest ping's bytes is completed.
export fn Assembler.is_ping_unanswered(self) -> Bool {
  claim result == (@reader().unanswered_ping is not none)

  @unanswered_ping is not none
}

// Queues the closing frame, after all that waits, and stops delivering messages. The code has to be
// one that a peer may use, and the reason can have up to 123 bytes.
export fn Assembler.close(edit self, code: Int, reason: [u8]) -> Verdict {
  spec is_valid =
    code is 1000..=1003 | 1007..=1014 | 3000..=4999 and reason.size <= 123 and is_utf8(reason)
  claim (result is :accepted) == (old @state is :open and is_valid)
  claim if result is :accepted {
    @reader() == rfc.Reader { ..old @reader(), status: :closing }
      and @outbox.added.closing
        == [0x88, u8(2 + reason.size)] + (big_endian_bytes(code, 2) + reason)
  } else {
    identical(self, old self)
  }

  if @state is not :open { return :ended }
  payload = closing.own_payload(code, reason) else return :invalid
  @outbox.add_closing(payload, is_reply: false)
  @state = :closing
  :accepted
}

// Discards the messages that wait, in any status, and returns how many. One that has begun to leave
// stays whole and isn't counted. Pings, pongs and the closing frame stay too.
export fn Assembler.discard_messages(edit self) -> Size {
  // The peer misses that many of the latest messages, and nothing else.
  spec earlier = old @outbox.added
  claim result <= earlier.messages.size
    and @outbox.added.messages == earlier.messages[..earlier.messages.size - result]
  claim @outbox.added.pings_and_pongs == earlier.pings_and_pongs
    and @outbox.added.closing == earlier.closing

  // It spares only those that would begin ahead of a new ping.
  claim listener.begun_count(old @outbox.front()) == some(@outbox.added.messages.size)
  claim if result == 0 { identical(self, old self) } else { @waiting_size() < old @waiting_size() }

  // The reader has the status, the message that's arriving and the unanswered ping.
  claim @reader() == old @reader() and @is_settled() == old @is_settled()

  @outbox.discard_messages()
}

// Returns how many bytes wait in all. Replies have no limit, but grow by no more than about the
// bytes that are pushed, so stop reading from a peer while too many wait.
export fn Assembler.waiting_size(self) -> Size { @outbox.waiting_size() }

// Returns the next stretch of the bytes that wait for the socket, which is only empty if none do.
// It's only lent until the next push, send, ping, close, discard or consume, whatever that returns,
// or until the assembler is dropped or lost. For a write that finishes later, copy it, and consume
// it at once.
export fn Assembler.output(self) -> [u8] {
  claim result.size <= @waiting_size() and (result.size > 0 or @waiting_size() == 0)
  claim if not @outbox.has_ordinary_frames() { result.size == @waiting_size() }

  @outbox.stretch()
}

// Drops the first `count` bytes of that stretch, once the socket has taken them. Call it before
// anything else changes the assembler, since a ping or a pong may be put ahead of them, or a
// discard may remove them.
export fn Assembler.consume_output(edit self, count: Size) {
  require count <= @output().size, "more output was consumed than was lent"
  claim @outbox.drained == old @outbox.drained + (old @output())[..count]
  claim @outbox.added == old @outbox.added and @waiting_size() == old @waiting_size() - count
  claim if not old @outbox.has_ordinary_frames() {
    not @outbox.has_ordinary_frames() and @output() == (old @output())[count..]
  }

  claim @reader()
    == rfc.Reader { ..old @reader(), is_sealed: @state is :closing and @outbox.is_sealed() }
  claim if @state is not :closing { @reader() == old @reader() }
  claim @is_settled() == old @is_settled()

  @outbox.consume(count)
}

// Reads as much of one header or payload as it can, and returns how many bytes that took.
fn Assembler.advance(edit self, bytes: [u8], on_message: fn(Kind, [u8])) -> Size fails Violation {
  proved require bytes.size > 0 and @is_reading()

  spec expected = old @forecast(bytes)

  // The main promise: what was forecast is still to come, less what it delivers. Or else the plain
  // reader refuses these bytes too, and it's left to the caller to queue that refusal.
  claim if succeeds { @is_settled() }
  claim if old @is_settled() and succeeds {
    expected.after(deliver.calls.size) == @forecast(bytes[result..])
  }

  claim before deliver(kind, payload, _) {
    if old @is_settled() { expected.has_message_at(deliver.calls.size, kind, payload) }
  }

  claim if old @is_settled() and fails violation {
    (old @reader()).read(bytes) == @reader().refusal(violation)
      and @is_reading()
      and identical(@outbox, old @outbox)
      and deliver never called
  }

  // It takes some bytes or finishes a frame, so the loop in `push` can't be stuck.
  claim if succeeds {
    1 <= result <= bytes.size or result == 0 and old @incoming is not none and @incoming is none
  }

  // These carry the other claims on `push` through each pass of that loop.
  claim @outbox.only_replied_since(old @outbox)
  claim before deliver(kind, payload, _) { is_deliverable(kind, payload, old @max_message_size) }
  claim before deliver { has_met_no_ending() }
  claim if succeeds and @is_reading() { has_met_no_ending() }
  claim if old @state is not :open { @state is not :open and deliver never called }
  claim if @state is :closing { old @state is :closing }

  proof if @is_settled() { rfc.first_part_is_one_step(@reader(), bytes) }
  used = match @incoming {
    none => @read_header(bytes)
    some(incoming) => @read_payload(incoming, bytes)
  }

  if @incoming is some(incoming) and incoming.remaining == 0 { @finish_frame(incoming, on_message) }

  used
}

// Does what `advance` does, and also returns a copy of any message that it delivers.
fn Assembler.advance_to_message(edit self, bytes: [u8]) -> (Size, Message?) fails Violation {
  proved require bytes.size > 0 and @is_reading()
  claim if old @is_settled() and succeeds {
    result.0 <= bytes.size
      and goes_on_as(old @forecast(bytes), result.1, @forecast(bytes[result.0..]))
  }

  claim if succeeds and result.1 is some(handed) {
    old @state is :open and is_deliverable(handed.kind, handed.payload, @max_message_size)
  }

  var found: Message? = none
  used = @advance(bytes, (kind, payload) => { found = Message { kind, payload } })
  (used, found)
}

fn Assembler.is_reading(self) -> Bool { @state is :open | :closing }

// How many more bytes the message may have.
fn Assembler.room(self) -> Size { @max_message_size - @message.bytes.size }

// This and `read_payload` are inline because they're hot, and each way to push has its own
// `advance`.
inline fn Assembler.read_header(edit self, bytes: [u8]) -> Size fails Violation {
  proved require bytes.size > 0 and @incoming is none and @is_reading()
  claim terminates

  spec taken = (old @reader()).first_part(bytes)
  claim if (old @reader()).with_header(taken) returns next {
    succeeds and result == taken.size and @reader() == next
  }

  claim if (old @reader()).with_header(taken) fails violation { fails found and found == violation }

  // The message is refused by the call that completes a length for which it has no room, and
  // never for one that fits. This doesn't call `room`, so that it would catch a slip there.
  spec seen = if old @partial_header.is_empty() { bytes } else { old @partial_header + bytes[..1] }
  spec is_over = frame.declares_more_than(seen, old @max_message_size - old @message.bytes.size)
  claim if is_over { fails }
  claim if fails :too_big { is_over }

  // A header that's only partly there leaves the message alone. So does a control frame's, which
  // begins an empty payload.
  claim if @incoming is none { identical(@message, old @message) }
  claim if @incoming is some(incoming) and incoming.opcode.is_control {
    identical(@message, old @message) and @control.is_empty()
  }

  is_mid_message = @message.kind is not none
  room = @room()
  prove if @partial_header.is_empty() {
    @partial_header + bytes == bytes and @partial_header + taken == taken
  }

  prove bytes[..1] == [bytes[0]]
  proof rfc.header_is_final(taken, bytes[taken.size..], is_mid_message, room)
  prove taken + bytes[taken.size..] == bytes
  if @partial_header.is_empty() and frame.read_header(bytes, is_mid_message, room) is some(header) {
    @begin_frame(header)
    return header.size
  }

  // A header that's split between pushes is gathered a byte at a time, so as to stop at its end.
  @partial_header.push(bytes[0])
  if frame.read_header(@partial_header, is_mid_message, room) is some(header) {
    @partial_header.clear()
    @begin_frame(header)
  }

  1
}

fn Assembler.begin_frame(edit self, header: frame.Header) {
  proved require if header.opcode is :continuation { @message.kind is not none }
  proved require if header.opcode is :text | :binary { @message.kind is none }
  proved require header.payload_size
    <= if header.opcode.is_control { frame.max_control_size } else { @room() }

  frame.Header { opcode, is_final, payload_size, mask: key, .. } = header
  @incoming = Incoming { opcode, is_final, remaining: payload_size, mask: key }
  match opcode {
    :text => @message.begin(:text)
    :binary => @message.begin(:binary)
    :continuation => {}
    :close | :ping | :pong => @control.clear()
  }
}

inline fn Assembler.read_payload(edit self, incoming: Incoming, bytes: [u8]) -> Size
    fails Violation {
  proved require @incoming == some(incoming) and @is_reading()
  claim terminates

  spec taken = bytes[..min(bytes.size, incoming.remaining)]
  claim if (old @reader()).with_payload(incoming.meaning(), taken) returns next {
    succeeds and result == taken.size and @reader() == next
  }

  claim if (old @reader()).with_payload(incoming.meaning(), taken) fails violation {
    fails found and found == violation
  }

  // Each byte goes to its own frame's payload, and a control frame's leaves the message alone.
  spec unmasked = mask.unmasked(bytes[..min(bytes.size, incoming.remaining)], incoming.mask)
  claim if incoming.opcode.is_control {
    succeeds and @control == old @control + unmasked and identical(@message, old @message)
  } else {
    @message.bytes == old @message.bytes + unmasked
  }

  piece = bytes.first_items(incoming.remaining)
  @incoming = Incoming {
    ..incoming,
    remaining: incoming.remaining - piece.size,
    mask: mask.after(incoming.mask, piece.size),
  }

  if incoming.opcode.is_control {
    mask.append_unmasked(edit @control, piece, incoming.mask)
  } else {
    @message.add(piece, incoming.mask)
  }

  piece.size
}

fn Assembler.finish_frame(edit self, incoming: Incoming, on_message: fn(Kind, [u8]))
    fails Violation {
  proved require @incoming == some(incoming) and incoming.remaining == 0 and @is_reading()

  claim if (old @reader()).finish_any_frame() returns done {
    succeeds
      and @reader() == done.reader
      and @outbox.has_queued_replies(done, since: old @outbox)
      and deliver.calls.size == done.messages.size
  }

  claim if (old @reader()).finish_any_frame() fails violation {
    fails found and found == violation and identical(@outbox, old @outbox) and deliver never called
  }

  // A ping is answered with the same bytes, and leaves the message alone.
  claim if incoming.opcode is :ping {
    succeeds
      and (old @outbox.is_sealed()
        or @outbox.added.pings_and_pongs
          == old @outbox.added.pings_and_pongs + ([0x8a, u8(old @control.size)] + old @control))
      and identical(@message, old @message)
      and @state == old @state
  }

  claim if incoming.opcode is :close { Assembler.answer_close called }

  @incoming = none
  match incoming.opcode {
    :continuation | :text | :binary => if incoming.is_final { @finish_message(on_message) }
    :ping => @outbox.add_ping_or_pong(:pong, @control)
    :pong => if @unanswered_ping is some(ping) and ping == @control { @unanswered_ping = none }
    :close => @answer_close()
  }
}

fn Assembler.finish_message(edit self, on_message: fn(Kind, [u8])) fails Violation {
  proved require @incoming is none and @message.kind is not none

  kind = @message.kind else panic("no message")
  if @message.is_mid_character() { fail :invalid_utf8 }
  if @state is :open { deliver(kind, @message.bytes, on_message) }
  @message.clear()
}

// The claims about deliveries name this, and proved.stet shows that no call goes round it.
fn deliver(kind: Kind, payload: [u8], on_message: fn(Kind, [u8])) { on_message(kind, payload) }

fn Assembler.answer_close(edit self) fails Violation {
  code = closing.read_code(@control)
  @end(:closed(code), code)
}

// Drops any unfinished message, and queues the closing frame unless the daemon has.
fn Assembler.end(edit self, status: Status, code: u16) {
  proved require status is :closed(_) | :refused(_)
  claim @outbox.only_replied_since(old @outbox)
  claim if status is :refused(violation) and code == violation.close_code {
    @so_far() == (old @so_far()).then((old @reader()).refusal(violation))
  }

  if @state is :open {
    @outbox.add_closing(closing.reply_payload(code), is_reply: true)
  }

  @state = status
  @incoming = none
  @message.clear()
}

// The rest of this file defines the terms that the claims use. None of it is built.

// The reader in src/rfc.stet that this assembler stands for.
internal spec fn Assembler.reader(self) -> rfc.Reader {
  opaque
  if not @is_reading() {
    return rfc.Reader {
      limit: @max_message_size,
      status: @state,
      close_reason: if @state is :closed(_) and @control.size > 2 { @control[2..] } else { [] },
      unanswered_ping: @unanswered_ping,
    }
  }

  rfc.Reader {
    limit: @max_message_size,
    status: @state,
    partial_header: @partial_header,
    frame: if @incoming is some(incoming) { incoming.meaning() } else { none },
    kind: @message.kind,
    message: @message.bytes,
    control: @control,
    unanswered_ping: @unanswered_ping,
    is_sealed: @outbox.is_sealed(),
  }
}

spec fn Incoming.meaning(self) -> rfc.Frame {
  rfc.Frame {
    opcode: @opcode.bits,
    is_final: @is_final,
    remaining: @remaining,
    key: @mask.le_bytes(),
  }
}

// This is only false in the middle of a push, when a frame is whole but not yet acted on.
internal spec fn Assembler.is_settled(self) -> Bool {
  if @incoming is some(incoming) { incoming.remaining > 0 } else { true }
}

// That reader, with all the control frames that have been queued.
internal spec fn Assembler.so_far(self) -> rfc.Outcome {
  added = @outbox.added
  rfc.Outcome { reader: @reader(), pongs: added.pings_and_pongs, closing: added.closing }
}

// What pushing the bytes should add to that.
spec fn Assembler.forecast(self, bytes: [u8]) -> rfc.Outcome {
  @so_far().then(@reader().read(bytes))
}

// True if a message is within the limit, and valid if it's text.
spec fn is_deliverable(kind: Kind, payload: [u8], limit: Size) -> Bool {
  payload.size <= limit and (kind is :binary or is_utf8(payload))
}

// True if this call hasn't yet read a closing frame or refused the peer.
internal spec fn has_met_no_ending() -> Bool {
  Assembler.answer_close never called and Assembler.end never called
}

// True if `whole` is the message, if there is one, and then `rest`.
spec fn goes_on_as(whole: rfc.Outcome, found: Message?, rest: rfc.Outcome) -> Bool {
  first = found else return whole == rest
  whole.messages.first() == rfc.Message { kind: first.kind, payload: first.payload }
    and whole.after(1) == rest
}
