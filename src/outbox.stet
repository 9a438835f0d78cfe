// The frames that wait for the socket, and the order in which they leave.

import ./byte_queue { ByteQueue }
import ./frame { Opcode }
import ./listener { Heard }
import ./message { Kind }
import ./rfc
import ./wire { FragmentSize }

// The rest of an ordinary frame that's partly drained leaves first, then the urgent frames, and
// then the other ordinary ones.
pub type Outbox {
  // Pings and pongs, and then the closing frame if `add_closing` put it here.
  urgent: ByteQueue = ByteQueue(),
  // The frames of messages, and then the closing frame unless it's with the urgent ones.
  ordinary: ByteQueue = ByteQueue(),
  // How many bytes are left of an ordinary frame that's partly drained.
  unfinished: Size = 0,
  // Whether the closing frame has been added.
  pub readonly is_closed: Bool = false,
  // All that was ever added and not discarded, and all the bytes that were ever consumed.
  pub readonly added: ProofOnly<Heard> = proof_only(Heard {}),
  pub readonly drained: ProofOnly<List<u8>> = proof_only([]),
}
  claim @unfinished <= @ordinary.pending().size
  claim @added.kind is none and @added.partial.size == 0 and @is_closed == (@added.closing.size > 0)
  // A peer that reads what has left, and then what waits, hears just what was added.
  claim @added.comes_of(
    @drained + @ordinary.pending()[..@unfinished] + @urgent.pending(),
    @ordinary.pending()[@unfinished..],
  )

// What a new ping or pong would come after, from the start of the connection.
pub spec fn Outbox.front(self) -> [u8] {
  @drained + @ordinary.pending()[..@unfinished] + @urgent.pending()
}

// What it would go ahead of.
spec fn Outbox.back(self) -> [u8] { @ordinary.pending()[@unfinished..] }

// True if any of a message waits, or of a closing frame that isn't with the urgent ones. Otherwise
// all that waits is one stretch.
pub spec fn Outbox.has_ordinary_frames(self) -> Bool { not @ordinary.is_empty() }

// True if nothing was drained and no message added. If no ordinary frames waited, none do now, and
// the one stretch has only grown.
pub spec fn Outbox.only_replied_since(self, earlier: Outbox) -> Bool {
  @drained == earlier.drained
    and @added.messages == earlier.added.messages
    and (earlier.has_ordinary_frames()
      or not @has_ordinary_frames() and @stretch().starts_with(earlier.stretch()))
}

// True if the only control frames that have been added since then are the plain reader's replies.
pub spec fn Outbox.has_queued_replies(self, outcome: rfc.Outcome, since: Outbox) -> Bool {
  @added.pings_and_pongs == since.added.pings_and_pongs + outcome.pongs
    and @added.closing == since.added.closing + outcome.closing
}

pub fn Outbox.new() -> Outbox { Outbox {} }

pub fn Outbox.waiting_size(self) -> Size { @urgent.pending().size + @ordinary.pending().size }

// As many of the next bytes to leave as lie together.
pub fn Outbox.stretch(self) -> [u8] {
  claim never panics

  if @is_urgent_next() { return @urgent.pending() }
  if @urgent.is_empty() { @ordinary.pending() } else { @ordinary.pending()[..@unfinished] }
}

pub proof fn last_stretch_completes_it(outbox: Outbox) {
  require outbox.stretch().size == outbox.waiting_size()
  claim Heard {}.hear(outbox.drained + outbox.stretch()) == some(outbox.added)

  listener.both_parts_are_heard(outbox.added, outbox.front(), outbox.back())
}

// True once nothing can go ahead of the closing frame.
pub fn Outbox.is_sealed(self) -> Bool { @is_closed and @unfinished == @ordinary.pending().size }

pub fn Outbox.add_message(edit self, kind: Kind, payload: [u8], fragment_size: FragmentSize) {
  proved require not @is_closed

  spec (front, back) = (@front(), @back())
  spec frames = wire.fragments(wire.opcode_of(kind), payload, fragment_size)
  spec next = Heard { ..@added, messages: @added.messages + [rfc.Message { kind, payload }] }
  proof {
    wire.fragments_are_heard(@added, kind, wire.opcode_of(kind), payload, fragment_size)
    listener.back_grows(@added, front, back, frames, next)
  }

  wire.put_message(edit @ordinary, kind, payload, fragment_size)
  @added = proof_only(next)
}

// Adds it to the urgent frames, unless some of the closing frame has been drained.
pub fn Outbox.add_ping_or_pong(edit self, opcode: Opcode, payload: [u8]) {
  proved require opcode is :ping | :pong and payload.size <= frame.max_control_size

  if @is_sealed() { return }
  spec (front, whole) = (@front(), [128 + opcode.bits, u8(payload.size)] + payload)
  proof listener.front_grows(@added, front, @back(), whole)
  prove wire.framed(128 + opcode.bits, payload) == whole
  wire.put_control(edit @urgent, opcode, payload)
  @added = proof_only(Heard { ..@added, pings_and_pongs: @added.pings_and_pongs + whole })
  prove @drained + @ordinary.pending()[..@unfinished] + @urgent.pending() == front + whole
}

// Adds the closing frame, which is either the daemon's own or a reply to the peer's close or
// violation.
pub fn Outbox.add_closing(edit self, payload: [u8], is_reply: Bool) {
  proved require not @is_closed and payload.size <= frame.max_control_size

  spec (front, back, whole) = (@front(), @back(), wire.framed(0x88, payload))
  spec next = Heard { ..@added, closing: [0x88, u8(payload.size)] + payload }
  proof listener.back_grows(@added, front, back, whole, next)

  // Pongs may still have to go ahead of the daemon's own, but none comes after a reply. So a reply
  // with no message to wait for joins the urgent frames, and they're all lent as one stretch.
  if is_reply and @ordinary.is_empty() {
    wire.put_control(edit @urgent, :close, payload)
  } else {
    wire.put_control(edit @ordinary, :close, payload)
  }

  @is_closed = true
  @added = proof_only(next)
}

// Removes the messages of which nothing has been drained, and returns how many there were.
pub fn Outbox.discard_messages(edit self) -> Size {
  claim listener.begun_count(old @front()) == some(@added.messages.size)
  claim @added.messages.size == old @added.messages.size - result
    and @added == Heard { ..old @added, messages: (old @added.messages)[..@added.messages.size] }
  claim @is_sealed() == old @is_sealed()
  claim if result == 0 { identical(self, old self) } else { @waiting_size() < old @waiting_size() }

  spec (front, back) = (@front(), @back())
  proof listener.back_shrinks(@added, front, back)
  start = @unfinished + wire.continuations_size(@ordinary.pending()[@unfinished..])
  (size, count) = wire.measure_messages(@ordinary.pending()[start..])
  if count == 0 { return 0 }

  @ordinary.remove_range(start, start + size)
  @added = proof_only(Heard { ..@added, messages: @added.messages[..@added.messages.size - count] })
  count
}

pub fn Outbox.consume(edit self, count: Size) {
  proved require count <= @stretch().size
  claim @drained == old @drained + (old @stretch())[..count]
  claim @waiting_size() == old @waiting_size() - count
  claim if not old @has_ordinary_frames() {
    not @has_ordinary_frames() and @stretch() == (old @stretch())[count..]
  }

  spec (drained, urgent, ordinary) = (@drained, @urgent.pending(), @ordinary.pending())
  if @is_urgent_next() {
    @urgent.consume(count)
    @drained = proof_only(drained + urgent[..count])
    return
  }

  // Only the headers that were just drained are read, so the backlog behind them costs nothing.
  var frame_end = @unfinished
  while frame_end < count {
    decreases ordinary.size - frame_end
    invariant frame_end <= ordinary.size and (urgent.size == 0 or count <= frame_end)

    // `frame_end` is always between two frames.
    invariant @added.comes_of(drained + ordinary[..frame_end] + urgent, ordinary[frame_end..])

    spec (front, back) = (drained + ordinary[..frame_end] + urgent, ordinary[frame_end..])
    proof listener.frame_moves_to_front(@added, front, back)
    frame_end += wire.first_frame_size(@ordinary.pending()[frame_end..])
  }

  @unfinished = frame_end - count
  @ordinary.consume(count)
  @drained = proof_only(drained + ordinary[..count])
}

fn Outbox.is_urgent_next(self) -> Bool { @unfinished == 0 and not @urgent.is_empty() }
