// The frames that wait for the socket, and the order in which they leave.

import ./byte_queue { ByteQueue }
import ./frame { Opcode }
import ./message { Kind }
import ./wire { FragmentSize }

// The rest of an ordinary frame that's partly drained leaves first, then the urgent frames, and
// then the other ordinary ones.
pub type Outbox {
  // Pings and pongs.
  urgent: ByteQueue = ByteQueue(),
  // The frames of messages, and then the closing frame.
  ordinary: ByteQueue = ByteQueue(),
  // How many bytes are left of an ordinary frame that's partly drained.
  unfinished: Size = 0,
  // Whether the closing frame has been added.
  pub readonly is_closed: Bool = false,
}

pub fn Outbox.new() -> Outbox { Outbox {} }

pub fn Outbox.waiting_size(self) -> Size { @urgent.pending().size + @ordinary.pending().size }

// As many of the next bytes to leave as lie together.
pub fn Outbox.stretch(self) -> [u8] {
  if @is_urgent_next() { return @urgent.pending() }
  if @urgent.is_empty() { @ordinary.pending() } else { @ordinary.pending()[..@unfinished] }
}

pub fn Outbox.add_message(edit self, kind: Kind, payload: [u8], fragment_size: FragmentSize) {
  wire.put_message(edit @ordinary, kind, payload, fragment_size)
}

// Adds a ping or a pong, unless some of the closing frame has been drained.
pub fn Outbox.add_urgent(edit self, opcode: Opcode, payload: [u8]) {
  if @is_closed and @unfinished == @ordinary.pending().size { return }
  wire.put_control(edit @urgent, opcode, payload)
}

// Adds a closing frame that later pongs can still go ahead of.
pub fn Outbox.add_closing(edit self, payload: [u8]) {
  wire.put_control(edit @ordinary, :close, payload)
  @is_closed = true
}

// Adds the closing frame of a connection that has ended. If only urgent frames wait, it joins them,
// so that a daemon that sends nothing itself is lent all its replies at once.
pub fn Outbox.add_last(edit self, payload: [u8]) {
  edit queue = if @ordinary.is_empty() { @urgent } else { @ordinary }
  wire.put_control(edit queue, :close, payload)
  @is_closed = true
}

pub fn Outbox.consume(edit self, count: Size) {
  proved require count <= @stretch().size

  if @is_urgent_next() {
    @urgent.consume(count)
    return
  }

  // Only the headers that were just drained are read, so the backlog behind them costs nothing.
  var frame_end = @unfinished
  while frame_end < count {
    frame_end += wire.first_frame_size(@ordinary.pending()[frame_end..])
  }

  @unfinished = frame_end - count
  @ordinary.consume(count)
}

fn Outbox.is_urgent_next(self) -> Bool { @unfinished == 0 and not @urgent.is_empty() }
