part of listener

proof fn first_frame_is_final(bytes: [u8], more: [u8]) {
  require first_frame(bytes) is not none
  claim first_frame(bytes + more) == first_frame(bytes)
}

pub proof fn hearing_goes_on(heard: Heard, bytes: [u8], more: [u8]) {
  decreases bytes.size
  claim if heard.hear(bytes) is some(next) { heard.hear(bytes + more) == next.hear(more) }

  if first_frame(bytes) is some(frame)
      and heard.with_frame(frame.first, frame.payload) is some(next) {
    first_frame_is_final(bytes, more)
    hearing_goes_on(next, bytes[frame.size..], more)
  }
}

pub proof fn ordinary_frames_join(bytes: [u8], more: [u8]) {
  require is_ordinary(bytes), is_ordinary(more)
  decreases bytes.size
  claim is_ordinary(bytes + more)

  if first_frame(bytes) is some(frame) { ordinary_frames_join(bytes[frame.size..], more) }
}

pub proof fn both_parts_are_heard(heard: Heard, front: [u8], back: [u8]) {
  require heard.comes_of(front, back)
  claim Heard {}.hear(front + back) == some(heard)

  hearing_goes_on(Heard {}, front, back)
}

pub proof fn back_grows(heard: Heard, front: [u8], back: [u8], more: [u8], next: Heard) {
  require heard.comes_of(front, back), is_ordinary(more), heard.hear(more) == some(next)
  claim next.comes_of(front, back + more)
  claim if back.size == 0 { next.comes_of(front + more, back) }

  ordinary_frames_join(back, more)
  hearing_goes_on(Heard {}, front, more)
}

pub proof fn frame_moves_to_front(heard: Heard, front: [u8], back: [u8]) {
  require heard.comes_of(front, back), back.size > 0
  claim first_frame(back) is some(frame)
    and heard.comes_of(front + back[..frame.size], back[frame.size..])

  if first_frame(back) is some(frame) and Heard {}.hear(front) is some(so_far) {
    moved = back[..frame.size]
    hearing_goes_on(Heard {}, front, moved)
  }
}

// `urgent` is a ping or a pong. It can go ahead of a closing frame, but not after one.
pub proof fn front_grows(heard: Heard, front: [u8], back: [u8], urgent: [u8]) {
  require heard.comes_of(front, back), heard.closing.size == 0 or back.size > 0
  require 2 <= urgent.size <= 127, urgent[0] is 0x89 | 0x8a, urgent[1] == urgent.size - 2

  spec all = heard.pings_and_pongs + urgent
  claim Heard { ..heard, pings_and_pongs: all }.comes_of(front + urgent, back)

  unfold heard.comes_of(front, back)
  hearing_goes_on(Heard {}, front, urgent)
  if Heard {}.hear(front) is some(so_far) {
    ordinary_frames_ignore_pings(so_far, back, all)
    prove so_far.closing.size == 0
    prove first_frame(urgent) == Frame { first: urgent[0], payload: urgent[2..], size: urgent.size }
    prove so_far.hear(urgent) == Heard { ..so_far, pings_and_pongs: all }
  }
}

proof fn ordinary_frames_ignore_pings(heard: Heard, bytes: [u8], others: [u8]) {
  require is_ordinary(bytes)
  decreases bytes.size
  claim if heard.hear(bytes) is some(last) {
    last.pings_and_pongs == heard.pings_and_pongs
      and Heard { ..heard, pings_and_pongs: others }.hear(bytes)
        == Heard { ..last, pings_and_pongs: others }
  }

  if first_frame(bytes) is some(frame)
      and heard.with_frame(frame.first, frame.payload) is some(next) {
    ordinary_frames_ignore_pings(next, bytes[frame.size..], others)
  }
}

// If nothing of a message was heard, then the bytes are just the control frames that were.
pub proof fn only_control_frames(heard: Heard, bytes: [u8]) {
  decreases bytes.size
  claim if heard.hear(bytes) is some(last) and last.messages.size == 0 and last.kind is none {
    heard.messages.size == 0
      and heard.kind is none
      and last.pings_and_pongs + last.closing == heard.pings_and_pongs + heard.closing + bytes
  }

  if first_frame(bytes) is some(frame)
      and heard.with_frame(frame.first, frame.payload) is some(next) {
    only_control_frames(next, bytes[frame.size..])
  }
}

// Taking out the frames between `back`'s continuations and any closing frame loses just the
// messages that `front` hasn't begun.
pub proof fn back_shrinks(heard: Heard, front: [u8], back: [u8]) {
  require heard.comes_of(front, back), heard.kind is none, heard.partial.size == 0

  spec start = continuations_size(back)
  spec run = before_closing(back[start..])
  spec kept = heard.messages.size - run.final_frames
  spec tail = back[start..][run.size..]
  claim is_ordinary(back) and is_ordinary(back[start..])
  claim begun_count(front) == some(kept)
    and Heard { ..heard, messages: heard.messages[..kept] }.comes_of(front, back[..start] + tail)
  claim if run.size > 0 and heard.closing.size > 0 { tail.size > 0 }

  if Heard {}.hear(front) is some(so_far) {
    continuations_end_the_message(so_far, back, heard)
    nothing_is_partial_between_messages(Heard {}, front)
    if so_far.hear(back[..start]) is some(between) {
      messages_can_be_skipped(between, back[start..], heard, between)
      hearing_goes_on(so_far, back[..start], tail)
      ordinary_frames_join(back[..start], tail)
    }
  }
}

proof fn continuations_end_the_message(heard: Heard, bytes: [u8], last: Heard) {
  require is_ordinary(bytes), heard.hear(bytes) == some(last), last.kind is none
  decreases bytes.size

  spec size = continuations_size(bytes)
  claim is_ordinary(bytes[..size]) and is_ordinary(bytes[size..])
  claim heard.hear(bytes[..size]) is some(between)
    and between.kind is none
    and between.messages.size == heard.messages.size + (if heard.kind is none { 0 } else { 1 })
    and between.hear(bytes[size..]) == some(last)

  if first_frame(bytes) is some(frame)
      and frame.first % 128 == 0
      and heard.with_frame(frame.first, frame.payload) is some(next) {
    (first, rest) = (bytes[..frame.size], bytes[frame.size..])
    more = rest[..continuations_size(rest)]
    continuations_end_the_message(next, rest, last)
    prove first_frame(first) == some(frame)
    prove heard.hear(first) == some(next)
    hearing_goes_on(heard, first, more)
  }
}

proof fn nothing_is_partial_between_messages(heard: Heard, bytes: [u8]) {
  require heard.kind is not none or heard.partial.size == 0
  decreases bytes.size
  claim if heard.hear(bytes) is some(last) { last.kind is not none or last.partial.size == 0 }

  if first_frame(bytes) is some(frame)
      and heard.with_frame(frame.first, frame.payload) is some(next) {
    nothing_is_partial_between_messages(next, bytes[frame.size..])
  }
}

// `skipper` is a client that's given none of the frames before the closing frame.
proof fn messages_can_be_skipped(heard: Heard, bytes: [u8], last: Heard, skipper: Heard) {
  require is_ordinary(bytes), heard.hear(bytes) == some(last), skipper.closing == heard.closing
  decreases bytes.size

  spec run = before_closing(bytes)
  claim last.messages.size == heard.messages.size + run.final_frames
    and last.messages[..heard.messages.size] == heard.messages
  claim last.pings_and_pongs == heard.pings_and_pongs
  claim is_ordinary(bytes[run.size..])
  claim skipper.hear(bytes[run.size..]) == Heard { ..skipper, closing: last.closing }

  if first_frame(bytes) is some(frame)
      and heard.with_frame(frame.first, frame.payload) is some(next) {
    rest = bytes[frame.size..]
    if frame.first == 0x88 {
      prove rest.size == 0 and last == next
      prove bytes[run.size..] == bytes
      unfold skipper.hear(bytes) 2
    } else {
      messages_can_be_skipped(next, rest, last, skipper)
      prove bytes[run.size..] == rest[before_closing(rest).size..]
    }
  }
}
