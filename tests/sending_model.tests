// A slow, plain model of a daemon that talks, written from the rules for sending. It keeps every
// frame in one list, and calls none of the library's code.

import random
import wsassembler { Assembler, Kind, Status, Verdict }
import ./client { Message, binary, close, drain, farewell, feed, frame, message, ping, pong }

// The frames of one message have the same number, and a control frame has none.
data Frame { first: u8, payload: List<u8>, number: Int? = none }

fn Frame.bytes(self) -> List<u8> {
  var header = client.declaration(@first, @payload.size)
  header[1] -= 0x80
  header + @payload
}

data Model {
  fragment_size: Size,
  send_limit: Size,
  status: Status = :open,
  // Those that have left, and then those that wait.
  frames: List<Frame> = [],
  drained: Size = 0,
  next_number: Int = 0,
  unanswered: List<u8>? = none,
  delivered: List<Message> = [],
}

fn Model.waiting(self) -> List<u8> { copy @frames.flat_map(it => it.bytes())[@drained..] }

fn Model.send(edit self, kind: Kind, payload: [u8]) -> Verdict {
  if @status != :open { return :ended }
  if kind == :text and payload.utf8() is none { return :invalid }
  var frames = payload.chunks(@fragment_size).map(piece => Frame { first: 0, payload: piece })
  if frames.is_empty() { frames.push(Frame { first: 0, payload: [] }) }
  frames[0].first += if kind == :text { 1 } else { 2 }
  frames[frames.size - 1].first += 0x80

  size = frames.sum(it => it.bytes().size)
  if size > @send_limit { return :too_big }
  if size + @waiting().size > @send_limit { return :full }
  @frames += frames.map(it => Frame { ..it, number: @next_number })
  @next_number += 1
  :accepted
}

fn Model.discard_messages(edit self) -> Size {
  var discarded = Set.of(@frames.filter_map(it => it.number)), start = 0
  for queued in @frames {
    if start < @drained and queued.number is some(number) { _ = discarded.swap_remove(number) }
    start += queued.bytes().size
  }

  @frames.retain(it => not (it.number is some(number) and discarded.has(number)))
  discarded.size
}

fn Model.ping(edit self, payload: [u8]) -> Verdict {
  if @status != :open { return :ended }
  if payload.size > 125 { return :invalid }
  @put_ahead(Frame { first: ping, payload })
  @unanswered = payload
  :accepted
}

fn Model.close(edit self, code: u16, reason: [u8]) -> Verdict {
  if @status != :open { return :ended }
  if code is not 1000..=1003 | 1007..=1014 | 3000..=4999 { return :invalid }
  if reason.size > 123 or reason.utf8() is none { return :invalid }
  @end(:closing, farewell(code, reason))
  :accepted
}

fn Model.put_ahead(edit self, urgent: Frame) {
  var place = 0, start = 0
  for at, queued in @frames {
    if start < @drained and queued.first == close { return }
    if start < @drained or queued.first == ping or queued.first == pong { place = at + 1 }
    start += queued.bytes().size
  }

  @frames.insert(place, urgent)
}

fn Model.end(edit self, status: Status, payload: [u8]) {
  if not @frames.any(it => it.first == close) { @frames.push(Frame { first: close, payload }) }
  @status = status
}

// Each of these takes effect at its last byte.
type Said = message(List<u8>) | ping(List<u8>) | pong(List<u8>) | close | nonsense

fn Said.bytes(self) -> List<u8> {
  match self {
    :message(payload) => frame(binary, payload)
    :ping(payload) => frame(ping, payload)
    :pong(payload) => frame(pong, payload)
    :close => frame(close, farewell(1001, "bye"))
    :nonsense => [0xff]
  }
}

// Takes the peer's bytes from `start` up to `end`.
fn Model.hear(edit self, script: [Said], start: Size, end: Size) {
  var at = 0
  for said in script {
    at += said.bytes().size
    if at <= start or at > end or @status is :closed(_) | :refused(_) { continue }
    match said {
      :message(payload) => if @status == :open { @delivered.push(message(:binary, payload)) }
      :ping(payload) => @put_ahead(Frame { first: pong, payload })
      :pong(payload) => if @unanswered == some(payload) { @unanswered = none }
      :close => @end(:closed(1001), farewell(1001))
      :nonsense => @end(:refused(:reserved_bits), farewell(1002))
    }
  }
}

// Most are short and alike, so that a pong often matches a ping. A few aren't UTF-8.
fn random_payload(edit rng: random.Rng) -> List<u8> {
  match rng.below(8) {
    0 => [0xc3]
    1 => List.filled_by(rng.below(400), _ => u8(rng.below(128)))
    2 => List.filled_by(123 + rng.below(5), _ => u8(rng.below(128)))
    else => List.filled(rng.below(3), u8('a'))
  }
}

fn random_said(edit rng: random.Rng) -> Said {
  payload = random_payload(edit rng)
  match rng.below(60) {
    0 => :close
    1 => :nonsense
    2..=20 => :ping(payload.first_items(125))
    21..=40 => :pong(payload.first_items(125))
    else => :message(payload)
  }
}

test "any mix of sends, pings, closes, discards, pushes and drains agrees with the model" (
  seed: u32,
) {
  var rng = random.new(seed)
  (fragment_size, send_limit) = (each(1, 3, 126, 1000), [0, 20, 400, 5000][rng.below(4)])
  can_discard = each(false, true)
  var model = Model { fragment_size, send_limit }
  var assembler = Assembler.with_settings(400, fragment_size, send_limit)
  script = List.filled_by(30, _ => random_said(edit rng))
  wire = script.flat_map(said => said.bytes())

  var at = 0, delivered = List<Message>()
  for _ in 0..100 {
    payload = random_payload(edit rng)
    most = rng.below([4, 20, 300][rng.below(3)])
    (start, piece) = (at, wire[at..].first_items(most))
    match rng.below(52) {
      0 => {
        code = u16(1002 + rng.below(3))
        expect assembler.close(code, payload) == model.close(code, payload)
      }
      1..=5 => expect assembler.ping(payload) == model.ping(payload)
      6..=12 => expect assembler.send(:text, payload) == model.send(:text, payload)
      13..=19 => expect assembler.send(:binary, payload) == model.send(:binary, payload)
      20..=26 => {
        delivered += feed(edit assembler, piece)
        at += piece.size
      }
      27..=33 => {
        pushed = assembler.push_until_message(piece)
        if pushed.message is some(found) { delivered.push(found) }
        at += pushed.used
      }
      34..=35 if can_discard => expect assembler.discard_messages() == model.discard_messages()
      else => {
        sent = drain(edit assembler, most)
        expect sent == model.waiting().first_items(most)
        model.drained += sent.size
      }
    }

    model.hear(script, start, at)
    expect assembler.status() == model.status and delivered == model.delivered
    expect assembler.waiting_size() == model.waiting().size
    expect assembler.is_ping_unanswered() == (model.unanswered is not none)
  }

  expect drain(edit assembler) == model.waiting()
}
