// A slow, plain reader of a whole stream, written from SPEC.md and RFC 6455. It calls none of the
// library's code.

import random
import wsassembler { Assembler, Kind, Status, Violation }
import ./client { Message, close, feed, frame, message, ping, pong, reply }

data Outcome { messages: List<Message> = [], output: List<u8> = [], status: Status = :open }

// What should have happened once all of `wire` has been pushed.
fn model(wire: [u8], limit: Size) -> Outcome {
  var outcome = Outcome {}
  read_frames(wire, limit, edit outcome) catch violation {
    code: u16 = match violation {
      :too_big => 1009
      :invalid_utf8 => 1007
      else => 1002
    }

    outcome.output += reply(close, code.be_bytes())
    outcome.status = :refused(violation)
  }

  outcome
}

fn read_frames(wire: [u8], limit: Size, edit outcome: Outcome) fails Violation {
  var rest = wire, kind: Kind? = none, joined = List<u8>()
  while rest.size > 0 {
    (is_final, opcode) = (rest[0] >= 128, rest[0] % 16)
    if rest[0] / 16 % 8 != 0 { fail :reserved_bits }
    if opcode is 3..=7 | 11..=15 { fail :unknown_opcode }
    if opcode >= 8 and not is_final { fail :fragmented_control }
    if opcode == 0 and kind is none { fail :stray_continuation }
    if opcode is 1 | 2 and kind is not none { fail :unfinished_message }
    if opcode is 1 | 2 {
      kind = if opcode == 1 { Kind.text } else { Kind.binary }
    }

    second = rest.get(1) else return
    if second < 128 { fail :unmasked }
    if opcode >= 8 and second - 128 > 125 { fail :long_control }
    (key_at, size) = declared_size(rest) else return
    if opcode < 8 and size > limit - joined.size { fail :too_big }

    key = rest.slice(key_at, key_at + 4) else return
    masked = rest[key_at + 4..].first_items(size)
    payload = List.filled_by(masked.size, at => masked[at] ^ key[at % 4])
    if opcode < 8 { joined.extend(payload) }
    if kind == some(:text) and not can_become_text(joined) { fail :invalid_utf8 }
    if payload.size < size { return }
    rest = rest[key_at + 4 + size..]

    if opcode == 9 { outcome.output += reply(pong, payload) }
    if opcode == 8 {
      outcome.status = :closed(close_code(payload))
      outcome.output += reply(close, payload.first_items(2))
      return
    }

    if opcode < 8 and is_final and kind is some(finished) {
      if finished == :text and joined.utf8() is none { fail :invalid_utf8 }
      outcome.messages.push(message(finished, joined.take()))
      kind = none
    }
  }
}

fn declared_size(header: [u8]) -> (Int, Int)? fails Violation {
  short = Int(header[1]) - 128
  if short < 126 { return (2, short) }
  (end, least) = if short == 126 { (4, 126) } else { (10, 65536) }
  digits = try header.slice(2, end)
  if short == 127 and digits[0] >= 128 { fail :bad_length }
  var size = 0
  for digit in digits { size = size * 256 + digit }
  if size < least { fail :bad_length }
  (end, size)
}

fn can_become_text(bytes: [u8]) -> Bool {
  [0, 1, 2, 3].any(count => [u8(0x80), 0xbf].any(filler => {
    concat([bytes, List.filled(count, filler)]).utf8() is not none
  }))
}

fn close_code(payload: [u8]) -> u16 fails Violation {
  if payload.size == 0 { return 1005 }
  if payload.size == 1 { fail :bad_close_code }
  code = u16(payload[0]) * 256 + u16(payload[1])
  if code < 1000 or 1004 <= code <= 1006 or 1015 <= code < 3000 or code >= 5000 {
    fail :bad_close_code
  }

  if payload[2..].utf8() is none { fail :invalid_utf8 }
  code
}

// Pushes and drains in pieces of random sizes, and compares with the model after each push.
fn agrees_with_model(wire: [u8], limit: Size, edit rng: random.Rng) {
  var assembler = Assembler(limit), messages = List<Message>(), sent = List<u8>(), at = 0

  // The model starts again after each push, so a long stream is cut into long pieces.
  largest_piece = [3, 20, 400][rng.below(3)] * (1 + wire.size / 1000).pow(2)
  while at < wire.size {
    piece = wire[at..].first_items(1 + rng.below(largest_piece))
    at += piece.size
    messages += feed(edit assembler, piece)

    count = rng.below(assembler.output().size + 1)
    sent.extend(assembler.output()[..count])
    assembler.consume_output(count)

    output = concat([sent, assembler.output()])
    expect Outcome { messages, output, status: assembler.status() } == model(wire[..at], limit)
  }
}

fn random_bytes(size: Size, edit rng: random.Rng) -> List<u8> {
  List.filled_by(size, _ => u8(rng.below(256)))
}

fn random_text(size: Size, edit rng: random.Rng) -> List<u8> {
  var bytes = List<u8>()
  while bytes.size < size { bytes.extend(["a", "é", "漢", "😀"][rng.below(4)]) }
  bytes
}

fn random_frame(first: u8, payload: [u8], edit rng: random.Rng) -> List<u8> {
  frame(first, payload, u32(rng.below(1 << 32)).le_bytes())
}

// A valid conversation, with control frames between the fragments of its messages.
fn conversation(largest_message: Size, edit rng: random.Rng) -> List<u8> {
  var wire = List<u8>()
  for _ in 0..4 {
    var opcode = u8(1 + rng.below(2))
    size = rng.below([4, 30, largest_message][rng.below(3)])
    payload = if opcode == 1 { random_text(size, edit rng) } else { random_bytes(size, edit rng) }
    var at = 0
    while rng.below(2) == 0 {
      fragment = payload[at..].first_items(rng.below(size + 1))
      wire += random_frame(opcode, fragment, edit rng)
      (opcode, at) = (0, at + fragment.size)
      wire += interruption(edit rng)
    }

    wire += random_frame(0x80 + opcode, payload[at..], edit rng)
    wire += interruption(edit rng)
  }

  wire
}

fn interruption(edit rng: random.Rng) -> List<u8> {
  size = rng.below([9, 9, 126][rng.below(3)])
  match rng.below(20) {
    0 => {
      reason = random_text(min(size, 120), edit rng)
      random_frame(close, concat([u16(1000).be_bytes(), reason]), edit rng)
    }
    1..=2 => random_frame(pong, random_bytes(size, edit rng), edit rng)
    3..=9 => random_frame(ping, random_bytes(size, edit rng), edit rng)
    else => []
  }
}

test "valid conversations agree with the model" (seed: u32, limit: u8) {
  var rng = random.new(seed)
  wire = conversation(200, edit rng)
  expect model(wire, 1000).status is not :refused(_)
  agrees_with_model(wire, 1000, edit rng)
  agrees_with_model(wire, limit, edit rng)
}

test "so do those with long messages" (seed: u32) {
  var rng = random.new(seed)
  wire = conversation(each(10_000, 100_000), edit rng)
  expect model(wire, 1 << 20).status is not :refused(_)
  agrees_with_model(wire, 1 << 20, edit rng)
}

test "conversations with a flipped bit agree with the model" (seed: u32) {
  var rng = random.new(seed)
  var wire = conversation(200, edit rng)
  wire[rng.below(wire.size)] ^= u8(1) << rng.below(8)
  agrees_with_model(wire, 1000, edit rng)
}

test "any bytes agree with the model" (wire: List<u8>, limit: Size, seed: u32) {
  var rng = random.new(seed)
  agrees_with_model(wire, limit, edit rng)
}

test "every first byte agrees with the model, inside a message and outside one" {
  before = each(List<u8>(), frame(0x01, "a"))
  var rng = random.new(1)
  for first in 0..256 {
    agrees_with_model(
      concat([before, frame(u8(first), [0x0f, 'a']), frame(0x80, "z")]),
      9,
      edit rng,
    )
  }
}
