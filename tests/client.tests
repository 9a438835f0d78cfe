// Plays the peer and the daemon, for the other tests.

import codec
import wsassembler { Assembler, Kind }

// A frame's first byte. Of these, `middle` and the two that end in `_start` are not final.
pub const text: u8 = 0x81
pub const binary: u8 = 0x82
pub const text_start: u8 = 0x01
pub const binary_start: u8 = 0x02
pub const middle: u8 = 0x00
pub const last: u8 = 0x80
pub const close: u8 = 0x88
pub const ping: u8 = 0x89
pub const pong: u8 = 0x8a

const usual_key: [u8; 4] = [0x37, 0xfa, 0x21, 0x3d]

// A header as far as its length, without the mask.
pub fn declaration(first: u8, size: Size) -> List<u8> {
  var bytes: List<u8> = [first]
  if size < 126 {
    bytes.push(0x80 + u8(size))
  } else if size < 65536 {
    bytes.push(0xfe)
    bytes.put_be16(u16(size))
  } else {
    bytes.push(0xff)
    bytes.put_be64(u64(size))
  }

  bytes
}

pub fn frame(first: u8, payload: [u8], key: [u8; 4] = usual_key) -> List<u8> {
  var bytes = declaration(first, payload.size)
  bytes.extend(key)
  for at, byte in payload { bytes.push(byte ^ key[at % 4]) }
  bytes
}

pub type Message = wsassembler.Message

pub fn message(kind: Kind, payload: [u8]) -> Message { Message { kind, payload } }

// Pushes the bytes in pieces of at most `piece_size`, and returns the messages that came out.
pub fn feed(edit assembler: Assembler, bytes: [u8], piece_size: Size = 1 << 30) -> List<Message> {
  var messages = List<Message>()
  for piece in bytes.chunks(piece_size) {
    _ = assembler.push(piece, (kind, payload) => messages.push(message(kind, payload)))
  }

  messages
}

// A control frame as the server sends it.
pub fn reply(first: u8, payload: [u8]) -> List<u8> { concat([[first, u8(payload.size)], payload]) }

pub fn farewell(code: u16, reason: [u8] = "") -> List<u8> { concat([code.be_bytes(), reason]) }

// Takes up to `most` bytes of the output, a stretch at a time.
pub fn drain(edit assembler: Assembler, most: Size = 1 << 30) -> List<u8> {
  var sent = List<u8>()
  while sent.size < most and assembler.waiting_size() > 0 {
    count = min(assembler.output().size, most - sent.size)
    expect count > 0
    sent.extend(assembler.output()[..count])
    assembler.consume_output(count)
  }

  sent
}

pub fn hex(digits: Str) -> List<u8> {
  codec.from_hex(digits.replace(" ", "")) else panic("not hex")
}
