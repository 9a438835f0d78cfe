// Removes the four-byte mask from a payload (RFC 6455, section 5.3). A mask is in little-endian
// order, so its low byte goes with the first byte of the payload.

// Adds the unmasked bytes to the end of `out`.
pub simd fn append_unmasked(edit out: List<u8>, masked: [u8], mask: u32) {
  claim out == old out + unmasked(masked, mask)

  start = out.size
  out.extend(masked)
  apply(edit out[start..], mask)
}

// Returns the mask for the rest of a payload, once `count` bytes of it have been read.
pub fn after(mask: u32, count: Size) -> u32 {
  claim every i in 0..4 { result.le_bytes()[i] == mask.le_bytes()[(count + i) % 4] }

  mask.rotate_right(8 * (count % 4))
}

pub spec fn unmasked(masked: [u8], mask: u32) -> [u8] {
  range_list(0, masked.size).map(i => masked[i] ^ mask.le_bytes()[i % 4])
}

// The loop over whole words becomes vector code.
inline fn apply(edit bytes: [u8], mask: u32) {
  words = bytes.size / 4
  for word in 0..words { bytes.store_le32(4 * word, bytes.load_le32(4 * word) ^ mask) }
  for at in 4 * words..bytes.size { bytes[at] ^= u8.wrap(mask >> (8 * (at % 4))) }
}
