test "the RFC's example is unmasked" {
  var out = List<u8>()
  append_unmasked(edit out, [0x7f, 0x9f, 0x4d, 0x51, 0x58], 0x3d21fa37)
  expect out.utf8() == "Hello"
}

test "a payload can be cut anywhere" (masked: List<u8>, mask: u32) {
  var whole = List<u8>()
  append_unmasked(edit whole, masked, mask)
  for cut in 0..=masked.size {
    var joined = List<u8>()
    append_unmasked(edit joined, masked[..cut], mask)
    append_unmasked(edit joined, masked[cut..], after(mask, cut))
    expect joined == whole
  }
}
