test whole_size {
  ""                      => some(0)
  "aé漢😀"                => some(10)
  ['a', 0xc3]             => some(1)
  ['a', 0xe6, 0xbc]       => some(1)
  ['a', 0xf0, 0x9f, 0x98] => some(1)
  [0x80]                  => none
  [0xc0]                  => none
  [0xf5]                  => none
  [0xc3, 0xc3]            => none
  [0xe0, 0x9f]            => none
  [0xed, 0xa0]            => none
  [0xf0, 0x8f]            => none
  [0xf4, 0x90]            => none
  [0xf0, 0x9f, 'a']       => none
  [0xff, 0xc3]            => none
}

// One of these two bytes can follow any lead, and both can come later in a character.
fn can_be_finished(bytes: [u8]) -> Bool {
  [u8(0x80), 0xbf].any(filler => [0, 1, 2, 3].any(count => {
    concat([bytes, List.filled(count, filler)]).utf8() is not none
  }))
}

test "two bytes are refused exactly when nothing could finish them" {
  for first in 0..256 {
    for second in 0..256 {
      bytes = [u8(first), u8(second)]
      expect (whole_size(bytes) is not none) == can_be_finished(bytes)
    }
  }
}

test "so are four bytes from the edges of UTF-8's ranges" {
  edges: [u8; 12] = [0x7f, 0x80, 0x8f, 0x90, 0x9f, 0xa0, 0xbf, 0xc2, 0xe0, 0xed, 0xf0, 0xf4]
  for a in edges {
    for b in edges {
      for c in edges {
        for d in edges {
          expect (whole_size([a, b, c, d]) is not none) == can_be_finished([a, b, c, d])
        }
      }
    }
  }
}
