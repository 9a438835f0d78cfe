// Joins the fragments of one message, and checks its text as it goes.

import ./buffer
import ./mask
import ./utf8
import ./violation { Violation }

pub type Kind = text | binary

// The message that's arriving.
pub type Draft {
  // This is none between messages.
  pub readonly kind: Kind? = none,
  pub readonly bytes: List<u8> = [],
  // How many bytes of a text are known to be whole characters.
  checked: Size = 0,
}
  claim @checked <= @bytes.size and is_utf8(@bytes[..@checked])
  claim if @kind is some(:text) and is_utf8(@bytes) { @checked == @bytes.size }
  claim if @kind is none { @bytes.is_empty() }

pub fn Draft.new() -> Draft { Draft {} }

pub fn Draft.begin(edit self, kind: Kind) {
  proved require @kind is none

  @kind = kind
}

// Adds the next piece of a fragment. Memory is only taken for bytes that have come, so a peer can't
// reserve any by declaring a length.
pub fn Draft.add(edit self, masked: [u8], key: u32) fails Violation {
  proved require @kind is not none
  claim @bytes == old @bytes + mask.unmasked(masked, key) and @kind == old @kind

  // Text is refused as soon as nothing could make it valid, and no sooner.
  claim if @kind is some(:text) and not utf8.can_become_text(@bytes) {
    fails :invalid_utf8
  } else {
    succeeds
  }

  mask.append_unmasked(edit @bytes, masked, key)
  if @kind is some(:text) {
    proof utf8.whole_start_is_ignored(@bytes[..@checked], @bytes[@checked..])
    whole = utf8.whole_size(@bytes[@checked..]) else fail :invalid_utf8
    proof utf8_join(@bytes[..@checked], @bytes[@checked..][..whole])
    @checked += whole
  }
}

pub fn Draft.is_mid_character(self) -> Bool {
  claim result == (@kind is some(:text) and not is_utf8(@bytes))

  @kind is some(:text) and @checked < @bytes.size
}

pub fn Draft.clear(edit self) {
  @kind = none
  @checked = 0
  buffer.empty(edit @bytes)
}
