// Joins the fragments of one message.

import ./buffer
import ./mask

pub type Kind = text | binary

// The message that's arriving. Its kind is none between messages.
pub type Draft { pub readonly kind: Kind? = none, pub readonly bytes: List<u8> = [] }

pub fn Draft.new() -> Draft { Draft {} }

pub fn Draft.begin(edit self, kind: Kind) { @kind = kind }

// Adds the next piece of a fragment. Memory is only taken for bytes that have come, so a peer can't
// reserve any by declaring a length.
pub fn Draft.add(edit self, masked: [u8], key: u32) {
  mask.append_unmasked(edit @bytes, masked, key)
}

pub fn Draft.clear(edit self) {
  @kind = none
  buffer.empty(edit @bytes)
}
